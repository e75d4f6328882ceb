// The dialog in which to choose an order.
import browser
import icons { Icon }
import ../counter/serving
import ../geometry/camera { Camera }
import ../kitchen
import ../paint/canvas
import ../paint/layers { Skin }
import ../progress
import ../rules/crepe
import ../rules/menu
import ../rules/order { Order }
import ../screen
import ../shelf
import ./parts { Stars, TitledDialog }

pub view Orders(on.close) {
  offered = if shelf.made_up is some(latest) { menu.orders + [latest] } else { menu.orders }

  <TitledDialog title="Who's next?" on.close={on.close()}>
    <ul class="orders">
      for each in offered key (each.title, each.seed) {
        <li>
          <OrderCard
            asked={each}
            on.choose={
              serving.switch_to(each)
              on.close()
            }
          />
        </li>
      }
    </ul>
    <button
      class="special"
      on.click={
        serving.switch_to_special()
        on.close()
      }
    >
      <Icon name={icons.dices}/>"Let the cook make one up"
    </button>
  </TitledDialog>
}

view OrderCard(asked: Order, on.choose) {
  // Scores go by title, so one for a made-up order may have been earned on another.
  is_on_menu = asked.seed is none
  best = if is_on_menu { progress.best_for(asked) } else { none }
  is_current = asked.title == kitchen.order.title and asked.seed == kitchen.order.seed

  <button
    class="plain order-card"
    aria-current={is_current}
    autofocus={is_current}
    on.click={on.choose()}
  >
    <canvas aria-hidden="true" on.mount={await paint_thumbnail(element, asked)}></canvas>
    <b>{asked.title}</b>
    if is_on_menu { <Stars count={best?.stars else 0}/> }
    <small>
      if best is some(score) {
        "in {score.folds.with_noun("fold", "folds")}"
      } else {
        "for {asked.customer.label}"
      }
    </small>
  </button>
}

fn paint_thumbnail(picture: HTMLCanvasElement, asked: Order) {
  // The canvas has no size until its dialog has opened.
  await next_draw()
  sheet = canvas.wipe(picture) else return
  sheet.look_through(Camera.framing(crepe.rim, 4.0, 0.0))
  Skin { batter: screen.batter, crepe: asked.crepe }.paint_flat(sheet.pen)
}
