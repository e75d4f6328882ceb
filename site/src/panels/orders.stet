// The dialog in which to choose an order.
import browser
import icons { Icon }
import ../geometry/camera { Camera }
import ../kitchen
import ../ordering
import ../paint/canvas
import ../paint/layers { Skin }
import ../progress
import ../rules/crepe
import ../rules/menu
import ../rules/order { Order }
import ../screen
import ../shelf
import ./parts { Stars, TitledDialog }

pub view Orders(on.close) {
  offered = if shelf.latest_made_up is some(latest) { menu.orders + [latest] } else { menu.orders }

  <TitledDialog title="Who's next?" on.close={on.close()}>
    <ul class="orders">
      for each in offered key each.id() {
        <li>
          <OrderCard
            asked={each}
            on.choose={
              ordering.switch_to(each)
              on.close()
            }
          />
        </li>
      }
    </ul>
    <button
      class="make-one-up"
      on.click={
        ordering.make_one_up()
        on.close()
      }
    >
      <Icon name={icons.dices}/>"Let the cook make one up"
    </button>
  </TitledDialog>
}

view OrderCard(asked: Order, on.choose) {
  // Scores go by title, so one for a made-up order may have been earned on another.
  is_on_menu = not asked.is_made_up()
  best = if is_on_menu { progress.best_for(asked) } else { none }
  is_current = asked.id() == kitchen.order.id()

  <button
    class="plain order-card"
    aria-current={is_current}
    autofocus={is_current}
    on.click={on.choose()}
  >
    <canvas aria-hidden="true" on.mount={await paint_thumbnail(element, asked)}></canvas>
    <b>{asked.title}</b>
    if is_on_menu { <Stars count={best?.stars else 0}/> }
    <small>
      if best is some(score) {
        "in {score.folds.with_noun("fold", "folds")}"
      } else {
        "for {asked.customer.label}"
      }
    </small>
  </button>
}

fn paint_thumbnail(picture: HTMLCanvasElement, asked: Order) {
  // The canvas has no size until its dialog has opened.
  await next_draw()
  sheet = canvas.wipe(picture) else return
  sheet.look_through(Camera.framing(crepe.rim, 4.0, 0.0))
  Skin { batter: screen.batter, crepe: asked.crepe }.paint_flat(sheet.pen)
}
