// The counter, where the customer eats.
import browser
import icons { Icon }
import ../kitchen
import ../ordering
import ../paint/canvas
import ../paint/eating { Scene }
import ../screen
import ./serving
import ./verdict { Verdict }

live description: Text = match serving.served?.wads().size else 0 {
  0 => "{kitchen.order.customer.label}, with the crepe"
  count =>
    "{kitchen.order.customer.label}, with {count.with_noun("wad", "wads")} of crepe on the saucer"
}

fn paint() {
  sheet = canvas.wipe(document.element("canvas#scene")) else return
  (some(current), some(remark)) = (serving.served, serving.remark) else return
  scene = Scene {
    customer: kitchen.order.customer,
    mood: remark.mood,
    meal: current,
    motion: serving.motion,
    holds_cone: not serving.has_verdict,
  }

  scene.paint(sheet, kitchen.skin)
}

pub view Counter() {
  // Next order leaves the verdict, so it only takes the focus from the button that it replaces.
  var is_on_skip = true

  task repaint {
    restart on serving.served, serving.remark, serving.motion, screen.size

    await next_draw()
    paint()
  }

  <section class="table counter" aria-label="The counter">
    <div class="board">
      <canvas id="scene" role="img" aria-label={@description}></canvas>
      <p class="speech" role="status">{serving.remark?.text else ""}</p>
      if serving.has_verdict and serving.served is some(current) {
        <Verdict judged={current.review}/>
      }
    </div>
    <div class="tools">
      <button class="tool" on.click={serving.back_to_table()}>
        <Icon name={icons.arrow_left}/>"Back to the table"
      </button>
      if not serving.has_verdict {
        <button
          class="tool end"
          autofocus
          on.focus={@is_on_skip = true}
          on.blur={@is_on_skip = false}
          on.click={serving.skip_to_verdict()}
        >
          <Icon name={icons.fast_forward}/>"Skip to the end"
        </button>
      } else {
        <NextOrder takes_focus={@is_on_skip}/>
      }
    </div>
  </section>
}

// This stays enabled while it ignores presses, so that it can hold the focus.
view NextOrder(takes_focus: Bool) {
  // A click comes at the end of a press, which may have begun too early.
  var began_early = false

  <button
    class="primary serve end"
    autofocus={takes_focus}
    on.pointerdown={@began_early = serving.has_just_ended}
    on.keydown={@began_early = serving.has_just_ended or (event.repeat and @began_early)}
    on.click={
      if not @began_early and not serving.has_just_ended { ordering.next_order() }
      @began_early = false
    }
  >
    "Next order"<Icon name={icons.arrow_right}/>
  </button>
}
