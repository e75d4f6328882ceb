// The counter, where the customer eats.
import browser
import icons { Icon }
import ../kitchen
import ../paint/canvas
import ../paint/eating { Scene }

import ../screen
import ./serving

fn paint() {
  sheet = canvas.wipe(document.element("canvas#scene")) else return
  (some(current), some(remark)) = (serving.served, serving.remark) else return
  scene = Scene {
    customer: kitchen.order.customer,
    mood: remark.mood,
    meal: current,
    motion: serving.motion,
  }

  scene.paint(sheet, kitchen.skin)
}

pub view Counter() {
  task repaint {
    restart on serving.served, serving.remark, serving.motion, screen.size

    await next_draw()
    paint()
  }

  <section class="table counter" aria-label="The counter">
    <div class="board">
      <canvas
        id="scene"
        role="img"
        aria-label="{kitchen.order.customer.label}, with the crepe"
      ></canvas>
      <p class="speech" role="status">{serving.remark?.text else ""}</p>
    </div>
    <div class="tools">
      <button class="tool" on.click={serving.back_to_table()}>
        <Icon name={icons.arrow_left}/>"Back to the table"
      </button>
      if not serving.has_verdict {
        // This takes the place of Serve, so it ignores the second half of a double click.
        <button
          class="tool end"
          autofocus
          on.click={if event.click_count < 2 { serving.skip_to_verdict() }}
        >
          <Icon name={icons.fast_forward}/>"Skip to the end"
        </button>
      }
    </div>
  </section>
}
