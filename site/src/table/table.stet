// The table on which the crepe is folded.
import browser
import ../geometry/camera { Camera }
import ../kitchen
import ../paint/canvas
import ../screen

pub view Table() {
  task repaint {
    restart on kitchen.folded, screen.size

    await next_draw()
    sheet = canvas.wipe(document.element("canvas#table")) else return
    sheet.look_through(Camera.framing(kitchen.folded.corners(), 30.0, 270.0))
    kitchen.skin.paint_stack(sheet.pen, kitchen.folded.layers)
  }

  <section class="table" aria-label="The table">
    <canvas id="table" role="img" aria-label="The crepe"></canvas>
  </section>
}
