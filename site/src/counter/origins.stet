// Shows which parts of the open crepe were stacked into a bite.
import browser
import ../geometry/camera { Camera }
import ../kitchen
import ../paint/canvas
import ../paint/origins
import ../rules/crepe
import ../screen
import ./serving

pub const lens = Camera.framing(crepe.rim, 4.0, 0.0)

pub view Origins() {
  task repaint {
    restart on serving.traced_bite, screen.size

    await next_draw()
    sheet = canvas.wipe(document.element("canvas#origins")) else return
    sheet.look_through(lens)
    origins.paint(sheet.pen, kitchen.skin, serving.served else return, serving.traced_bite)
  }

  <section class="panel origins" aria-label="The crepe, opened out">
    <h2>
      if serving.traced_bite is some(index) {
        "Where bite {index + 1} came from" <small>" Pick any bite above."</small>
      } else {
        "Your creases"
      }
    </h2>
    <div class="picture">
      <canvas id="origins" role="img" aria-label="The open crepe, with its creases"></canvas>
    </div>
  </section>
}
