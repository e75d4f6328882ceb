// The bundle as it would stand in its cone, and what each bite would hold.
import browser
import ../geometry/camera { Camera }
import ../hands
import ../kitchen
import ../paint/canvas
import ../paint/cone
import ../rules/review { Taste }
import ../screen
import ../words
import ./parts { Swatches }

fn paint() {
  sheet = canvas.wipe(document.element("canvas#cone")) else return
  (pen, fit, layers) = (sheet.pen, hands.review.fit, hands.shown.layers)
  corners = hands.shown.corners().map(corner => fit.pose.to_own(corner))
  sheet.look_through(Camera.framing(corners + fit.cone.outline(), 3.0, 0.0))
  cone.paper(pen, fit.cone, fit.cone.length, "#f0c4b8")
  cone.upright(pen, fit, () => {
    kitchen.skin.paint_stack(pen, layers)
    if screen.sees_inside { kitchen.skin.paint_hidden(pen, layers) }
  })

  if not fit.is_inside() { return }
  cone.bite_lines(pen, fit.cone, hands.review.tastes)
  for i, taste in hands.review.tastes {
    cone.badge(pen, taste.bite.middle(), 9.0, i + 1, taste.is_perfect())
  }
}

pub view Forecast() {
  task repaint {
    // Choosing a fold can change this panel's width.
    restart on hands.shown, screen.sees_inside, hands.chosen, screen.size

    await next_draw()
    paint()
  }

  <section class="panel forecast" aria-label="In the cone">
    <div class="picture">
      <canvas id="cone" role="img" aria-label="The crepe in its cone"></canvas>
    </div>
    <div>
      <h2>"In the cone"</h2>
      if hands.review.fit.is_inside() {
        <ol class="bites" aria-label="Bites">
          for i, taste in hands.review.tastes key i { <BiteRow number={i + 1} taste={taste}/> }
        </ol>
      } else {
        <p class="muted">
          "It doesn't fit yet. Once it does, you'll see what's in each bite here."
        </p>
      }
    </div>
  </section>
}

view BiteRow(number: Int, taste: Taste) {
  <li class.faulty={not taste.is_perfect()}>
    <b class="bite-number">{number}</b>
    <Swatches wanted={kitchen.order.crepe.fillings()} missing={taste.missing}/>
    <small>{words.bite_summary(taste)}</small>
  </li>
}
