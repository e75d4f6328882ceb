// Paints the crepe opened out again, with its creases, and lights up the parts that made one bite.
import browser
import math { tau }
import ../geometry/plane { Point }
import ../rules/meal { Meal }
import ../rules/mouth
import ./canvas
import ./cone
import ./layers { Skin }

const shade = "rgb(24 52 55 / 0.72)"

pub fn paint(pen: CanvasRenderingContext2D, skin: Skin, eaten: Meal, traced: Int?) {
  skin.paint_flat(pen)
  for part in eaten.bundle.layers {
    canvas.apart(pen, () => {
      canvas.trace_outline(pen, part.flat_outline())
      canvas.stroke(pen, "rgb(120 70 20 / 0.6)", 1.2)
      pen.clip()

      // This leads from the open crepe to the table, and on to the cone.
      canvas.enter(pen, part.pose.inverse())
      canvas.enter(pen, eaten.review.fit.pose)
      if traced is some(index) { shade_all_but(pen, eaten, index) }
    })
  }
}

fn shade_all_but(pen: CanvasRenderingContext2D, eaten: Meal, index: Int) {
  pen.begin_path()
  for center in eaten.mouths_of_first(index) {
    pen.move_to(center.x + mouth.radius, center.y)
    pen.arc(center.x, center.y, mouth.radius, 0, tau)
  }

  canvas.fill(pen, shade)
  for center in eaten.mouths_of_first(index + 1) { cone.clip_out(pen, center, mouth.radius) }
  canvas.disc(pen, Point {}, 1000.0, shade)
}
