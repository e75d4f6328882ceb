// Paints a bundle standing in its paper cone, with the pen in the cone's coordinates.
import browser
import math { tau }
import ../geometry/plane { Point, point }
import ../rules/cone { Cone, Fit }
import ../rules/mouth
import ../rules/review { Taste }
import ./canvas

// Striped paper, from the tip up to `length`.
pub fn paper(pen: CanvasRenderingContext2D, shape: Cone, length: F64, stripe_color: Str) {
  canvas.trace_outline(pen, sector(shape, length, -1.0, 1.0))
  canvas.fill(pen, "#fffaf0")
  for stripe in 0..9 by 2 {
    left = F64(stripe) / 4.5 - 1.0
    canvas.trace_outline(pen, sector(shape, length, left, left + 1.0 / 4.5))
    canvas.fill(pen, stripe_color)
  }

  canvas.trace_outline(pen, sector(shape, length, -1.0, 1.0))
  canvas.stroke(pen, "rgb(120 50 30 / 0.45)", 0.7)
}

fn sector(shape: Cone, length: F64, left: F64, right: F64) -> List<Point> {
  [Point {}] + List.filled_by(17, i => shape.spot(length, left + (right - left) * F64(i) / 16.0))
}

// `paint` draws in the table's coordinates, and it shows where the bundle stands in the cone.
pub fn upright(pen: CanvasRenderingContext2D, fit: Fit, paint: fn()) {
  canvas.apart(pen, () => {
    canvas.enter(pen, fit.pose.inverse())
    paint()
  })
}

// Keeps the pen out of a circle.
pub fn clip_out(pen: CanvasRenderingContext2D, center: Point, radius: F64) {
  pen.begin_path()
  pen.rect(-2000, -2000, 4000, 4000)
  pen.move_to(center.x + radius, center.y)
  pen.arc(center.x, center.y, radius, 0, tau)
  pen.clip(fill_rule: :evenodd)
}

// Draws the edge that each bite will leave. The last leaves none.
pub fn bite_lines(pen: CanvasRenderingContext2D, shape: Cone, tastes: [Taste]) {
  canvas.apart(pen, () => {
    canvas.trace_outline(pen, shape.outline())
    pen.clip()
    for taste in tastes.first_items(max(tastes.size - 1, 0)) {
      // Only the outer half of each stroke shows, and none of it inside another circle.
      for center in taste.bite.mouths { clip_out(pen, center, mouth.radius) }
      for center in taste.bite.mouths {
        canvas.trace_circle(pen, center, mouth.radius)
        canvas.stroke(pen, "rgb(70 35 10 / 0.7)", 2.0)
      }
    }
  })
}

// A bite's number, which is green if there's nothing wrong with that bite.
pub fn badge(
  pen: CanvasRenderingContext2D,
  center: Point,
  radius: F64,
  number: Int,
  is_perfect: Bool,
) {
  canvas.disc(pen, center, radius, if is_perfect { "#277a43" } else { "#bd3320" })
  canvas.stroke(pen, "#fff", radius * 0.14)
  pen.fill_style = "#fff"
  pen.font = "700 {radius * 1.25}px system-ui, sans-serif"
  pen.text_align = :center
  pen.text_baseline = :middle
  spot = center + point(0.0, radius * 0.08)
  pen.fill_text("{number}", spot.x, spot.y)
}
