// The marks that are drawn over the bundle on the table.
import browser
import ../geometry/plane { Line, Point, Pose, point }
import ../geometry/polygon
import ../rules/cone { Fit }
import ../rules/cut { Cut }
import ../rules/layer { Layer }
import ./canvas

const chalk = "#fff8e8"
const ink = "#5a3412"
const gold = "#f6c453"
pub const knife_color = "#2fb5f0"

// A dashed line right across the table. Its dark edge keeps it visible on the crepe.
pub fn dashed_line(pen: CanvasRenderingContext2D, line: Line, color: Str = chalk) {
  middle = line.nearest_to(Point {})
  along = line.normal.quarter_turn() * 1500.0
  canvas.apart(pen, () => {
    pen.set_line_dash([5.0, 4.5])
    canvas.trace_segment(pen, middle - along, middle + along)
    canvas.stroke(pen, "rgb(30 20 10 / 0.55)", 2.0)
    canvas.stroke(pen, color, 1.0)
  })
}

// A faint picture of where a flap has been lifted from.
pub fn footprint(pen: CanvasRenderingContext2D, flap: [Layer]) {
  for layer in flap {
    canvas.trace_outline(pen, layer.outline)
    canvas.fill(pen, "rgb(255 240 205 / {0.16 / F64(flap.size)})")
    canvas.stroke(pen, "rgb(255 240 205 / 0.25)", 0.5)
  }
}

// A glow round the part of a stack that a crease would lift. It goes under the stack, so that the
// fillings keep their colors.
pub fn lifting_side(pen: CanvasRenderingContext2D, stack: [Layer], crease: Line, pixel: F64) {
  pen.begin_path()
  for layer in stack {
    canvas.add_outline(pen, polygon.part_in_front(layer.outline, crease))
  }

  canvas.stroke(pen, "rgb(246 196 83 / 0.3)", 28.0 * pixel)
  canvas.stroke(pen, chalk, 10.0 * pixel)
}

// A crease that can be dragged, with a handle at each end and an arrow from the side that lifts.
// `pixel` is the size of one, since a handle has to suit a finger however small the table is.
pub fn held_crease(
  pen: CanvasRenderingContext2D,
  crease: Line,
  start: Point,
  end: Point,
  pixel: F64,
) {
  dashed_line(pen, crease)
  canvas.trace_segment(pen, start, end)
  canvas.stroke(pen, ink, 6.0 * pixel)
  canvas.stroke(pen, gold, 3.5 * pixel)
  middle = start.toward(end, 0.5)
  (front, along) = (crease.normal * pixel, crease.normal.quarter_turn() * pixel)
  tip = middle + front * 9.0
  canvas.trace_segment(pen, middle + front * 40.0, tip)
  for side in [-7.0, 7.0] {
    barb = tip + front * 9.0 + along * side
    pen.move_to(barb.x, barb.y)
    pen.line_to(tip.x, tip.y)
  }

  canvas.stroke(pen, ink, 6.0 * pixel)
  canvas.stroke(pen, chalk, 3.0 * pixel)
  for handle in [start, end] {
    canvas.disc(pen, handle, 10.0 * pixel, gold)
    canvas.stroke(pen, ink, 2.0 * pixel)
  }
}

pub fn fingertip(pen: CanvasRenderingContext2D, spot: Point) {
  canvas.disc(pen, spot, 3.2, chalk)
  canvas.stroke(pen, ink, 0.8)
}

// Where the cone would be, if it were slid round the bundle as it lies.
pub fn cone_outline(pen: CanvasRenderingContext2D, fit: Fit) {
  canvas.apart(pen, () => {
    canvas.enter(pen, fit.pose)
    canvas.trace_outline(pen, fit.cone.outline())
    if fit.is_inside() {
      canvas.stroke(pen, "#b9f0c4", 1.2)
    } else {
      pen.set_line_dash([2.0, 3.0])
      canvas.stroke(pen, "#ff8f78", 1.2)
    }
  })
}

// The line of the cut, with a pin at the spot that was chosen.
pub fn knife(pen: CanvasRenderingContext2D, blade: Pose, section: Cut) {
  ends = polygon.bounds(section.strands.flat_map(strand => [
    point(strand.span.from, 0.0),
    point(strand.span.to, 0.0),
  ]))
  canvas.apart(pen, () => {
    canvas.enter(pen, blade)
    canvas.trace_segment(pen, ends.low - point(10.0, 0.0), ends.high + point(10.0, 0.0))
    pen.global_alpha = 0.8
    canvas.stroke(pen, knife_color, 0.6)
    pen.global_alpha = 1.0
    canvas.disc(pen, Point {}, 2.4, knife_color)
    canvas.stroke(pen, "#fff", 0.7)
  })
}

// An arrow from the right edge of an open crepe, over to its left.
pub fn first_pull(pen: CanvasRenderingContext2D) {
  (start, end) = (point(146.0, 26.0), point(-128.0, -22.0))
  pen.begin_path()
  pen.move_to(start.x, start.y)
  pen.quadratic_curve_to(30, -50, end.x, end.y)
  pen.move_to(end.x + 9.0, end.y - 9.0)
  pen.line_to(end.x, end.y)
  pen.line_to(end.x + 11.0, end.y + 5.5)
  canvas.stroke(pen, ink, 3.6)
  canvas.stroke(pen, chalk, 2.0)
  fingertip(pen, start)
}
