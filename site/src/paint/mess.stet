// Marks the filling that's outside a bundle, with the pen in the table's coordinates.
import browser
import ../geometry/plane { Point, point }
import ../geometry/polygon
import ../rules/mess { Side, Smear }
import ./canvas

const alarm = "#ff3d6e"
const stripe_gap = 7.0

// A smear that's smaller than this, in square millimeters, would be easy to overlook.
const speck_area = 40.0

pub fn paint(pen: CanvasRenderingContext2D, smears: [Smear]) {
  for side in Side.all {
    outlines = smears.filter(smear => smear.side == side).map(smear => smear.outline)
    largest = outlines.max_by(outline => polygon.area(outline)) else continue
    hatch(pen, outlines, side)
    if polygon.area(largest) < speck_area {
      canvas.trace_circle(pen, polygon.bounds(largest).center(), 8.0)
      canvas.stroke(pen, alarm, 1.3)
    }
  }
}

// Broken stripes alone would be lost among the X-ray's dots, so this goes under those.
pub fn wash_underside(pen: CanvasRenderingContext2D, smears: [Smear]) {
  pen.begin_path()
  for smear in smears {
    if smear.side == :underside { canvas.add_outline(pen, smear.outline) }
  }

  canvas.fill(pen, "rgb(255 61 110 / 0.4)")
}

// The stripes are broken for a smear that's underneath, as hidden lines are in a drawing. Their
// white edges keep them visible on jam and strawberries.
fn hatch(pen: CanvasRenderingContext2D, outlines: [List<Point>], side: Side) {
  box = polygon.bounds(outlines.flatten())
  canvas.apart(pen, () => {
    pen.begin_path()
    for outline in outlines { canvas.add_outline(pen, outline) }
    pen.clip()
    if side == :underside { pen.set_line_dash([1.5, 2.5]) }
    size = box.size()
    for stripe in 0..((size.x + size.y) / stripe_gap).to_int_clamped(0, 400) + 2 {
      top = point(box.low.x + stripe_gap * F64(stripe), box.low.y)
      canvas.trace_segment(pen, top, top + point(-size.y, size.y))
      canvas.stroke(pen, "rgb(255 255 255 / 0.8)", 1.7)
      canvas.stroke(pen, alarm, 1.0)
    }
  })
}
