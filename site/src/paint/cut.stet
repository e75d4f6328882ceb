// Paints a cut as if seen from the side. Heights are in thicknesses of crepe, much enlarged.
import browser
import math { pi }
import ../geometry/plane { Point, point }
import ../geometry/polygon
import ../rules/cut { Coat, Cut, Strand }
import ./canvas { Sheet }
import ./guides
import ./toppings

const samples = 80

// A layer sags by at most this many thicknesses in a millimeter.
const steepest_sag = 0.16

// Each ribbon runs from the first end of its strand to the other, along the middle of the crepe.
pub fn drape(strands: [Strand]) -> List<List<Point>> {
  var ribbons = List<List<Point>>()
  for strand in strands {
    var ribbon = List.filled_by(samples + 1, i => {
      along = strand.span.from + (strand.span.to - strand.span.from) * F64(i) / F64(samples)
      beneath = if strand.is_face_up { 0.0 } else { coating(strand, along) }
      point(along, surface(strands, ribbons, along) + beneath + 0.5)
    })

    for i in 1..=samples { hold_up(edit ribbon, i, i - 1) }
    for i in reverse 0..samples { hold_up(edit ribbon, i, i + 1) }
    ribbons.push(ribbon)
  }

  ribbons
}

fn hold_up(edit ribbon: List<Point>, i: Int, neighbor: Int) {
  sag = steepest_sag * (ribbon[i].x - ribbon[neighbor].x).abs()
  ribbon[i].y = max(ribbon[i].y, ribbon[neighbor].y - sag)
}

// The top of all that has been laid so far.
fn surface(strands: [Strand], ribbons: [List<Point>], along: F64) -> F64 {
  for i, ribbon in reverse ribbons {
    strand = strands[i]
    if strand.span.from - 0.01 <= along <= strand.span.to + 0.01 {
      above = if strand.is_face_up { coating(strand, along) } else { 0.0 }
      return height_at(ribbon, along) + 0.62 + above
    }
  }

  0.0
}

fn height_at(ribbon: [Point], along: F64) -> F64 {
  length = max(ribbon[samples].x - ribbon[0].x, 1e-9)
  position = ((along - ribbon[0].x) / length).clamp(0.0, 1.0) * F64(samples)
  i = position.to_int_clamped(0, samples - 1)
  ribbon[i].toward(ribbon[i + 1], position - F64(i)).y
}

fn coating(strand: Strand, along: F64) -> F64 {
  strand.coats.map(coat => thickness(coat, along)).max_by(height => height) else 0.0
}

// A coat is rounded off at its ends.
fn thickness(coat: Coat, along: F64) -> F64 {
  from_end = min(along - coat.span.from, coat.span.to - along)
  full = if coat.filling.comes_in_pieces() { 1.7 } else { 1.1 }
  full * (from_end / 4.0).clamp(0.0, 1.0).sqrt()
}

// Maps a distance along the knife, and a height, to the canvas.
data Scale { origin: Point, unit: Point }

fn Scale.pixel(self, spot: Point) -> Point { @origin + point(spot.x * @unit.x, -spot.y * @unit.y) }

fn Scale.fitting(points: [Point], size: Point) -> Scale {
  box = polygon.bounds(points + [Point {}])
  unit = point(
    min((size.x - 0.8 * size.y) / max(box.size().x, 1.0), 3.5),
    min((size.y - 22.0) / (box.high.y + 1.5), 8.0),
  )
  Scale { origin: point(size.x / 2.0 - box.center().x * unit.x, size.y - 8.0), unit }
}

pub fn paint(sheet: Sheet, section: Cut) {
  pen = sheet.pen
  ribbons = drape(section.strands)
  scale = Scale.fitting(ribbons.flatten(), sheet.size)
  for i, strand in section.strands {
    for coat in strand.coats { paint_coat(pen, scale, ribbons[i], strand.is_face_up, coat) }
  }

  trace_crepe(pen, scale, section, ribbons)
  canvas.stroke(pen, "#a86a2a", scale.unit.y)
  canvas.stroke(pen, "#f7dda2", scale.unit.y * 0.62)
  paint_pin(pen, scale.origin.x, sheet.size.y)
}

fn trace_crepe(pen: CanvasRenderingContext2D, scale: Scale, section: Cut, ribbons: [List<Point>]) {
  pen.begin_path()
  for ribbon in ribbons {
    for i, spot in ribbon {
      pixel = scale.pixel(spot)
      if i == 0 { pen.move_to(pixel.x, pixel.y) } else { pen.line_to(pixel.x, pixel.y) }
    }
  }

  for bend in section.bends() {
    end = if bend.is_on_left { 0 } else { samples }
    (low, high) = (scale.pixel(ribbons[bend.lower][end]), scale.pixel(ribbons[bend.upper][end]))
    radius = (low.y - high.y).abs() / 2.0
    pen.move_to(low.x, low.y)
    pen.ellipse(
      low.x,
      low.y - radius,
      radius * 0.8,
      radius,
      0,
      pi / 2.0,
      -pi / 2.0,
      counterclockwise: not bend.is_on_left,
    )
  }
}

fn paint_coat(
  pen: CanvasRenderingContext2D,
  scale: Scale,
  ribbon: [Point],
  is_face_up: Bool,
  coat: Coat,
) {
  direction = if is_face_up { 1.0 } else { -1.0 }
  base = List.filled_by(41, i => {
    along = coat.span.from + (coat.span.to - coat.span.from) * F64(i) / 40.0
    point(along, height_at(ribbon, along))
  })

  outer = base.map(spot => spot + point(0.0, direction * (0.55 + thickness(coat, spot.x))))
  canvas.trace_outline(pen, (base + outer.reversed()).map(spot => scale.pixel(spot)))
  canvas.fill(pen, toppings.colors_of(coat.filling).body)
}

fn paint_pin(pen: CanvasRenderingContext2D, x: F64, height: F64) {
  canvas.trace_segment(pen, point(x, 6.0), point(x, height - 3.0))
  canvas.stroke(pen, guides.knife_color, 1.5)
  canvas.disc(pen, point(x, 7.0), 4.0, guides.knife_color)
}
