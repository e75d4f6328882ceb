// Paints the saucer and its wads, with the pen in the scene's coordinates.
import browser
import random
import ../geometry/plane { Point, Pose, point, polar }
import ../rules/meal { Meal }
import ./canvas
import ./cone
import ./toppings

// It's under the chin and left of the verdict, which is the only room that a phone always has.
pub const center = Point { x: -120.0, y: 108.0 }
pub const radii = Point { x: 102.0, y: 28.0 }

// Two rows of this many hold the most bites that any cone has.
const row_size = 4

pub const wad_radii = Point { x: 23.0, y: 17.0 }

// Where a wad's number is, from its middle.
pub const badge_offset = Point { x: -7.0, y: -5.0 }
pub const badge_radius = 12.0

// Where a wad lies, of `count` that the whole meal will leave. The back row is filled first.
pub fn place(position: Int, count: Int) -> Point {
  behind = if count > row_size { count / 2 } else { 0 }
  (along, in_row, rise) = if position < behind {
    (position, behind, 25.0)
  } else {
    (position - behind, count - behind, if behind > 0 { -6.0 } else { 6.0 })
  }

  center + point(2.0 * wad_radii.x * (F64(along) - F64(in_row - 1) / 2.0), -rise)
}

// Where the wad of the bite at `index` lies, which never changes during a meal.
pub fn place_of(meal: Meal, index: Size) -> Point {
  wads = meal.wads_at_end()
  place(wads.find(index) else panic("that bite is no wad"), wads.size)
}

// `in_hand` is a wad that's left out, since it's painted with the hand that brings it.
pub fn paint(pen: CanvasRenderingContext2D, meal: Meal, in_hand: Size? = none) {
  wads = meal.wads()
  if wads.is_empty() { return }
  canvas.oval(pen, center + point(0.0, 3.0), radii, 0.0, "#aebdc4")
  canvas.oval(pen, center, radii, 0.0, "#f7fafb")
  canvas.oval(pen, center, radii - point(7.0, 3.5), 0.0, "#f7fafb")
  canvas.stroke(pen, "#5b8fb9", 1.2)
  canvas.oval(pen, center + point(0.0, 1.0), radii * 0.66, 0.0, "#e2e9ec")
  for index in wads {
    if index != in_hand { paint_wad(pen, meal, index, place_of(meal, index)) }
  }
}

// A crumpled stack, with the bite's spreads between its layers.
pub fn paint_wad(pen: CanvasRenderingContext2D, meal: Meal, index: Size, spot: Point) {
  missing = meal.review.tastes[index].missing
  spreads = meal.bundle.crepe.fillings()
    .filter(filling => not filling.comes_in_pieces() and not missing.has(filling))
  var rng = random.new(index)
  canvas.apart(pen, () => {
    canvas.enter(pen, Pose(origin: spot))
    for level in 0..5 {
      middle = point(0.0, 6.0 - 3.0 * F64(level))
      if level > 0 and spreads.get(level - 1) is some(spread) {
        color = toppings.colors_of(spread).body
        canvas.oval(pen, middle + point(3.0, 3.0), point(18.0, 10.0), 0.0, color)
      }

      pen.begin_path()
      for corner in 0..14 {
        out = polar(0.8 + 0.2 * rng.float(), 360.0 * F64(corner) / 14.0)
        pen.line_to(out.x * wad_radii.x, middle.y + out.y * (wad_radii.y - 6.0))
      }

      pen.close_path()
      canvas.fill(pen, if level % 2 == 0 { "#f0c777" } else { "#e0a954" })
      canvas.stroke(pen, "rgb(150 92 30 / 0.75)", 0.8)
    }

    cone.badge(pen, badge_offset, badge_radius, index + 1, false)
  })
}
