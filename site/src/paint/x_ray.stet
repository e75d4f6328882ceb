// How the X-ray shows a filling. A spread is an outline and dots of its own color, since tints
// would mix where spreads overlap, and stripes would look like a mess.
import browser
import ../geometry/plane { Point, point }
import ../geometry/polygon
import ../rules/crepe { Topping }
import ../rules/filling { Filling }
import ./canvas
import ./toppings

const spreads = Filling.all.filter(filling => not filling.comes_in_pieces())

// The table is divided into squares of this size, and each square is kept for one spread.
const pitch = 4.2
const dot_size = 3.3

// A spread's squares are a knight's move apart, which scatters them evenly.
fn owner_of(column: Int, row: Int) -> Filling {
  spreads[(column + 2 * row).floor_mod(spreads.size)]
}

fn square_at(distance: F64) -> Int { (distance / pitch).round().to_int_clamped() }

// The middles of a spread's dots, in and around an outline.
pub fn dots_of(spread: Filling, outline: [Point]) -> List<Point> {
  box = polygon.bounds(outline)
  var dots = List<Point>()
  for row in square_at(box.low.y)..=square_at(box.high.y) {
    for column in square_at(box.low.x)..=square_at(box.high.x) {
      if owner_of(column, row) == spread { dots.push(point(F64(column), F64(row)) * pitch) }
    }
  }

  dots
}

// This one draws in the table's coordinates, so that all the layers have the same squares.
pub fn dot_spread(pen: CanvasRenderingContext2D, spread: Filling, outline: [Point]) {
  canvas.apart(pen, () => {
    canvas.trace_outline(pen, outline)
    pen.clip()
    pen.fill_style = toppings.colors_of(spread).body
    for dot in dots_of(spread, outline) {
      pen.fill_rect(dot.x - dot_size / 2.0, dot.y - dot_size / 2.0, dot_size, dot_size)
    }
  })
}

pub fn outline_spread(pen: CanvasRenderingContext2D, spread: Topping) {
  canvas.trace_outline(pen, spread.outline)
  canvas.stroke(pen, toppings.colors_of(spread.filling).body, 0.9)
}

pub fn tint_piece(pen: CanvasRenderingContext2D, piece: Topping) {
  canvas.trace_outline(pen, piece.outline)
  pen.global_alpha = 0.5
  canvas.fill(pen, toppings.colors_of(piece.filling).body)
}

// A piece has a dot at its center, since that decides at which bite the tally counts it.
pub fn mark_piece(pen: CanvasRenderingContext2D, piece: Topping) {
  edge = toppings.colors_of(piece.filling).edge
  canvas.trace_outline(pen, piece.outline)
  canvas.stroke(pen, edge, 1.0)
  canvas.disc(pen, piece.center, 1.6, edge)
  canvas.stroke(pen, "#fff", 0.5)
}
