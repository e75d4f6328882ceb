import ../geometry/plane { point }
import ../rules/crepe { Crepe }

fn crease_on(folded: Bundle, start: Point, end: Point) -> Line? {
  var drag = Drag(1, start, folded)
  drag.move_to(end)
  drag.crease(folded)
}

fn crease_of(start: Point, end: Point) -> Line? { crease_on(Bundle(Crepe {}), start, end) }

// Its tip is at the origin, and it lies between 225° and 270°.
fn eighth() -> Bundle {
  Bundle(Crepe {})
    .folded(Line.facing(0.0, 0.0))
    .folded(Line.facing(90.0, 0.0))
    .folded(Line.facing(135.0, 0.0))
}

test "a pull brings the spot that's held to the pointer, even from just off the edge" {
  crease = crease_of(point(154.0, 0.0), point(-20.0, 30.0)) else panic("there's no crease")
  expect crease.mirror(point(154.0, 0.0)).distance_to(point(-20.0, 30.0)) < 1e-9
  expect crease.height_of(point(154.0, 0.0)) > 0.0
}

test "a scored line lifts the smaller side, whichever way it's drawn" {
  for y in [-170.0, 170.0] {
    crease = crease_of(point(40.0, y), point(40.0, -y)) else panic("there's no crease")
    expect crease.height_of(point(100.0, 0.0)).is_near(60.0, 1e-9)
  }
}

test "a twitch, or a line that stops short of the crepe, makes no crease" {
  expect crease_of(point(0.0, 0.0), point(5.0, 5.0)) is none
  expect crease_of(point(0.0, -200.0), point(0.0, -160.0)) is none
}

test "a long line that only crosses the tip still makes a crease" {
  crease = crease_on(eighth(), point(-139.0, -5.0), point(141.0, -5.0))
  expect crease is some(line) and line.height_of(point(0.0, 0.0)).is_near(5.0, 1e-9)
}

test "a press that's 3 mm from the tip takes hold of it" {
  expect Drag(1, plane.polar(3.0, 67.5), eighth()).grip == :pull
}
