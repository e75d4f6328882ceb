import ../geometry/plane { point }
import ../rules/crepe { Crepe }

fn crease_of(start: Point, end: Point) -> Line? {
  flat = Bundle(Crepe {})
  var drag = Drag(1, start, flat)
  drag.move_to(end)
  drag.crease(flat)
}

test "a pull brings the spot that's held to the pointer, even from just off the edge" {
  crease = crease_of(point(154.0, 0.0), point(-20.0, 30.0)) else panic("there's no crease")
  expect crease.mirror(point(154.0, 0.0)).distance_to(point(-20.0, 30.0)) < 1e-9
  expect crease.height_of(point(154.0, 0.0)) > 0.0
}

test "a scored line lifts the smaller side, whichever way it's drawn" {
  for y in [-170.0, 170.0] {
    crease = crease_of(point(40.0, y), point(40.0, -y)) else panic("there's no crease")
    expect crease.height_of(point(100.0, 0.0)).is_near(60.0, 1e-9)
  }
}

test "a twitch, or a line that stops short of the crepe, makes no crease" {
  expect crease_of(point(0.0, 0.0), point(5.0, 5.0)) is none
  expect crease_of(point(0.0, -200.0), point(0.0, -160.0)) is none
}
