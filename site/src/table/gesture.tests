import ../geometry/plane { point, polar }
import ../rules/crepe { Crepe }
import ../rules/samples { Step, eighth_of, fold_sample }

fn crease_on(folded: Bundle, start: Point, end: Point) -> Line? {
  var drag = Drag(1, start, folded)
  drag.move_to(end)
  drag.crease(folded)
}

fn crease_of(start: Point, end: Point) -> Line? { crease_on(Bundle(Crepe {}), start, end) }

test "a pull brings the spot that's held to the pointer, even from just off the edge" {
  crease = crease_of(point(154.0, 0.0), point(-20.0, 30.0)) else panic("there's no crease")
  expect crease.mirror(point(154.0, 0.0)).distance_to(point(-20.0, 30.0)) < 1e-9
  expect crease.height_of(point(154.0, 0.0)) > 0.0
}

test "a scored line lifts the smaller side, whichever way it's drawn" {
  for y in [-170.0, 170.0] {
    crease = crease_of(point(40.0, y), point(40.0, -y)) else panic("there's no crease")
    expect crease.height_of(point(100.0, 0.0)).is_near(60.0, 1e-9)
  }
}

test "a twitch, or a line that stops short of the crepe, makes no crease" {
  expect crease_of(point(0.0, 0.0), point(5.0, 5.0)) is none
  expect crease_of(point(0.0, -200.0), point(0.0, -160.0)) is none
}

test "a long line that only crosses the tip still makes a crease" {
  crease = crease_on(eighth_of(Crepe {}), point(-139.0, -5.0), point(141.0, -5.0))
  expect crease is some(line) and line.height_of(point(0.0, 0.0)).is_near(5.0, 1e-9)
}

test "a press that's 3 mm from the tip takes hold of it" {
  expect Drag(1, polar(3.0, 67.5), eighth_of(Crepe {})).grip == :pull
}

// The corner that sticks out farthest in a direction.
fn outermost(folded: Bundle, direction: Point) -> Point {
  folded.corners().max_by(corner => corner.dot(direction)) else panic("a bundle has corners")
}

test "a line makes a crease just when it reaches the crepe, however little it crosses" (
  steps: List<Step>,
  turn: u8,
) {
  folded = fold_sample(steps).bundle
  out = polar(1.0, F64(turn) * 1.41)
  (corner, along) = (outermost(folded, out), out.quarter_turn())
  for (inset, does_reach) in [(0.1, true), (3.0, true), (-0.1, false)] {
    // A bundle can be narrower than the inset.
    if inset > (corner - outermost(folded, out * -1.0)).dot(out) - 0.01 { continue }
    middle = corner - out * inset
    expect (crease_on(folded, middle - along * 700.0, middle + along * 650.0) is not none)
      == does_reach
  }

  // These two lines point straight at the bundle, but neither gets there.
  expect crease_on(folded, corner + out * 90.0, corner + out * 0.1) is none
  expect crease_on(folded, corner + out * 8.0, corner + out * 90.0) is none
}

test "a press takes hold just when it's within 7 mm of the crepe" (steps: List<Step>, turn: u8) {
  folded = fold_sample(steps).bundle
  out = polar(1.0, F64(turn) * 1.41)
  for layer in folded.layers {
    for spot in [
      layer.outline[0],
      layer.outline[0].toward(layer.outline[1], 0.4),
      polygon.centroid(layer.outline),
    ] {
      expect [2.0, 6.9].all(distance => Drag(1, spot + out * distance, folded).grip == :pull)
    }
  }

  expect Drag(1, outermost(folded, out) + out * 7.1, folded).grip == :score
}
