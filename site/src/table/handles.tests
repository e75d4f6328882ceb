import ../geometry/plane { polar }
import ../rules/crepe { Crepe }
import ../rules/samples { Step, fold_sample }

fn are_at(found: Handles, start: Point, end: Point) -> Bool {
  found.start.distance_to(start) < 0.2 and found.end.distance_to(end) < 0.2
}

test "the handles are at the ends of the crease" {
  half = Bundle(Crepe {}).folded(Line.facing(0.0, 0.0))
  handles = Handles(Line.facing(90.0, 90.0), half)
  expect are_at(handles, point(-120.0, 90.0), point(0.0, 90.0))
  expect Line.through(handles.start, handles.end) is some(line) and line.normal.y > 0.99
}

test "a short crease has its handles 60 mm apart" {
  quarter = Bundle(Crepe {}).folded(Line.facing(0.0, 0.0)).folded(Line.facing(90.0, 0.0))
  expect are_at(Handles(Line.facing(45.0, -7.07), quarter), point(-26.2, 16.2), point(16.2, -26.2))
}

fn hold_on(crease: Line, spot: Point, pixel: F64 = 0.5) -> Hold? {
  Hold(spot, crease, Bundle(Crepe {}), pixel)
}

// This crease runs from (0, 150) up to (0, -150), and the right half lifts.
fn dragged(from: Point, to: Point) -> Line? {
  (try hold_on(Line.facing(0.0, 0.0), from)).crease_after(to - from, Bundle(Crepe {}))
}

test "a press takes a handle or the line within 22 pixels, and otherwise nothing" {
  spots = [(10, 148), (0, -160), (10, 130), (-10, 0), (0, 180), (12, 0), (100, 0)]
  expect spots.map(((x, y)) => hold_on(Line.facing(0.0, 0.0), point(F64(x), F64(y)))?.part)
    == [Part.start, Part.end, Part.line, Part.line, Part.line, none, none]
}

test "a short crease can be slid on a small table" {
  expect hold_on(Line.facing(0.0, 149.0), point(149.0, 9.0), pixel: 2.0)?.part == :line
}

test "only a move across the crease changes it" {
  expect dragged(point(4.0, 0.0), point(24.0, 70.0)) == Line.facing(0.0, 20.0)
  for from in [0.0, 150.0, -150.0] {
    for to in [from, 40.0, 150.0, -150.0, 200.0, -200.0] {
      expect dragged(point(0.0, from), point(0.0, to)) is none
    }
  }
}

test "a handle swings the crease about the other one, with no jump to where it was pressed" {
  for y in [150.0, -150.0] {
    crease = dragged(point(5.0, y), point(65.0, y)) else panic("it didn't move")
    expect [point(0.0, -y), point(60.0, y)].all(spot => crease.height_of(spot).abs() < 1e-6)
    expect crease.height_of(point(140.0, 0.0)) > 0.0
  }
}

test "the same side lifts, however far round a handle goes" {
  for degrees in 5..360 by 10 {
    for y in [150.0, -150.0] {
      crease = dragged(point(0.0, y), point(0.0, -y) + polar(40.0, F64(degrees)))
      expect crease is some(line) and line.normal.x > 0.0
    }
  }

  // This crease lifts a sliver, which is still lifted when it has swung inward by 120°.
  shallow = Line.facing(0.0, 145.0)
  ends = Handles(shallow, Bundle(Crepe {}))
  swung = hold_on(shallow, ends.start)
    ?.crease_after(ends.end + polar(100.0, 210.0) - ends.start, Bundle(Crepe {}))
  expect swung is some(line) and line.height_of(point(148.0, 0.0)) > 0.0
}

test "on any bundle, all of a crease is between its handles, and a small swing keeps its side" (
  steps: List<Step>,
  turn: u8,
  step: (i8, i8),
) {
  folded = fold_sample(steps).bundle
  middle = polygon.centroid(folded.layers[0].outline)
  crease = Line.facing(F64(turn) * 1.41, 0.0).moved(middle)
  ends = Handles(crease, folded)
  outward = (ends.end - ends.start) / ends.start.distance_to(ends.end)
  for beyond in [0.1, 5.0, 30.0] {
    expect folded.stack_depth_at(ends.end + outward * beyond) == 0
    expect folded.stack_depth_at(ends.start - outward * beyond) == 0
  }

  for (held, pivot) in [(ends.start, ends.end), (ends.end, ends.start)] {
    hold = Hold(held, crease, folded, 0.5) else panic("that's a handle")
    swung = hold.crease_after(point(F64(step.0), F64(step.1)) * 0.3, folded) else continue
    expect swung.height_of(pivot).abs() < 1e-6 and swung.normal.dot(crease.normal) > 0.0
  }
}
