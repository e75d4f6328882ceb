fn is_near(a: Point, b: Point) -> Bool { a.distance_to(b) < 1e-9 }

test "the line between two points mirrors one onto the other" (a: (i8, i8), b: (i8, i8)) {
  (start, end) = (point(F64(a.0), F64(a.1)), point(F64(b.0), F64(b.1)))
  if Line.between(start, end) is some(line) {
    expect is_near(line.mirror(start), end)
    expect line.height_of(start) > 0.0
  } else {
    expect a == b
  }
}

test "a mirrored pose puts each point at its mirror image" (x: i8, y: i8, degrees: u8) {
  spot = point(F64(x), F64(y))
  line = Line.facing(F64(degrees), 12.0)
  pose = Pose(origin: point(5.0, -8.0), degrees: 30.0)
  mirrored = pose.mirrored(line)
  expect is_near(mirrored.to_world(spot), line.mirror(pose.to_world(spot)))
  expect is_near(mirrored.to_own(mirrored.to_world(spot)), spot)
  expect is_near(pose.inverse().to_world(spot), pose.to_own(spot))
  expect mirrored.is_mirrored() and not mirrored.mirrored(line).is_mirrored()
}

expect is_near(Line.facing(0.0, 10.0).mirror(point(13.0, 4.0)), point(7.0, 4.0))

expect is_near(
  Pose(origin: point(1.0, 1.0), degrees: 90.0).to_world(point(2.0, 0.0)),
  point(1.0, 3.0),
)
