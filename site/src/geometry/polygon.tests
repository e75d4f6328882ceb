fn square(left: F64, top: F64, side: F64) -> List<Point> {
  (right, bottom) = (left + side, top + side)
  [point(left, top), point(right, top), point(right, bottom), point(left, bottom)]
}

// This is a square of 30 with a notch of 10 by 20 in its top.
fn horseshoe() -> List<Point> {
  [(0, 0), (10, 0), (10, 20), (20, 20), (20, 0), (30, 0), (30, 30), (0, 30)].map(
    ((x, y)) => point(F64(x), F64(y))
  )
}

expect area(horseshoe()) == 700.0
expect area(horseshoe().reversed()) == 700.0
expect centroid(square(10.0, 20.0, 4.0)) == point(12.0, 22.0)
expect bounds(horseshoe()).overlaps(bounds(square(25.0, -5.0, 10.0)))
expect not bounds(horseshoe()).overlaps(bounds(square(25.0, 31.0, 10.0)))
expect area([]) == 0.0
expect contains(horseshoe(), point(5.0, 5.0))
expect not contains(horseshoe(), point(15.0, 5.0))
expect distance(horseshoe(), point(5.0, 5.0)) == 0.0
expect distance(horseshoe(), point(14.0, 5.0)) == 4.0
expect distance(horseshoe(), point(33.0, 34.0)) == 5.0
expect bounds(horseshoe()).center() == point(15.0, 15.0)

test "a polygon surrounds what it contains, but for a margin along its edges" {
  for corners in [horseshoe(), horseshoe().reversed()] {
    for i in 0..36 * 36 {
      spot = point(F64(i % 36) - 3.0, F64(i / 36) - 3.0)
      is_clear = every at, corner in corners {
        spot.distance_to_segment(corner, corners[(at + 1) % corners.size]) > 1.5
      }

      expect surrounds(corners, spot, 1.5) == (contains(corners, spot) and is_clear)
    }
  }
}

test "a line can cut both arms off a horseshoe" {
  arms = part_in_front(horseshoe(), Line.facing(270.0, -10.0))
  expect area(arms).is_near(200.0, 1e-9)
  expect contains(arms, point(25.0, 5.0)) and not contains(arms, point(15.0, 5.0))
}

test "the two sides of a line add up to the whole" (degrees: u8, offset: i8) {
  line = Line.facing(F64(degrees), F64(offset) / 3.0)
  (front, back) = (part_in_front(horseshoe(), line), part_in_front(horseshoe(), line.reversed()))
  expect (area(front) + area(back)).is_near(700.0, 1e-9)
}

test "a cover hides just what it overlaps, whichever way its corners go" {
  for cover in [square(5.0, 15.0, 10.0), square(5.0, 15.0, 10.0).reversed()] {
    expect area(part_within(horseshoe(), walls(cover))).is_near(75.0, 1e-9)
    expect parts_outside(horseshoe(), walls(cover)).sum(area).is_near(625.0, 1e-9)
  }
}

test "a cover with the same edges leaves nothing" {
  shape = regular(point(3.0, 7.0), 50.0, 17)
  expect parts_outside(shape, walls(shape)).is_empty()
}

test "a line through both arms of a horseshoe is inside it twice" {
  expect spans_along(horseshoe(), Pose(origin: point(15.0, 5.0)))
    == [Span { from: -15.0, to: -5.0 }, Span { from: 5.0, to: 15.0 }]
}

test "a splinter's walls enclose nothing else, however short its edges are" (degrees: u8) {
  pose = Pose(origin: point(15.0, 25.0), degrees: F64(degrees))
  for length in [0.00005, 0.002, 1.0] {
    splinter =
      [Point {}, point(length, 0.0), point(length, 0.00005)].map(corner => pose.to_world(corner))
    expect area(part_within(horseshoe(), walls(splinter))) < 0.0001
  }
}
