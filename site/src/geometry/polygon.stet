// A polygon is a list of its corners, in order round it in either direction.
import ./plane { Line, Point, Pose, point, polar }

// Rounding leaves slivers where two edges coincide. They're far below this many square millimeters,
// and anything that a screen can show is far above it.
pub const negligible_area = 0.01

pub fn regular(center: Point, radius: F64, corners: Size) -> List<Point> {
  List.filled_by(corners, i => center + polar(radius, 360.0 * F64(i) / F64(corners)))
}

// This is positive if the corners go clockwise.
fn signed_area(corners: [Point]) -> F64 {
  var previous = corners.last() else return 0.0
  var doubled = 0.0
  for corner in corners {
    doubled += previous.quarter_turn().dot(corner)
    previous = corner
  }

  doubled / 2.0
}

pub fn area(corners: [Point]) -> F64 { signed_area(corners).abs() }
pub fn is_negligible(corners: [Point]) -> Bool { area(corners) < negligible_area }

// The point on which it would balance.
pub fn centroid(corners: [Point]) -> Point {
  var previous = corners.last() else return Point {}
  var moment = Point {}
  for corner in corners {
    moment = moment + (previous + corner) * previous.quarter_turn().dot(corner)
    previous = corner
  }

  moment / (6.0 * signed_area(corners))
}

// A point is inside if a ray from it crosses the outline an odd number of times.
pub fn contains(corners: [Point], spot: Point) -> Bool {
  var previous = corners.last() else return false
  var is_inside = false
  for corner in corners {
    if (corner.y > spot.y) != (previous.y > spot.y) {
      share = (spot.y - corner.y) / (previous.y - corner.y)
      if spot.x < corner.x + (previous.x - corner.x) * share { is_inside = not is_inside }
    }

    previous = corner
  }

  is_inside
}

// Whether a spot is inside, and more than `margin` from every edge. This is asked of every morsel
// during a drag, so it does both in one pass, and only measures an edge that comes close.
pub fn surrounds(corners: [Point], spot: Point, margin: F64) -> Bool {
  var previous = corners.last() else return false
  var is_inside = false
  (top, bottom) = (spot.y - margin, spot.y + margin)
  for corner in corners {
    if (corner.y >= top or previous.y >= top) and (corner.y <= bottom or previous.y <= bottom) {
      edge = previous - corner

      // This is the spot's distance from the edge's line, times the edge's length.
      side = edge.quarter_turn().dot(spot - corner)
      is_close = side * side <= margin * margin * edge.dot(edge)
      if is_close and spot.distance_to_segment(previous, corner) <= margin { return false }
      if (corner.y > spot.y) != (previous.y > spot.y) and side * edge.y > 0.0 {
        is_inside = not is_inside
      }
    }

    previous = corner
  }

  is_inside
}

// How far a spot is from the nearest point of the polygon, which is 0 if it's inside.
pub fn distance(corners: [Point], spot: Point) -> F64 {
  if contains(corners, spot) { return 0.0 }
  var least = F64.infinity()
  for i, corner in corners {
    least = min(least, spot.distance_to_segment(corner, corners[(i + 1) % corners.size]))
  }

  least
}

// If the line cuts a concave polygon into several parts, they're joined by edges of no width.
pub fn part_in_front(corners: [Point], line: Line) -> List<Point> {
  var previous = corners.last() else return []
  var part = List<Point>()
  for corner in corners {
    (before, after) = (line.height_of(previous), line.height_of(corner))
    if (before > 0.0) != (after > 0.0) {
      part.push(previous.toward(corner, before / (before - after)))
    }

    if after > 0.0 { part.push(corner) }
    previous = corner
  }

  part
}

// The lines along a polygon's edges, each facing its inside. If it's convex, they enclose it.
pub fn walls(corners: [Point]) -> List<Line> {
  is_clockwise = signed_area(corners) > 0.0
  var lines = List<Line>()
  for i, corner in corners {
    next = corners[(i + 1) % corners.size]
    (start, end) = if is_clockwise { (corner, next) } else { (next, corner) }
    lines.push(Line.through(start, end) else wall_behind(corners, (end - start).quarter_turn()))
  }

  lines
}

// A splinter needs a wall at its end too, though that edge is too short to have a sure direction.
// So this one stands just behind all the corners, where it can't cut any off.
fn wall_behind(corners: [Point], inward: Point) -> Line {
  degrees = inward.y.atan2(inward.x).to_degrees()
  var offset = F64.infinity()
  for corner in corners { offset = min(offset, polar(1.0, degrees).dot(corner)) }

  Line.facing(degrees, offset)
}

pub fn part_within(corners: [Point], enclosure: [Line]) -> List<Point> {
  var part = corners.list()
  for wall in enclosure {
    if part.any(corner => wall.height_of(corner) <= 0.0) { part = part_in_front(part, wall) }
  }

  part
}

// Many parts that are each negligible can add up to something that isn't. So cutting a polygon up
// only drops those that are smaller than this.
const crumb_area = 1e-7

// What's left of a polygon when all that's within the walls is taken away.
pub fn parts_outside(corners: [Point], enclosure: [Line]) -> List<List<Point>> {
  if area(part_within(corners, enclosure)) < crumb_area { return [corners.list()] }
  var parts = List<List<Point>>(), rest = corners.list()
  for wall in enclosure {
    outside = part_in_front(rest, wall.reversed())
    if area(outside) < crumb_area { continue }
    parts.push(outside)
    rest = part_in_front(rest, wall)
  }

  parts
}

pub data Bounds { low: Point, high: Point }

pub fn bounds(points: [Point]) -> Bounds {
  var low = points.first() else Point {}
  var high = low
  for spot in points {
    low = point(min(low.x, spot.x), min(low.y, spot.y))
    high = point(max(high.x, spot.x), max(high.y, spot.y))
  }

  Bounds { low, high }
}

pub fn Bounds.center(self) -> Point { @low.toward(@high, 0.5) }
pub fn Bounds.size(self) -> Point { @high - @low }

pub fn Bounds.overlaps(self, other: Bounds) -> Bool {
  @low.x <= other.high.x
    and other.low.x <= @high.x
    and @low.y <= other.high.y
    and other.low.y <= @high.y
}

// A stretch of a line, measured along it.
pub data Span { from: F64, to: F64 }

pub fn Span.has(self, distance: F64) -> Bool { @from <= distance < @to }

// The stretches of a pose's x axis that are inside the polygon, from left to right.
pub fn spans_along(corners: [Point], axis: Pose) -> List<Span> {
  var previous = axis.to_own(corners.last() else return [])
  var crossings = List<F64>()
  for corner in corners {
    next = axis.to_own(corner)
    if (previous.y > 0.0) != (next.y > 0.0) {
      crossings.push(previous.toward(next, previous.y / (previous.y - next.y)).x)
    }

    previous = next
  }

  crossings.sort_with((a, b) => a < b)
  List.filled_by(crossings.size / 2, i => Span { from: crossings[2 * i], to: crossings[2 * i + 1] })
}
