// Points, lines and rigid motions. Lengths are in millimeters, and y points down.

pub data Point { x: F64 = 0.0, y: F64 = 0.0 }
pub Point is vector

pub fn point(x: F64, y: F64) -> Point { Point { x, y } }

// The point at this distance from the origin, and this many degrees clockwise from the right.
pub fn polar(distance: F64, degrees: F64) -> Point {
  point(degrees.to_radians().cos(), degrees.to_radians().sin()) * distance
}

pub fn Point.dot(self, other: Point) -> F64 { @x * other.x + @y * other.y }
pub fn Point.length(self) -> F64 { @dot(self).sqrt() }
pub fn Point.distance_to(self, other: Point) -> F64 { (other - self).length() }
pub fn Point.quarter_turn(self) -> Point { point(-@y, @x) }
pub fn Point.toward(self, other: Point, share: F64) -> Point { self + (other - self) * share }

pub fn Point.distance_to_segment(self, start: Point, end: Point) -> F64 {
  edge = end - start
  share = if start == end { 0.0 } else { (self - start).dot(edge) / edge.dot(edge) }
  @distance_to(start.toward(end, share.clamp(0.0, 1.0)))
}

// A straight line that has a front and a back. `normal` has length 1, and points to the front.
pub type Line { pub readonly normal: Point, pub readonly offset: F64 }

// The line at `offset` from the origin, measured in the direction that it faces.
pub fn Line.facing(degrees: F64, offset: F64) -> Line {
  Line { normal: polar(1.0, degrees), offset }
}

// A line from its own parts, exactly. It's none if the normal isn't of length 1, give or take
// rounding, since a fold along that would stretch the crepe.
pub fn Line.of(normal: Point, offset: F64) -> Line? {
  if normal.length().is_near(1.0, 1e-9) { Line { normal, offset } } else { none }
}

// Two points that are closer than this don't give a direction that can be trusted.
const least_span = 1e-4

// The front is on the right of someone who walks from `start` to `end`.
pub fn Line.through(start: Point, end: Point) -> Line? {
  span = start.distance_to(end)
  if span < least_span { return none }
  normal = (end - start).quarter_turn() / span
  Line { normal, offset: normal.dot(start) }
}

// The line that mirrors `start` onto `end`, with `start` in front of it.
pub fn Line.between(start: Point, end: Point) -> Line? {
  middle = start.toward(end, 0.5)
  Line.through(middle, middle + (end - start).quarter_turn())
}

// How far in front of the line a point is. It's negative for one that's behind.
pub fn Line.height_of(self, spot: Point) -> F64 { @normal.dot(spot) - @offset }

pub fn Line.reversed(self) -> Line { Line { normal: @normal * -1.0, offset: -@offset } }

// The same line, turned clockwise about the origin.
pub fn Line.turned(self, degrees: F64) -> Line {
  Line { normal: Pose(degrees: degrees).to_world(@normal), offset: @offset }
}

// The same line, moved this far toward its front.
pub fn Line.slid(self, distance: F64) -> Line {
  Line { normal: @normal, offset: @offset + distance }
}

pub fn Line.moved(self, step: Point) -> Line { @slid(@normal.dot(step)) }

// The same line, turned clockwise about a point on it.
pub fn Line.swung(self, pivot: Point, degrees: F64) -> Line {
  normal = @turned(degrees).normal
  Line { normal, offset: normal.dot(pivot) }
}

pub fn Line.nearest_to(self, spot: Point) -> Point { spot - @normal * @height_of(spot) }
pub fn Line.mirror(self, spot: Point) -> Point { spot - @normal * (2.0 * @height_of(spot)) }

// Where a rigid thing lies: where its own origin is, and which way its own axes point.
pub type Pose { pub readonly origin: Point, pub readonly x_axis: Point, pub readonly y_axis: Point }

pub fn Pose.new(origin: Point = Point {}, degrees: F64 = 0.0) -> Pose {
  x_axis = polar(1.0, degrees)
  Pose { origin, x_axis, y_axis: x_axis.quarter_turn() }
}

// A pose whose x axis runs along the line, this far in front of it, with the front on its right.
pub fn Line.axis(self, height: F64) -> Pose {
  Pose {
    origin: @normal * (@offset + height),
    x_axis: @normal.quarter_turn() * -1.0,
    y_axis: @normal,
  }
}

// Takes a point from the thing's own coordinates to those of the world around it.
pub fn Pose.to_world(self, spot: Point) -> Point { @origin + @x_axis * spot.x + @y_axis * spot.y }

pub fn Pose.to_own(self, spot: Point) -> Point {
  point((spot - @origin).dot(@x_axis), (spot - @origin).dot(@y_axis))
}

// Where the world lies, as the thing sees it.
pub fn Pose.inverse(self) -> Pose {
  Pose {
    origin: @to_own(Point {}),
    x_axis: point(@x_axis.x, @y_axis.x),
    y_axis: point(@x_axis.y, @y_axis.y),
  }
}

pub fn Pose.moved(self, step: Point) -> Pose { Pose { ..self, origin: @origin + step } }

pub fn Pose.mirrored(self, line: Line) -> Pose {
  origin = line.mirror(@origin)
  Pose {
    origin,
    x_axis: line.mirror(@origin + @x_axis) - origin,
    y_axis: line.mirror(@origin + @y_axis) - origin,
  }
}

pub fn Pose.is_mirrored(self) -> Bool { @x_axis.quarter_turn().dot(@y_axis) < 0.0 }
