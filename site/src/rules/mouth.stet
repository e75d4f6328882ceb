// Where a customer bites. All positions here are in the cone's coordinates.
import ../geometry/plane { Point, Pose }
import ./cone { Cone }

pub const radius = 43.0

// This is how far apart the bites are, at most, along a row and from one row to the next.
const pitch = 60.0

// The centers of the bites, in the order that they're taken. The customer works down the cone in
// rows, turning back at the end of each, so each bite is beside the one before.
pub fn path(cone: Cone) -> List<Point> {
  claim result.size > 0

  rows = (cone.length / pitch).round().to_int_clamped(1, 10)
  var centers = List<Point>()
  for row in 0..rows {
    distance = cone.length * (1.0 - (F64(row) + 0.42) / F64(rows))
    count = (distance * cone.spread.to_radians() / pitch).ceil().to_int_clamped(1, 10)
    direction = if row % 2 == 0 { 1.0 } else { -1.0 }
    for i in 0..count {
      centers.push(cone.spot(distance, direction * (F64(2 * i + 1) / F64(count) - 1.0)))
    }
  }

  centers
}

// A bite takes all that's left within the mouth.
pub fn takes(centers: [Point], spot: Point) -> Bool {
  centers.any(center => center.distance_to(spot) <= radius)
}

// How far along a pose's x axis it goes into or out of each mouth.
pub fn crossings(centers: [Point], axis: Pose) -> List<F64> {
  var found = List<F64>()
  for center in centers.map(each => axis.to_own(each)) {
    if center.y.abs() >= radius { continue }
    half = (radius * radius - center.y * center.y).sqrt()
    found.extend([center.x - half, center.x + half])
  }

  found
}
