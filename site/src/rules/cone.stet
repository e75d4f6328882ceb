// A paper cone, pressed flat, is a wedge with a round top. In its own coordinates the tip is at the
// origin, and it opens upward.
import ../geometry/plane { Point, Pose, point, polar }
import ../geometry/polygon

// `spread` is the angle at the tip, in degrees. `length` is from the tip to the top.
pub table Cone | label: Str     | spread: F64 | length: F64 {
  classic      | "classic cone" | 62.0        | 178.0
  slim         | "slim cone"    | 46.0        | 200.0
  wide         | "wide cone"    | 78.0        | 164.0
}

// The point at this distance from the tip. `across` goes from -1 on the left to 1 on the right.
pub fn Cone.spot(self, distance: F64, across: F64) -> Point {
  polar(distance, 270.0 + across * @spread / 2.0)
}

pub fn Cone.outline(self) -> List<Point> {
  [Point {}] + List.filled_by(25, i => @spot(@length, F64(i) / 12.0 - 1.0))
}

// How a bundle sits in a cone. `pose` lays the cone on the table round the bundle, and `reach` is
// the distance from the tip to the farthest corner.
pub data Fit { cone: Cone, pose: Pose, reach: F64 }

pub fn Fit.is_inside(self) -> Bool { @reach <= @cone.length }
pub fn Fit.overhang(self) -> F64 { max(@reach - @cone.length, 0.0) }

// Whether every corner is within the cone's length of its tip.
pub spec fn Fit.holds(self, corners: [Point]) -> Bool {
  every corner in corners { corner.distance_to(@pose.origin) <= @cone.length }
}

// A bundle may sit this much higher than it has to, if that lets it stand straighter. With the
// tenth of a millimeter by which the search can miss the deepest way, that makes 3 mm.
const slack = 2.9

// This margin keeps rounding from choosing between two ways that are equally good.
const rounding = 1e-6

// Of the ways in which the bundle sinks deepest, this keeps the one that leans least.
pub fn Cone.fit(self, corners: [Point]) -> Fit {
  claim is_measured(result, self, corners)

  // A bundle is never called too long if it went in at any of the angles that were tried. Nor does
  // it sit more than 3 mm higher than it did there.
  claim every way in @ways_in(corners) {
    if way.is_inside() { result.is_inside() and result.reach <= way.reach + 3.0 }
  }

  ways = @ways_in(corners)
  deepest = deepest_of(ways)
  limit = if deepest.is_inside() {
    min(deepest.reach + slack, @length)
  } else {
    deepest.reach + rounding
  }

  var best = deepest, least_lean = F64.infinity()
  for way in ways {
    invariant is_measured(best, self, corners)
    invariant best.reach <= limit or identical(best, deepest)

    if way.reach <= limit and lean(way, corners) < least_lean - rounding {
      (best, least_lean) = (way, lean(way, corners))
    }
  }

  best
}

// Whether a way is for this cone, and is only said to fit if all the corners do.
spec fn is_measured(way: Fit, cone: Cone, corners: [Point]) -> Bool {
  way.cone == cone and if way.is_inside() { way.reach >= 0.0 and way.holds(corners) }
}

fn deepest_of(ways: [Fit]) -> Fit {
  require ways.size > 0
  claim any way in ways { identical(way, result) }
  claim every way in ways { way.reach.is_nan() or result.reach <= way.reach }

  var best = ways[0]
  for way in ways {
    if way.reach < best.reach or best.reach.is_nan() { best = way }
  }

  best
}

// Tries the bundle at every whole degree. Half a degree can be worth a millimeter, so this also
// looks closer round each way that sinks deeper than its neighbors.
fn Cone.ways_in(self, corners: [Point]) -> List<Fit> {
  claim result.size >= 360
  claim every degrees in 0..360 { identical(result[degrees], @drop_in(corners, F64(degrees))) }
  claim every way in result { is_measured(way, self, corners) }

  var ways = List.filled_by(360, degrees => @drop_in(corners, F64(degrees)))
  for degrees in 0..360 {
    (before, after) = (ways[(degrees + 359) % 360].reach, ways[(degrees + 1) % 360].reach)
    if ways[degrees].reach < before and ways[degrees].reach <= after {
      ways.push(@wiggle_in(corners, F64(degrees)))
    }
  }

  ways
}

// Rocks the bundle from side to side, by half as much each time, and keeps each turn that helps.
fn Cone.wiggle_in(self, corners: [Point], start: F64) -> Fit {
  claim is_measured(result, self, corners)

  var degrees = start, best = @drop_in(corners, start), step = 0.5
  for _ in 0..12 {
    for tried in [degrees - step, degrees + step] {
      way = @drop_in(corners, tried)
      if way.reach < best.reach { (best, degrees) = (way, tried) }
    }

    step /= 2.0
  }

  best
}

fn lean(way: Fit, corners: [Point]) -> F64 {
  polygon.bounds(corners.map(corner => way.pose.to_own(corner))).center().x.abs()
}

// Slides the cone up round the corners, until both of its sides touch them.
fn Cone.drop_in(self, corners: [Point], degrees: F64) -> Fit {
  claim is_measured(result, self, corners)

  turned = Pose(degrees: degrees)
  slope = (@spread / 2.0).to_radians().tan()
  var right = -F64.infinity(), left = -F64.infinity()
  for corner in corners {
    upright = turned.to_own(corner)
    right = max(right, upright.y * slope + upright.x)
    left = max(left, upright.y * slope - upright.x)
  }

  tip = turned.to_world(point((right - left) / 2.0, (right + left) / (2.0 * slope)))
  var reach = 0.0
  for at, corner in corners {
    invariant reach.is_nan() or reach >= 0.0
    invariant reach.is_nan() or every done in corners[..at] { done.distance_to(tip) <= reach }

    reach = max(reach, corner.distance_to(tip))
  }

  Fit { cone: self, pose: Pose(origin: tip, degrees: degrees), reach }
}
