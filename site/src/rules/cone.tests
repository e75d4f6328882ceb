import ../geometry/plane { Line }
import ./bundle { Bundle }
import ./crepe { Crepe }
import ./samples { Step, fold_sample }

test "a flat crepe rests on both sides of the cone, far from the tip" {
  // The center stops at radius / sin(31°) from the tip, and the far edge is a radius beyond it.
  fit = Cone.classic.fit(crepe.rim)
  expect fit.reach.is_near(441.2, 0.5) and not fit.is_inside()
  expect fit.overhang().is_near(263.2, 0.5)
}

test "an eighth of a crepe goes right into the tip, and a quarter doesn't" {
  quarter = Bundle(Crepe {}).folded(Line.facing(0.0, 0.0)).folded(Line.facing(90.0, 0.0))
  expect not Cone.classic.fit(quarter.corners()).is_inside()

  fit = Cone.classic.fit(quarter.folded(Line.facing(135.0, 0.0)).corners())
  expect fit.is_inside() and fit.overhang() == 0.0
  expect fit.reach.is_near(150.0, 1e-6) and fit.pose.origin.length() < 1e-6

  // The eighth points toward 247.5°, and stands in the middle of the cone.
  expect fit.pose.to_own(polar(150.0, 247.5)).x.abs() < 1.5
}

test "no corner goes through the paper, and the reach is that of the farthest" (
  steps: List<Step>,
  cone: Cone,
) {
  corners = fold_sample(steps).bundle.corners()
  fit = cone.fit(corners)
  upright = corners.map(corner => fit.pose.to_own(corner))
  for corner in upright {
    expect corner.length() < 1e-6
      or corner.x.atan2(-corner.y).to_degrees().abs() <= cone.spread / 2.0 + 1e-3
    expect corner.length() <= fit.reach + 1e-6
  }

  expect upright.any(corner => corner.length().is_near(fit.reach, 1e-6))
}

// The least reach, by a slow model that shares nothing with the real search. At every twentieth of
// a degree, it pushes two rulers up against the bundle, and takes the point where they cross.
fn least_reach(cone: Cone, corners: [Point]) -> F64 {
  var least = F64.infinity()
  for step in 0..7200 {
    degrees = F64(step) / 20.0
    (a, b) = (polar(1.0, degrees), polar(1.0, degrees + 180.0 - cone.spread))
    (to_a, to_b) = (most(corners, corner => corner.dot(a)), most(corners, corner => corner.dot(b)))
    tip = point(to_a * b.y - to_b * a.y, to_b * a.x - to_a * b.x) / (a.x * b.y - a.y * b.x)
    least = min(least, most(corners, corner => corner.distance_to(tip)))
  }

  least
}

fn most(corners: [Point], measure: fn(Point) -> F64) -> F64 {
  var found = -F64.infinity()
  for corner in corners { found = max(found, measure(corner)) }

  found
}

test "a bundle sinks to within 3 mm of the deepest, and fits whenever some way does" (
  steps: List<Step>,
  cone: Cone,
) {
  set_time_limit(120s)
  corners = fold_sample(steps).bundle.corners()
  least = least_reach(cone, corners)
  expect cone.fit(corners).reach <= least + 3.0

  // Few bundles only just fit, so this one is scaled until it has this much room to spare.
  for room in [0.1, 0.5, 1.5, 2.9, 3.5, 20.0] {
    fit = cone.fit(corners.map(corner => corner * ((cone.length - room) / least)))
    expect fit.is_inside() and fit.reach <= cone.length - room + 3.0
  }
}

test "a wedge as wide as the cone fits by a hair, though it lies between two whole degrees" (
  cone: Cone,
) {
  for (room, does_fit) in [(0.01, true), (-0.01, false)] {
    ends = [40.37, 40.37 + cone.spread].map(degrees => polar(cone.length - room, degrees))
    expect cone.fit([Point {}, ends[0], ends[1]]).is_inside() == does_fit
  }
}
