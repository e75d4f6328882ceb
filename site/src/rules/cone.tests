import ../geometry/plane { Line }
import ./bundle { Bundle }
import ./crepe { Crepe }
import ./samples { Step, fold_sample }

test "a flat crepe rests on both sides of the cone, far from the tip" {
  // The center stops at radius / sin(31°) from the tip, and the far edge is a radius beyond it.
  fit = Cone.classic.fit(crepe.rim)
  expect fit.reach.is_near(441.2, 0.5) and not fit.is_inside()
  expect fit.overhang().is_near(263.2, 0.5)
}

test "an eighth of a crepe goes right into the tip, and a quarter doesn't" {
  quarter = Bundle(Crepe {}).folded(Line.facing(0.0, 0.0)).folded(Line.facing(90.0, 0.0))
  expect not Cone.classic.fit(quarter.corners()).is_inside()

  fit = Cone.classic.fit(quarter.folded(Line.facing(135.0, 0.0)).corners())
  expect fit.is_inside() and fit.overhang() == 0.0
  expect fit.reach.is_near(150.0, 1e-6) and fit.pose.origin.length() < 1e-6

  // The eighth points toward 247.5°, and stands in the middle of the cone.
  expect fit.pose.to_own(polar(150.0, 247.5)).x.abs() < 1.5
}

test "no corner goes through the paper, and the reach is that of the farthest" (
  steps: List<Step>,
  cone: Cone,
) {
  corners = fold_sample(steps).bundle.corners()
  fit = cone.fit(corners)
  upright = corners.map(corner => fit.pose.to_own(corner))
  for corner in upright {
    expect corner.length() < 1e-6
      or corner.x.atan2(-corner.y).to_degrees().abs() <= cone.spread / 2.0 + 1e-3
    expect corner.length() <= fit.reach + 1e-6
  }

  expect upright.any(corner => corner.length().is_near(fit.reach, 1e-6))
}
