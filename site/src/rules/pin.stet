// Where the pin can be on a bundle, and where the arrows take it.
import ../geometry/plane { Point, Pose }
import ./bundle { Bundle }
import ./cut { Cut }

// This asks a cut, so that it agrees with the one that's shown even at an edge.
pub fn is_on_crepe(folded: Bundle, spot: Point) -> Bool {
  Cut(folded, Pose(origin: spot)).depth_at(0.0) > 0
}

// It's none if the pin stays where it is.
pub fn stepped(folded: Bundle, from: Point, step: Point) -> Point? {
  // The pin never leaves the crepe, and a step that lands on it is taken exactly.
  claim if result is some(landed) { is_on_crepe(folded, landed) }
  claim if is_on_crepe(folded, from + step) {
    result is some(landed) and identical(landed, from + step)
  }

  if is_on_crepe(folded, from + step) { from + step } else { none }
}
