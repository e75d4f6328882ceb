// Where the pin can be on a bundle, and where the arrows take it.
import ../geometry/plane { Point, Pose, point }
import ./bundle { Bundle }
import ./cut { Cut }

// A pin that's brought to an edge stays this far inside. That's well clear of rounding, but so
// close that a crease along the edge only grazes it.
const inset = 1e-5

// This asks a cut, so that it agrees with the one that's shown even at an edge.
pub fn is_on_crepe(folded: Bundle, spot: Point) -> Bool {
  Cut(folded, Pose(origin: spot)).depth_at(0.0) > 0
}

// A step that would leave the crepe goes aside as far as it must to stay on. It's none if the
// bundle doesn't reach that far.
pub fn stepped(folded: Bundle, from: Point, step: Point) -> Point? {
  // The pin never leaves the crepe, and a step that lands on it is taken exactly.
  claim if result is some(landed) { is_on_crepe(folded, landed) }
  claim if is_on_crepe(folded, from + step) {
    result is some(landed) and identical(landed, from + step)
  }

  target = from + step
  if is_on_crepe(folded, target) { return target }
  ahead = step / step.length()
  if not folded.corners().any(corner => (corner - target).dot(ahead) > inset / 10.0) { return none }

  // The step may end exactly on a crease, which rounding can put off the crepe. Then it's better
  // to stop just short than to go far aside.
  found = try nearest_beside(folded, target, ahead)
  short = nearest_beside(folded, target - ahead * inset, ahead) else return found
  if short.distance_to(target) < found.distance_to(target) - 0.05 { short } else { found }
}

// The nearest spot of crepe that's level with this one, for someone who's facing `ahead`.
fn nearest_beside(folded: Bundle, spot: Point, ahead: Point) -> Point? {
  claim if result is some(found) { is_on_crepe(folded, found) }

  across = Pose(origin: spot, degrees: ahead.y.atan2(ahead.x).to_degrees() + 90.0)
  Cut(folded, across).strands
    .map(strand => {
      margin = min(inset, (strand.span.to - strand.span.from) / 2.0)
      across.to_world(point(max(strand.span.from + margin, min(0.0, strand.span.to - margin)), 0.0))
    })
    .sorted_by(found => found.distance_to(spot))
    .first_where(found => is_on_crepe(folded, found))
}
