// Where the pin can be on a bundle, and where the arrows take it.
import ../geometry/plane { Point, Pose, point }
import ./bundle { Bundle }
import ./cut { Cut, shows_crepe_at }

// A pin that's brought to an edge stays this far inside. That's well clear of rounding, but so
// close that a crease along the edge only grazes it.
const inset = 1e-5

// A bundle has to reach this far past the end of a step. That's more than the hair by which a cut
// is moved, so a cut there crosses it, but less than `inset`, so the pin can go back to an edge.
const least_reach = inset / 10.0

// Stopping short has to save this much of the way aside. Along a slanting edge it can save a
// trifle, which isn't worth a step that's not exact.
const least_saving = 0.05

// A step that would leave the crepe goes aside as far as it must to stay on. It's none if the
// bundle doesn't reach that far.
pub fn stepped(folded: Bundle, from: Point, step: Point) -> Point? {
  // The pin never leaves the crepe, and a step that lands on it is taken exactly.
  claim if result is some(landed) { shows_crepe_at(folded, landed) }
  claim if shows_crepe_at(folded, from + step) {
    result is some(landed) and identical(landed, from + step)
  }

  target = from + step
  if shows_crepe_at(folded, target) { return target }
  ahead = step / step.length()
  if not folded.corners().any(corner => (corner - target).dot(ahead) > least_reach) { return none }

  // The step may end exactly on a crease, which rounding can put off the crepe. Then it's better
  // to stop just short than to go far aside.
  found = try nearest_beside(folded, target, ahead)
  short = nearest_beside(folded, target - ahead * inset, ahead) else return found
  is_worth_it = short.distance_to(target) < found.distance_to(target) - least_saving
  if is_worth_it { short } else { found }
}

// The nearest spot of crepe that's level with this one, for someone who's facing `ahead`.
fn nearest_beside(folded: Bundle, spot: Point, ahead: Point) -> Point? {
  claim if result is some(found) { shows_crepe_at(folded, found) }

  across = Pose(origin: spot, degrees: ahead.y.atan2(ahead.x).to_degrees() + 90.0)
  Cut(folded, across).strands
    .map(strand => {
      margin = min(inset, (strand.span.to - strand.span.from) / 2.0)
      across.to_world(point(max(strand.span.from + margin, min(0.0, strand.span.to - margin)), 0.0))
    })
    .sorted_by(found => found.distance_to(spot))
    .first_where(found => shows_crepe_at(folded, found))
}
