// Morsels are 5 mm apart, so a narrow stack or a sliver of spread can lie between them, and a
// piece of fruit has one only at its center. This goes by the outlines, and picks the spots at
// which a bite has to be probed too. All positions are in the cone's coordinates.
import ../geometry/plane { Point, Pose, point }
import ../geometry/polygon
import ./bundle { Bundle }
import ./cone { Fit }
import ./filling { Filling }
import ./layer { is_in_stack }
import ./mouth

// What's narrower than this many millimeters is taken for rounding.
const hairline = 0.01

// A spot, how many layers are stacked there, and the fillings that are on them there.
pub data Probe { spot: Point, depth: Int, fillings: List<Filling> }

// Whether a probe has just what's at its spot.
spec fn Probe.is_true_of(self, folded: Bundle, fit: Fit) -> Bool {
  on_table = fit.pose.to_world(@spot)
  @depth == folded.stack_depth_at(on_table)
    and identical(@fillings, folded.fillings_covering(on_table))
}

pub fn probes(folded: Bundle, fit: Fit) -> List<Probe> {
  // However the spots were picked, nothing is found at one that isn't there.
  claim every probe in result { probe.is_true_of(folded, fit) }

  mouths = mouth.path(fit.cone)
  outlines = folded.layers.map(layer => layer.outline.map(corner => fit.pose.to_own(corner)))
  var spots = deepest_spots(outlines, mouths)
  for topping in folded.crepe.toppings {
    for layer in folded.layers {
      patch = layer.share_of(topping.outline).map(corner => fit.pose.to_own(corner))
      spots.append(deepest_spots([patch], mouths))
    }
  }

  spots.map(spot => {
    on_table = fit.pose.to_world(spot)
    Probe {
      spot,
      depth: folded.stack_depth_at(on_table),
      fillings: folded.fillings_covering(on_table),
    }
  })
}

// For each mouth, a spot that it takes at which the most outlines overlap. An overlap begins at an
// edge, so this looks along a line just inside each of those. A mouth that no edge crosses is
// the same all over, and is left to its morsels.
fn deepest_spots(outlines: [List<Point>], mouths: [Point]) -> List<Point> {
  var deepest = Map<Int, Stretch>()
  for wall in outlines.flat_map(outline => polygon.walls(outline)) {
    for stretch in stretches(wall.axis(hairline), outlines, mouths) {
      taker = mouths.find_where(center => mouth.takes([center], stretch.spot)) else continue
      record = deepest.get(taker)?.depth else -1
      if stretch.depth <= record { continue }

      // The line may run along a seam, where it can be given the layers on both sides.
      depth = outlines.count(outline => is_in_stack(outline, stretch.spot))
      if depth > record { deepest[taker] = Stretch { ..stretch, depth } }
    }
  }

  deepest.values().map(stretch => stretch.spot)
}

// A spot on a part of a line that's inside `depth` outlines, and that crosses no outline and no
// mouth's edge.
data Stretch { spot: Point, depth: Int }

fn stretches(axis: Pose, outlines: [List<Point>], mouths: [Point]) -> List<Stretch> {
  // Each mark is a distance along the axis, and how much the depth changes there.
  var marks = mouth.crossings(mouths, axis).map(along => (along, 0))
  for outline in outlines {
    for span in polygon.spans_along(outline, axis) { marks.extend([(span.from, 1), (span.to, -1)]) }
  }

  marks.sort_with((a, b) => a.0 < b.0)
  var found = List<Stretch>(), depth = 0
  for i in 1..marks.size {
    (from, to) = (marks[i - 1].0, marks[i].0)
    depth += marks[i - 1].1
    if depth > 0 and to - from >= hairline {
      // Folds are often symmetrical, so the very middle could be on some other outline's edge.
      found.push(Stretch { spot: axis.to_world(point(from + (to - from) * 0.4142, 0.0)), depth })
    }
  }

  found
}
