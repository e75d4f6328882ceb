// The chosen fold's crease, as something to take hold of. All points are in the table's
// coordinates.
import ../geometry/plane { Line, Point, point }
import ../geometry/polygon
import ../rules/bundle { Bundle }

// A shorter crease has its handles this far apart, so that a finger can tell them from each other.
const least_gap = 60.0

// The front of the crease is on the right of someone who walks from `start` to `end`.
pub data Handles { start: Point, end: Point }

// They're where the crease first meets the bundle, and where it last leaves it.
pub fn Handles.new(crease: Line, folded: Bundle) -> Handles {
  axis = crease.axis(0.0)
  spans = folded.layers.flat_map(layer => polygon.spans_along(layer.outline, axis))
  extent = polygon.bounds(spans.flat_map(span => [point(span.from, 0.0), point(span.to, 0.0)]))
  half = point(max(extent.size().x, least_gap) / 2.0, 0.0)
  Handles {
    start: axis.to_world(extent.center() - half),
    end: axis.to_world(extent.center() + half),
  }
}

pub fn Handles.middle(self) -> Point { @start.toward(@end, 0.5) }
