// The chosen fold's crease, as something to take hold of. All points are in the table's
// coordinates.
import ../geometry/plane { Line, Point, point }
import ../geometry/polygon
import ../rules/bundle { Bundle }

// A shorter crease has its handles this far apart, so that a finger can tell them from each other.
const least_gap = 60.0

// A press within this many pixels takes hold, and it's still only a tap until it has moved `slop`.
const reach = 22.0
const slop = 3.0

// A crease that's moved less than this has only been moved by rounding.
const least_change = 0.01

// The front of the crease is on the right of someone who walks from `start` to `end`.
pub data Handles { start: Point, end: Point }

// They're where the crease first meets the bundle, and where it last leaves it.
pub fn Handles.new(crease: Line, folded: Bundle) -> Handles {
  axis = crease.axis(0.0)
  spans = folded.layers.flat_map(layer => polygon.spans_along(layer.outline, axis))
  extent = polygon.bounds(spans.flat_map(span => [point(span.from, 0.0), point(span.to, 0.0)]))
  half = point(max(extent.size().x, least_gap) / 2.0, 0.0)
  Handles {
    start: axis.to_world(extent.center() - half),
    end: axis.to_world(extent.center() + half),
  }
}

pub fn Handles.middle(self) -> Point { @start.toward(@end, 0.5) }

pub type Part = line | start | end

// The part of a crease that has been pressed, and where the crease was then. The pointer has to go
// `least_length` before it moves anything.
pub data Hold { part: Part, crease: Line, handles: Handles, least_length: F64 }

// `pixel` is the size of one. It's none if the press is too far from the crease.
pub fn Hold.new(spot: Point, crease: Line, folded: Bundle, pixel: F64) -> Hold? {
  handles = Handles(crease, folded)

  // However small the table is, the middle third is left for sliding.
  handle_reach = min(reach * pixel, handles.start.distance_to(handles.end) / 3.0)
  part = if spot.distance_to(handles.start) <= handle_reach {
    Part.start
  } else if spot.distance_to(handles.end) <= handle_reach {
    Part.end
  } else if crease.height_of(spot).abs() <= reach * pixel {
    Part.line
  } else {
    return none
  }

  Hold { part, crease, handles, least_length: slop * pixel }
}

// Where the handles are once the pointer has moved by `step`.
pub fn Hold.handles_after(self, step: Point) -> Handles {
  across = @crease.normal * @crease.normal.dot(step)
  match @part {
    :line => Handles { start: @handles.start + across, end: @handles.end + across }
    :start => Handles { ..@handles, start: @handles.start + step }
    :end => Handles { ..@handles, end: @handles.end + step }
  }
}

// It's none if the crease is still where it was.
pub fn Hold.crease_after(self, step: Point, folded: Bundle) -> Line? {
  if @crease.normal.dot(step).abs() < least_change { return none }
  if @part == :line { return @crease.moved(step) }
  moved = @handles_after(step)
  swung = try Line.through(moved.start, moved.end)

  // A handle that goes right round the other one would bring the crease back facing the wrong way.
  pivot = if @part == :start { moved.end } else { moved.start }
  is_behind_pivot = (Handles(swung, folded).middle() - pivot).dot(moved.middle() - pivot) < 0.0
  if is_behind_pivot and swung.normal.dot(@crease.normal) < 0.0 { swung.reversed() } else { swung }
}
