// One flat part of a folded crepe, bounded by creases and by the rim.
//
// "Is there crepe at this spot?" has three answers. They only differ within `graze` of an edge,
// where each leans the way that its job needs.
//
// - For what's there to be tasted, use `Layer.covers`. It goes right up to the edge, so that no
//   filling is missed. `Bundle.fillings_covering` goes by it.
// - For thickness, use `is_in_stack`. It leaves the edge out, so that no bite is given a layer that
//   it lacks. `Bundle.stack_depth_at` goes by it.
// - For the pin, use `cut.shows_crepe_at`. It looks a hair to one side, as the picture of the cut
//   does, so that the two agree. `Cut.layers_shown_at` and `Cut.fillings_shown_at` look there too.
import ../geometry/plane { Line, Point, Pose }
import ../geometry/polygon
import ./crepe { Morsel }

// A crease that cuts off no more than this many millimeters may leave a layer whole. So that's how
// far an edge can be from where it should be.
const graze = 0.001

// Whether an outline adds to the stack at a spot. Its very edge doesn't, or two layers that only
// meet there could both be counted, though neither lies on the other.
pub fn is_in_stack(outline: [Point], spot: Point) -> Bool {
  polygon.surrounds(outline, spot, graze)
}

// The outline is convex, and is in the table's coordinates. The pose takes a point of the flat
// crepe to the table.
pub data Layer { outline: List<Point>, pose: Pose, morsels: List<Morsel> }

// Whether the side that has the fillings is on top.
pub fn Layer.is_face_up(self) -> Bool { not @pose.is_mirrored() }

// On the very edge, rounding decides.
pub fn Layer.covers(self, spot: Point) -> Bool { polygon.contains(@outline, spot) }

pub fn Layer.position_of(self, morsel: Morsel) -> Point { @pose.to_world(morsel.home) }

// The part of the flat crepe that this layer was.
pub fn Layer.flat_outline(self) -> List<Point> { @outline.map(corner => @pose.to_own(corner)) }

// Where this layer's share of a shape on the flat crepe lies on the table.
pub fn Layer.share_of(self, shape: [Point]) -> List<Point> {
  polygon.part_within(shape.map(corner => @pose.to_world(corner)), polygon.walls(@outline))
}

pub fn Layer.mirrored(self, line: Line) -> Layer {
  claim identical(result.morsels, @morsels)

  Layer {
    outline: @outline.map(corner => line.mirror(corner)),
    pose: @pose.mirrored(line),
    morsels: @morsels,
  }
}

pub data Halves { behind: Layer?, in_front: Layer? }

pub spec fn copies_in(layer: Layer?, morsel: Morsel) -> Int {
  if layer is some(found) { found.morsels.count_of(morsel) } else { 0 }
}

// A crease that only grazes the layer leaves it whole.
pub fn Layer.split(self, crease: Line) -> Halves {
  claim every morsel: Morsel {
    copies_in(result.behind, morsel) + copies_in(result.in_front, morsel)
      == @morsels.count_of(morsel)
  }

  // When the crease does divide it, each morsel goes with the side that it's on.
  claim if result.behind is some(resting) and result.in_front is some(lifted) {
    (every morsel in lifted.morsels { crease.height_of(lifted.position_of(morsel)) > 0.0 })
      and not any morsel in resting.morsels { crease.height_of(resting.position_of(morsel)) > 0.0 }
  }

  // It's only left whole if none of it is more than a thousandth of a millimeter over the line.
  claim if result.in_front is none {
    not any corner in @outline { crease.height_of(corner) > 0.001 }
  }

  claim if result.behind is none {
    not any corner in @outline { crease.reversed().height_of(corner) > 0.001 }
  }

  front = @part_over(crease) else return Halves { behind: self, in_front: none }
  back = @part_over(crease.reversed()) else return Halves { behind: none, in_front: self }

  var behind = List<Morsel>(), in_front = List<Morsel>()
  for morsel in @morsels {
    if crease.height_of(@position_of(morsel)) > 0.0 {
      in_front.push(morsel)
    } else {
      behind.push(morsel)
    }
  }

  Halves {
    behind: Layer { outline: back, pose: @pose, morsels: behind },
    in_front: Layer { outline: front, pose: @pose, morsels: in_front },
  }
}

// The part that's in front of a line, unless the line only grazes it. A hairline has almost no
// area, but can still reach a long way.
fn Layer.part_over(self, line: Line) -> List<Point>? {
  part = polygon.part_in_front(@outline, line)
  reaches_over = @outline.any(corner => line.height_of(corner) > graze)
  if reaches_over or not polygon.is_negligible(part) { part } else { none }
}
