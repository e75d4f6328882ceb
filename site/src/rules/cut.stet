// A straight cut through a bundle. The knife lies along the x axis of its pose, whose origin is the
// spot that was chosen.
import ../geometry/plane { Point, Pose, point }
import ../geometry/polygon { Span }
import ./bundle { Bundle }
import ./filling { Filling }
import ./layer { Layer }

pub data Coat { filling: Filling, span: Span }

// The cut edge of one layer. `homes` are where its two ends were on the flat crepe.
pub data Strand { span: Span, is_face_up: Bool, coats: List<Coat>, homes: (Point, Point) }

// The strands go from the table up.
pub data Cut { strands: List<Strand> }

// A knife can be exactly on a crease, where rounding would put each layer on a side of its own. So
// the cut is made this far away, in a direction that's no whole number of degrees.
const hair = Point { x: 3.7e-7, y: 6.1e-7 }

pub fn Cut.new(folded: Bundle, knife: Pose) -> Cut {
  Cut { strands: folded.layers.filter_map(layer => strand_of(layer, folded, knife.moved(hair))) }
}

fn strand_of(layer: Layer, folded: Bundle, knife: Pose) -> Strand? {
  span = try polygon.spans_along(layer.outline, knife).first()
  var coats = List<Coat>()
  for topping in folded.crepe.toppings {
    outline = topping.outline.map(corner => layer.pose.to_world(corner))
    for crossed in polygon.spans_along(outline, knife) {
      shared = Span { from: max(crossed.from, span.from), to: min(crossed.to, span.to) }
      if shared.from < shared.to { coats.push(Coat { filling: topping.filling, span: shared }) }
    }
  }

  homes = [span.from, span.to].map(along => layer.pose.to_own(knife.to_world(point(along, 0.0))))
  Strand { span, is_face_up: layer.is_face_up(), coats, homes: (homes[0], homes[1]) }
}

// Unlike `Bundle.stack_depth_at`, this counts a layer right up to its edge.
pub fn Cut.layers_shown_at(self, along: F64) -> Int {
  @strands.count(strand => strand.span.has(along))
}

pub fn Cut.fillings_shown_at(self, along: F64) -> List<Filling> {
  Filling.all.filter(filling => {
    @strands.any(
      strand => strand.coats.any(coat => coat.filling == filling and coat.span.has(along))
    )
  })
}

// Whether a cut through this spot would show any crepe there, even if it's at an edge.
pub fn shows_crepe_at(folded: Bundle, spot: Point) -> Bool {
  Cut(folded, Pose(origin: spot)).layers_shown_at(0.0) > 0
}

// A place where the crepe turns back, and so joins the ends of two strands.
pub data Bend { lower: Size, upper: Size, is_on_left: Bool }

pub fn Cut.bends(self) -> List<Bend> {
  var found = List<Bend>()
  for upper, above in @strands {
    for lower, below in @strands[..upper] {
      if is_same(above.homes.0, below.homes.0) {
        found.push(Bend { lower, upper, is_on_left: true })
      }

      if is_same(above.homes.1, below.homes.1) {
        found.push(Bend { lower, upper, is_on_left: false })
      }
    }
  }

  found
}

fn is_same(a: Point, b: Point) -> Bool { a.distance_to(b) < 1e-3 }
