// Divides a bundle into bites. A bite goes through the whole stack.
import ../geometry/plane { Point }
import ./bundle { Bundle }
import ./cone { Fit }
import ./crepe { Morsel }
import ./filling { Filling }
import ./mouth

// A mouthful with fewer morsels of batter than this is only a nibble. It wouldn't be fair to expect
// every filling in one, so it counts as part of the next bite, or else of the last.
const least_batter = 150

// A morsel, where it is in the cone, and how many layers are stacked there.
pub data Placed { morsel: Morsel, spot: Point, depth: Int }

// `mouths` are the centers of the circles that it takes, which are several if it includes nibbles.
pub data Bite { mouths: List<Point>, contents: List<Placed> }

pub fn Bite.amount_of(self, filling: Filling) -> Int {
  @contents.count(placed => placed.morsel.filling() == filling)
}

pub fn Bite.middle(self) -> Point {
  var total = Point {}
  for placed in @contents { total = total + placed.spot }

  total / F64(max(@contents.size, 1))
}

// The number of layers where it's thickest.
pub fn Bite.thickness(self) -> Int {
  claim every placed in @contents { placed.depth <= result }
  claim result == 0 or any placed in @contents { placed.depth == result }

  var most = 0
  for placed in @contents { most = max(most, placed.depth) }

  most
}

pub spec fn copies_in(contents: [Placed], morsel: Morsel) -> Int {
  contents.count(placed => identical(placed.morsel, morsel))
}

pub fn bites(folded: Bundle, fit: Fit) -> List<Bite> {
  // Each morsel that was cooked, and so each piece of fruit, is eaten exactly once.
  claim every morsel: Morsel {
    result.sum(bite => copies_in(bite.contents, morsel)) == folded.cooked.count_of(morsel)
  }

  claim every bite in result {
    every placed in bite.contents { is_from(folded, fit, placed) }
  }

  // A bite leaves nothing that's within its mouth for later, whichever layer that's on.
  claim every later in 0..result.size {
    every earlier in 0..later { is_clear_of(result[later].contents, result[earlier].mouths) }
  }

  // It takes nothing from outside its mouth, though the last one has whatever is left.
  claim every i in 0..result.size - 1 {
    every placed in result[i].contents { mouth.takes(result[i].mouths, placed.spot) }
  }

  // No bite is a mere nibble, and between them they use each mouth once, in order.
  claim result.size == 1 or every bite in result { batter_in(bite.contents) >= 150 }
  claim identical(result.flat_map(bite => bite.mouths), mouth.path(fit.cone))

  path = mouth.path(fit.cone)
  var taken = List<Bite>(), left = place(folded, fit), first = 0
  for last in 0..path.size {
    invariant every morsel: Morsel {
      taken.sum(bite => copies_in(bite.contents, morsel)) + copies_in(left, morsel)
        == folded.cooked.count_of(morsel)
    }

    invariant identical(taken.flat_map(bite => bite.mouths), path[..first])
    invariant taken.is_empty() or batter_in(left) >= 150

    mouths = path[first..last + 1].list()
    inside = left.filter(placed => mouth.takes(mouths, placed.spot))
    if is_nibble(inside) { continue }
    outside = left.filter(placed => not mouth.takes(mouths, placed.spot))
    if is_nibble(outside) { break }
    taken.push(Bite { mouths, contents: inside })
    left = outside
    first = last + 1
  }

  taken.push(Bite { mouths: path[first..].list(), contents: left })
  taken
}

spec fn is_clear_of(contents: [Placed], mouths: [Point]) -> Bool {
  every placed in contents { not mouth.takes(mouths, placed.spot) }
}

spec fn batter_in(contents: [Placed]) -> Int {
  contents.count(placed => placed.morsel.stuff == :batter)
}

fn is_nibble(contents: [Placed]) -> Bool {
  contents.count(placed => placed.morsel.stuff == :batter) < least_batter
}

// Whether a morsel has the spot and the depth that its layer gives it.
spec fn is_from(folded: Bundle, fit: Fit, placed: Placed) -> Bool {
  any layer in folded.layers {
    layer.morsels.count_of(placed.morsel) > 0
      and placed.depth == folded.depth_at(layer.position_of(placed.morsel))
      and identical(placed.spot, fit.pose.to_own(layer.position_of(placed.morsel)))
  }
}

// Lists the morsels of all the layers.
fn place(folded: Bundle, fit: Fit) -> List<Placed> {
  claim every placed in result { is_from(folded, fit, placed) }
  claim every morsel: Morsel { copies_in(result, morsel) == folded.cooked.count_of(morsel) }

  var all = List<Placed>()
  for level, layer in folded.layers {
    invariant every any_morsel: Morsel {
      copies_in(all, any_morsel) == bundle.copies_in(folded.layers[..level], any_morsel)
    }

    for morsel in layer.morsels {
      position = layer.position_of(morsel)
      all.push(Placed { morsel, spot: fit.pose.to_own(position), depth: folded.depth_at(position) })
    }
  }

  all
}
