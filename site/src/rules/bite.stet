// Divides a bundle into bites. A bite goes through the whole stack.
import ../geometry/plane { Point }
import ./bundle { Bundle }
import ./cone { Fit }
import ./crepe { Morsel }
import ./filling { Filling }
import ./mouth
import ./probe { Probe }

// A mouthful with fewer morsels of batter than this is only a nibble. It wouldn't be fair to expect
// every filling in one, so it counts as part of the next bite, or else of the last.
const least_batter = 150

// A morsel, where it is in the cone, and how many layers are stacked there.
pub data Placed { morsel: Morsel, spot: Point, depth: Int }

// `mouths` are the centers of the circles that it takes, which are several if it includes nibbles.
// `probes` tell what lies between its morsels.
pub data Bite { mouths: List<Point>, contents: List<Placed>, probes: List<Probe> }

pub fn Bite.has(self, filling: Filling) -> Bool {
  @contents.any(placed => placed.morsel.filling() == filling)
    or @probes.any(found => found.fillings.has(filling))
}

// This counts morsels, so it can be 0 for a sliver of spread, or for fruit whose centers are all
// in other bites.
pub fn Bite.amount_of(self, filling: Filling) -> Int {
  @contents.count(placed => placed.morsel.filling() == filling)
}

pub fn Bite.middle(self) -> Point {
  var total = Point {}
  for placed in @contents { total = total + placed.spot }

  total / F64(max(@contents.size, 1))
}

// Whether the stack has more layers than this at one of its morsels or its probes.
pub spec fn Bite.is_deeper_than(self, limit: Int) -> Bool {
  (any placed in @contents { placed.depth > limit }) or any found in @probes { found.depth > limit }
}

// The number of layers where it's thickest.
pub fn Bite.thickness(self) -> Int {
  claim not @is_deeper_than(result)
  claim result == 0 or (result > 0 and @is_deeper_than(result - 1))

  var most = 0
  for placed in @contents { most = max(most, placed.depth) }
  for found in @probes { most = max(most, found.depth) }

  most
}

pub spec fn copies_in(contents: [Placed], morsel: Morsel) -> Int {
  contents.count(placed => identical(placed.morsel, morsel))
}

pub fn bites(folded: Bundle, fit: Fit) -> List<Bite> {
  // Each morsel that was cooked, and so each piece of fruit, is eaten exactly once.
  claim every morsel: Morsel {
    result.sum(bite => copies_in(bite.contents, morsel)) == folded.cooked.count_of(morsel)
  }

  claim every bite in result {
    every placed in bite.contents { is_from(folded, fit, placed) }
  }

  // A bite leaves nothing that's within its mouth for later, whichever layer that's on.
  claim every later in 0..result.size {
    every earlier in 0..later { is_clear_of(result[later].contents, result[earlier].mouths) }
  }

  // It takes nothing from outside its mouth, though the last one has whatever is left.
  claim every i in 0..result.size - 1 {
    every placed in result[i].contents { mouth.takes(result[i].mouths, placed.spot) }
  }

  // No bite is a mere nibble, and between them they use each mouth once, in order.
  claim result.size == 1 or every bite in result { batter_in(bite.contents) >= 150 }
  claim every bite in result { bite.mouths.size > 0 }
  claim identical(result.flat_map(bite => bite.mouths), mouth.path(fit.cone))

  // Each probe is in the first bite whose mouth reaches it, and in no other.
  claim are_probed(result, probe.probes(folded, fit))

  (path, probes) = (mouth.path(fit.cone), probe.probes(folded, fit))
  var taken = List<Bite>(), left = place(folded, fit), first = 0

  // The last mouth always belongs to the last bite.
  for last in 0..path.size - 1 {
    invariant every morsel: Morsel {
      taken.sum(bite => copies_in(bite.contents, morsel)) + copies_in(left, morsel)
        == folded.cooked.count_of(morsel)
    }

    invariant identical(taken.flat_map(bite => bite.mouths), path[..first])
    invariant taken.is_empty() or batter_in(left) >= 150
    invariant are_probed(taken, probes)
    invariant every bite in taken { is_clear_of(left, bite.mouths) }
    invariant every later in 0..taken.size {
      every earlier in 0..later { is_clear_of(taken[later].contents, taken[earlier].mouths) }
    }

    invariant every placed in left { is_from(folded, fit, placed) }
    invariant every bite in taken {
      every placed in bite.contents { is_from(folded, fit, placed) }
    }

    mouths = path[first..last + 1].list()
    inside = left.filter(placed => mouth.takes(mouths, placed.spot))
    if is_nibble(inside) { continue }
    outside = left.filter(placed => not mouth.takes(mouths, placed.spot))
    if is_nibble(outside) { break }
    taken.push(Bite { mouths, contents: inside, probes: probes_for(mouths, path[..first], probes) })
    left = outside
    first = last + 1
  }

  mouths = path[first..].list()
  taken.push(Bite { mouths, contents: left, probes: probes_for(mouths, path[..first], probes) })
  taken
}

fn probes_for(mouths: [Point], earlier: [Point], probes: [Probe]) -> List<Probe> {
  claim every found: Probe {
    result.count_of(found)
      == if mouth.takes(mouths, found.spot) and not mouth.takes(earlier, found.spot) {
        probes.count_of(found)
      } else {
        0
      }
  }

  probes.filter(found => mouth.takes(mouths, found.spot) and not mouth.takes(earlier, found.spot))
}

spec fn are_probed(taken: [Bite], probes: [Probe]) -> Bool {
  every i, bite in taken {
    identical(
      bite.probes,
      probes_for(bite.mouths, taken[..i].flat_map(each => each.mouths), probes),
    )
  }
}

spec fn is_clear_of(contents: [Placed], mouths: [Point]) -> Bool {
  every placed in contents { not mouth.takes(mouths, placed.spot) }
}

spec fn batter_in(contents: [Placed]) -> Int {
  contents.count(placed => placed.morsel.stuff == :batter)
}

fn is_nibble(contents: [Placed]) -> Bool {
  contents.count(placed => placed.morsel.stuff == :batter) < least_batter
}

// Whether a morsel has the spot and the depth that its layer gives it.
spec fn is_from(folded: Bundle, fit: Fit, placed: Placed) -> Bool {
  any layer in folded.layers {
    layer.morsels.count_of(placed.morsel) > 0
      and placed.depth == folded.stack_depth_at(layer.position_of(placed.morsel))
      and identical(placed.spot, fit.pose.to_own(layer.position_of(placed.morsel)))
  }
}

// Lists the morsels of all the layers.
fn place(folded: Bundle, fit: Fit) -> List<Placed> {
  claim every placed in result { is_from(folded, fit, placed) }
  claim every morsel: Morsel { copies_in(result, morsel) == folded.cooked.count_of(morsel) }

  var all = List<Placed>()
  for level, layer in folded.layers {
    invariant every any_morsel: Morsel {
      copies_in(all, any_morsel) == bundle.copies_in(folded.layers[..level], any_morsel)
    }

    for morsel in layer.morsels {
      position = layer.position_of(morsel)
      all.push(Placed {
        morsel,
        spot: fit.pose.to_own(position),
        depth: folded.stack_depth_at(position),
      })
    }
  }

  all
}
