import random
import ../geometry/plane { Line, point }
import ../geometry/polygon
import ./cone { Cone }
import ./menu
import ./review { Review }
import ./samples { Sample, Step, eighth_of, fold_crepe, fold_sample, landing, pierce, sample_crepe }

fn bites_of(folded: Bundle) -> List<Bite> { bites(folded, Cone.classic.fit(folded.corners())) }

test "an eighth of a crepe is eight layers thick in every bite, and its tip has no cream" {
  eaten = bites_of(eighth_of(sample_crepe()))
  expect eaten.all(bite => bite.thickness() == 8)
  expect eaten.sum(bite => bite.amount_of(:banana)) == 3
  tip = eaten.last() else panic("there are no bites")
  expect tip.amount_of(:chocolate) > 0 and tip.amount_of(:cream) == 0
}

test "the empty top of the cone is no bite of its own" {
  // Three folds each way leave a square of 37.5 mm.
  var small = Bundle(sample_crepe())
  for offset in [0.0, -75.0, -112.5] {
    small = small.folded(Line.facing(0.0, offset)).folded(Line.facing(90.0, offset))
  }

  expect bites_of(small).map(bite => bite.mouths.size) == [4, 1, 1]
}

// How many layers have an edge within a thousandth of a millimeter, on their side of this spot.
// Unfolding finds those, but they aren't part of the stack there.
fn edges_at(folded: Bundle, spot: Point) -> Int {
  folded.layers.count(layer => {
    layer.covers(spot) and polygon.walls(layer.outline).any(wall => wall.height_of(spot) <= 0.001)
  })
}

test "no bite is a nibble, and each morsel knows how thick the stack is" (steps: List<Step>) {
  sample = fold_sample(steps)
  fit = Cone.classic.fit(sample.bundle.corners())
  for bite in bites(sample.bundle, fit) {
    batter = bite.contents.filter(placed => placed.morsel.stuff == :batter)
    expect batter.size >= 150
    for i in 0..batter.size by 25 {
      spot = fit.pose.to_world(batter[i].spot)
      holes = pierce(sample.flips, spot)
      expect batter[i].depth == holes.size - edges_at(sample.bundle, spot)
      expect holes.any(hole => hole.home.distance_to(batter[i].morsel.home) < 1e-6)
    }
  }
}

// The bites as README.md describes them. This follows each morsel through the folds by itself, and
// gives it to the first mouth that reaches it. Each bite is a list of positions in `cooked`.
fn modeled_bites(cooked: [Morsel], spots: [Point], cone: Cone) -> List<List<Int>> {
  centers = mouth.path(cone)
  var mouthfuls = List.filled(centers.size, List<Int>())
  for i, spot in spots {
    mouthfuls[
      centers.find_where(center => center.distance_to(spot) <= 86.0 / 2.0) else centers.size - 1
    ].push(i)
  }

  var eaten = List<List<Int>>(), carried = List<Int>()
  for mouthful in mouthfuls {
    carried.extend(mouthful)
    if carried.count(i => cooked[i].stuff == :batter) >= 3000 / 20 {
      eaten.push(replace(edit carried, []))
    }
  }

  eaten[eaten.size - 1].extend(carried)
  eaten
}

test "each bite has what a plain model gives it, from every layer" (steps: List<Step>, cone: Cone) {
  // Two folds come first, so that most of these bundles reach well into the cone.
  sample = fold_sample([Step.fold_askew(0, 9), :fold_askew(2, -7)] + steps)
  fit = cone.fit(sample.bundle.corners())
  cooked = sample_crepe().morsels()
  spots = cooked.map(morsel => fit.pose.to_own(landing(sample.flips, morsel.home).0))
  (found, expected) = (bites(sample.bundle, fit), modeled_bites(cooked, spots, cone))
  expect found.map(bite => bite.contents.size) == expected.map(bite => bite.size)
  for filling in Filling.all {
    expect found.map(bite => bite.amount_of(filling))
      == expected.map(bite => bite.count(i => cooked[i].filling() == filling))
  }
}

test "what sticks out of the cone goes with the last mouth, and isn't a bite of its own" {
  steps = [Step.fold_askew(0, 9), :fold_askew(2, -7), :turn_over, :fold_askew(254, -46)]
  folded = fold_sample(steps).bundle
  expect not Cone.classic.fit(folded.corners()).is_inside()
  expect bites_of(folded).map(bite => bite.mouths.size) == [1, 1, 2, 1, 1]
}

// The position of the bite that takes this spot on the table.
fn bite_at(eaten: [Bite], fit: Fit, spot: Point) -> Int? {
  eaten.find_where(bite => {
    bite.mouths.any(center => center.distance_to(fit.pose.to_own(spot)) <= 86.0 / 2.0)
  })
}

fn ring(center: Point, radius: F64) -> List<Point> {
  List.filled_by(7, i => center + plane.polar(radius, 11.3 + 360.0 * F64(i) / 7.0))
}

// Each place where two edges meet or cross. However small a stack is, it's beside one of these.
fn junctions(folded: Bundle) -> List<Point> {
  var found = Map<(Int, Int), Point>()
  walls = folded.layers.map(layer => polygon.walls(layer.outline))
  for upper, layer in folded.layers {
    for below in walls[..=upper] {
      for corner in polygon.part_within(layer.outline, below) {
        found[((corner.x * 20.0).to_int_clamped(), (corner.y * 20.0).to_int_clamped())] = corner
      }
    }
  }

  found.values()
}

fn check_thickness(sample: Sample, cone: Cone) {
  fit = cone.fit(sample.bundle.corners())
  eaten = bites(sample.bundle, fit)

  // Each bite has a stack that's as deep as it's said to be, and that has some width.
  for bite in eaten {
    thickness = bite.thickness()
    spots = bite.probes.map(found => found.spot) + bite.contents.map(placed => placed.spot)
    expect spots.any(spot => {
      ring(fit.pose.to_world(spot), 0.0005)
        .all(near => pierce(sample.flips, near).size >= thickness)
    })
  }

  // It has none that's deeper.
  for spot in junctions(sample.bundle).flat_map(junction => ring(junction, 0.4)) {
    number = bite_at(eaten, fit, spot) else continue

    // This leaves out a stack that's only a hairline, or that's only just within the bite.
    expect ([spot] + ring(spot, 0.05)).any(near => {
      pierce(sample.flips, near).size <= eaten[number].thickness()
        or bite_at(eaten, fit, near) != number
    })
  }
}

test "a bite is as thick as its deepest stack" (steps: List<Step>, cone: Cone) {
  check_thickness(
    fold_sample([Step.fold_askew(0, 9), :fold_askew(2, -7)] + steps.first_items(3)),
    cone,
  )
}

fn check_seams(seed: Int, cone: Cone) {
  var rng = random.new(seed)
  check_thickness(samples.seam_on_a_morsel(edit rng, [0.0]), cone)

  // These are rounding, a graze, and the distances at which a probe's line lies along an edge.
  misses = [0.0, 1e-9, -1e-5, -4e-4, 0.005, -0.005, 0.01, -0.01]
  check_thickness(samples.seam_on_a_morsel(edit rng, misses), cone)
}

test "a bite is as thick as its deepest stack, however exactly the creases line up" (
  seed: Int,
  cone: Cone,
) {
  check_seams(seed, cone)
}

test "a seam that a probe's line runs along doesn't hide a real stack" {
  check_seams(279172874250, :wide)
}

// Two hems, of two layers each, are folded in until they overlap by this much on a third layer.
fn thickest_with_overlap(width: F64) -> Int? {
  hemmed = Bundle(sample_crepe())
    .folded(Line.facing(0.0, 100.0))
    .folded(Line.facing(180.0, 100.0))
    .folded(Line.facing(0.0, 50.0))
    .folded(Line.facing(180.0, 50.0 - width / 2.0))
  bites_of(hemmed).map(bite => bite.thickness()).max()
}

test thickest_with_overlap {
  0.0    => 3
  0.0005 => 3
  0.02   => 5
  1.0    => 5
}

fn check_probes(steps: [Step], cone: Cone) {
  sample = fold_sample([Step.fold_askew(0, 9), :fold_askew(2, -7)] + steps)
  fit = cone.fit(sample.bundle.corners())
  eaten = bites(sample.bundle, fit)
  for number, bite in eaten {
    for found in bite.probes {
      spot = fit.pose.to_world(found.spot)
      expect bite_at(eaten, fit, spot) == number
      holes = pierce(sample.flips, spot)
      expect found.depth == holes.size - edges_at(sample.bundle, spot)
      expect found.fillings
        == Filling.all.filter(filling => sample.bundle.crepe.toppings.any(each => {
          each.filling == filling and holes.any(hole => polygon.contains(each.outline, hole.home))
        }))
    }
  }
}

test "a probe is inside its bite, and finds just what unfolding does" (
  steps: List<Step>,
  cone: Cone,
) {
  check_probes(steps, cone)
}

test "a probe doesn't land on the crease that a bundle is symmetrical about" {
  check_probes([Step.fold(5, 0), :fold(4, 0), :fold(1, 2), :fold(5, 1)], :wide)
}

// Spots of the flat crepe that are inside a topping: all over it, and close along its edge.
fn spots_in(topping: crepe.Topping) -> List<Point> {
  box = polygon.bounds(topping.outline)
  across = (max(box.size().x, box.size().y) / 2.6).ceil().to_int_clamped(1, 200)
  grid = List.filled_by(
    across * across,
    i => box.low + point(F64(i % across) + 0.37, F64(i / across) + 0.61) * 2.6,
  )
  (grid + topping.outline.flat_map(corner => ring(corner, 0.4))).filter(
    spot => polygon.contains(topping.outline, spot)
  )
}

test "a bite is never said to lack a filling that's in it" (steps: List<Step>, number: u8) {
  asked = menu.orders[Int(number) % menu.orders.size]
  sample = fold_crepe(asked.crepe, [Step.fold_askew(0, 9), :fold_askew(2, -7)] + steps)
  judged = Review(sample.bundle, asked.cone, 12)
  eaten = judged.tastes.map(taste => taste.bite)
  for topping in asked.crepe.toppings {
    for home in spots_in(topping) {
      spot = landing(sample.flips, home).0
      taker = bite_at(eaten, judged.fit, spot) else continue

      // This leaves out a spot that's only just within the bite.
      if ring(spot, 0.05).any(near => bite_at(eaten, judged.fit, near) != taker) { continue }
      expect not judged.tastes[taker].missing.has(topping.filling)
      expect not judged.tastes[taker].is_dry
    }
  }
}
