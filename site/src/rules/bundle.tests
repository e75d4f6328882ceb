import ../geometry/plane { point }
import ./samples { Step, fold_sample, pierce, grid_over, sample_crepe }

fn flat() -> Bundle { Bundle(sample_crepe()) }

test "two folds in half make four layers, in the order that a real crepe has them" {
  // The right half goes over the left, and then the bottom goes over the top.
  quarter = flat().folded(Line.facing(0.0, 0.0)).folded(Line.facing(90.0, 0.0))
  homes = quarter.layers.map(layer => layer.pose.to_own(point(-30.0, -50.0)))
  expect homes.map(home => (home.x.round(), home.y.round()))
    == [(-30.0, -50.0), (30.0, -50.0), (30.0, 50.0), (-30.0, 50.0)]
  expect quarter.layers.map(layer => layer.is_face_up()) == [true, false, true, false]
  expect quarter.stack_depth_at(point(-30.0, -50.0)) == 4
    and quarter.stack_depth_at(point(30.0, -50.0)) == 0
}

test "a crease that misses, or that runs along an earlier one, is refused" {
  expect flat().folded(Line.facing(0.0, 151.0)) fails Refusal.misses_the_crepe
  expect flat().folded(Line.facing(0.0, -151.0)) fails Refusal.misses_the_crepe
  crease = Line.facing(37.0, 11.0)
  expect flat().folded(crease).folded(crease) fails Refusal.misses_the_crepe
}

test "seven folds in half are allowed, and an eighth is refused" {
  var strip = flat()
  for _ in 0..7 { strip = strip.folded(strip.spine()) }
  expect strip.layers.size == 128
  expect strip.folded(strip.spine()) fails Refusal.too_many_layers
}

test "a piece that's exactly on the crease is kept once" {
  folded = flat().folded(Line.facing(0.0, 30.0))
  bananas = folded.layers.sum(layer => layer.morsels.count(morsel => morsel.filling() == :banana))
  expect bananas == 3
}

test "the outlines keep the area of the crepe and of each topping" (steps: List<Step>) {
  layers = fold_sample(steps).bundle.layers
  expect layers.sum(layer => polygon.area(layer.outline)).is_near(polygon.area(crepe.rim), 0.1)
  for topping in sample_crepe().toppings {
    kept = layers.sum(layer => {
      polygon.area(polygon.part_within(topping.outline, polygon.walls(layer.flat_outline())))
    })

    expect kept.is_near(polygon.area(topping.outline), 0.1)
  }
}

test "each morsel stays within the outline of its layer" (steps: List<Step>) {
  for layer in fold_sample(steps).bundle.layers {
    walls = polygon.walls(layer.outline)
    expect layer.morsels.all(morsel => {
      walls.all(wall => wall.height_of(layer.position_of(morsel)) > -1e-3)
    })
  }
}

test "the layers at each spot are those that unfolding finds" (steps: List<Step>) {
  sample = fold_sample(steps)
  for spot in grid_over(sample.bundle, 12) {
    expected = pierce(sample.flips, spot)
    found = sample.bundle.layers.filter(layer => layer.covers(spot))
    expect found.map(layer => layer.is_face_up()) == expected.map(hole => hole.is_face_up)
    for i, layer in found {
      expect layer.pose.to_own(spot).distance_to(expected[i].home) < 1e-6
    }
  }
}

test "a hairline of crepe is folded with the rest, and doesn't stick out past the crease" {
  // The first three creases are almost the same, which leaves strips that are 0.0001 mm wide.
  sample = fold_sample([Step.fold(249, 106), :fold(249, 106), :fold(249, 106), :fold(167, -102)])
  heights = sample.bundle.corners().map(corner => sample.flips[3].line.height_of(corner))
  expect (heights.max() else 0.0) <= 0.001
}
