import ../geometry/plane { point }
import ../geometry/polygon
import ./crepe { Crepe }
import ./samples { Sample, Step, fold_crepe, pierce }

const arrows = [point(3.0, 0.0), point(-3.0, 0.0), point(0.0, 3.0), point(0.0, -3.0)]

fn has_crepe(sample: Sample, spot: Point) -> Bool { not pierce(sample.flips, spot).is_empty() }

fn touches_crepe(sample: Sample, spot: Point) -> Bool {
  sample.bundle.layers.any(layer => polygon.distance(layer.outline, spot) < 1e-6)
}

fn check_step(sample: Sample, from: Point, step: Point) {
  (ahead, aside) = (step / 3.0, step.quarter_turn() / 3.0)
  reach = sample.bundle.corners().map(corner => (corner - from).dot(ahead)).max() else 0.0
  landed = stepped(sample.bundle, from, step) else {
    expect reach < 3.00001
    return
  }

  moved = landed - from
  expect touches_crepe(sample, landed) and moved.dot(ahead).is_near(3.0, 1e-4)

  // Unfolding finds no crepe that's nearer. It looks just short of the step, so as to see an edge.
  for tenths in 0..(moved.dot(aside).abs() * 10.0).to_int_clamped() {
    for side in [-0.1, 0.1] {
      expect not has_crepe(sample, from + ahead * 2.999999 + aside * (side * F64(tenths)))
    }
  }
}

// The corners of the layers, but only a few of those that are on the rim.
fn tips(folded: Bundle) -> List<Point> {
  folded.layers.flat_map(layer => {
    middle = polygon.centroid(layer.outline)
    (every_nth, size) = (layer.outline.size / 8 + 1, layer.outline.size)
    List.filled_by(size / every_nth, i => layer.outline[i * every_nth].toward(middle, 1e-9))
  })
}

test "an arrow goes 3 mm whenever the bundle does, and no farther aside than it must" (
  steps: List<Step>,
) {
  sample = fold_crepe(Crepe {}, steps.first_items(4))
  for tip in tips(sample.bundle) {
    for step in arrows {
      check_step(sample, tip, step)

      // These land exactly on a corner, or in line with one.
      for from in [tip - step, tip - step + step.quarter_turn()] {
        if has_crepe(sample, from) { check_step(sample, from, step) }
      }
    }
  }
}

// Spots that the arrows can take the pin to. It only goes on from one in each square of 1.5 mm.
fn reached_from(folded: Bundle, start: Point) -> List<Point> {
  var reached: List<Point> = [start], squares = Set<(Int, Int)>(), at = 0
  while at < reached.size {
    for step in arrows {
      next = stepped(folded, reached[at], step) else continue
      square = ((next.x / 1.5).floor().to_int_clamped(), (next.y / 1.5).floor().to_int_clamped())
      if squares.has(square) { continue }
      squares.add(square)
      reached.push(next)
    }

    at += 1
  }

  reached
}

test "from any tip, the arrows take the pin to within a step each way of every other" (
  steps: List<Step>,
  number: u8,
) {
  // Two folds come first, so that there's less ground to cover.
  folded = fold_crepe(Crepe {}, [Step.fold(0, 0), :fold(5, 0)] + steps.first_items(3)).bundle
  corners = tips(folded)
  reached = reached_from(folded, corners[Int(number) % corners.size])
  for corner in corners { expect reached.any(spot => spot.distance_to(corner) <= 4.3) }
}
