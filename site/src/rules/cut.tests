import ../geometry/plane { Line }
import ./samples { Step, fold_sample, pierce, sample_crepe }

test "a crepe that's folded like a letter shows three strands and two bends" {
  letter = Bundle(sample_crepe()).folded(Line.facing(0.0, 50.0)).folded(Line.facing(180.0, 50.0))
  section = Cut(letter, Pose(origin: point(0.0, 10.0)))
  expect section.strands.map(strand => strand.is_face_up) == [true, false, false]
  expect section.bends() == [
    Bend { lower: 0, upper: 1, is_on_left: false },
    Bend { lower: 0, upper: 2, is_on_left: true },
  ]
  expect section.fillings_shown_at(-25.0) == [:chocolate]
    and section.fillings_shown_at(40.0).is_empty()
}

expect Cut(Bundle(sample_crepe()), Pose(origin: point(0.0, 200.0))).strands.is_empty()

test "a cut shows the layers and the fillings that unfolding finds" (steps: List<Step>, turn: u8) {
  sample = fold_sample(steps)
  middle = polygon.bounds(sample.bundle.corners()).center() + point(0.3719, 0.6173)
  knife = Pose(origin: middle, degrees: F64(turn))
  section = Cut(sample.bundle, knife)
  toppings = sample_crepe().toppings
  for step in -20..=20 {
    along = F64(step) * 7.31
    holes = pierce(sample.flips, knife.to_world(point(along, 0.0)))
    strands = section.strands.filter(strand => strand.span.has(along))
    expect strands.map(strand => strand.is_face_up) == holes.map(hole => hole.is_face_up)
    expect section.layers_shown_at(along) == holes.size
    expect section.fillings_shown_at(along) == Filling.all.filter(filling => toppings.any(each => {
      each.filling == filling and holes.any(hole => polygon.contains(each.outline, hole.home))
    }))

    for i, hole in holes {
      expect strands[i].coats.filter(coat => coat.span.has(along)).map(coat => coat.filling)
        == toppings
          .filter(each => polygon.contains(each.outline, hole.home))
          .map(each => each.filling)
    }
  }
}

test "a cut along an edge shows the whole stack from one side of it" (steps: List<Step>) {
  sample = fold_sample(steps.first_items(4))
  for layer in sample.bundle.layers {
    for i, corner in layer.outline {
      edge = layer.outline[(i + 1) % layer.outline.size] - corner
      if edge.length() < 1.0 { continue }
      knife = Pose(origin: corner + edge * 0.3719, degrees: edge.y.atan2(edge.x).to_degrees())
      strands = Cut(sample.bundle, knife).strands.filter(strand => strand.span.has(0.0))
      sides = [-1e-9, 1e-9].map(height => pierce(sample.flips, knife.to_world(point(0.0, height))))
      expect sides.any(
        holes => holes.map(hole => hole.is_face_up) == strands.map(strand => strand.is_face_up)
      )
    }
  }
}

test "the three ways to find crepe at a spot agree, except at an edge" {
  // The crease goes through the chocolate, and leaves two layers on its left.
  folded = Bundle(sample_crepe()).folded(Line.facing(0.0, -75.0))
  (inside, covering, stacked, shown) =
    each((0.002, 2, 2, 2), (0.0005, 2, 0, 2), (1e-7, 2, 0, 0), (-1e-7, 0, 0, 0))
  spot = point(-75.0 - inside, 10.0)
  section = Cut(folded, Pose(origin: spot))
  expect folded.layers.count(layer => layer.covers(spot)) == covering
  expect folded.fillings_covering(spot).has(:chocolate) == (covering > 0)
  expect folded.stack_depth_at(spot) == stacked
  expect section.layers_shown_at(0.0) == shown and shows_crepe_at(folded, spot) == (shown > 0)
  expect section.fillings_shown_at(0.0).has(:chocolate) == (shown > 0)
}
