import ../geometry/plane { point }
import ./cook
import ./crepe { Crepe }
import ./samples { Pierced, Step, fold_sample, pierce, probes, sample_crepe }

fn with_one_banana(x: Int) -> Bundle { Bundle(Crepe { toppings: cook.pieces(:banana, [(x, 0)]) }) }

test "on a flat crepe every filling is a mess, and a fold in half hides them all" {
  flat = Bundle(sample_crepe())
  expect fillings_on(:top, smears(flat)) == [:chocolate, :cream, :banana]
  expect fillings_on(:underside, smears(flat)).is_empty()
  expect smears(flat.folded(Line.facing(20.0, 0.0))).is_empty()
}

test "a flap that hangs over the edge puts its filling on the underside" {
  folded = with_one_banana(100).folded(Line.facing(0.0, -50.0))
  [smear] = smears(folded) else panic("there should be one smear")
  expect smear.side == :underside and polygon.contains(smear.outline, point(-200.0, 0.0))
  expect smears(folded.turned_over()).map(turned => turned.side) == [:top]
}

test "a piece that pokes out by a fifth of a millimeter is a mess" {
  // The banana's edge is at -112, and a crease at x brings the rim to 2x - 150.
  expect smears(with_one_banana(-100).folded(Line.facing(0.0, 18.9))).is_empty()
  expect smears(with_one_banana(-100).folded(Line.facing(0.0, 19.1))).size > 0
}

// The fillings that can be seen from one side, going by the outermost layer that a pin meets.
fn seen(outermost: Pierced?, faces_up: Bool) -> List<Filling> {
  hole = outermost else return []
  if hole.is_face_up != faces_up { return [] }
  sample_crepe().toppings
    .filter(topping => polygon.contains(topping.outline, hole.home))
    .map(topping => topping.filling)
}

test "filling is reported just where it can be seen, from above or from below" (steps: List<Step>) {
  sample = fold_sample(steps)
  found = smears(sample.bundle)
  for spot in probes(sample.bundle, 24) {
    holes = pierce(sample.swings, spot)
    here = found.filter(smear => polygon.contains(smear.outline, spot))
    expect fillings_on(:top, here) == seen(holes.last(), true)
    expect fillings_on(:underside, here) == seen(holes.first(), false)
  }
}
