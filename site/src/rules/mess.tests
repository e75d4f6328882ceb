import ../geometry/plane { point }
import ./cook
import ./crepe { Crepe }
import ./samples {
  Pierced, Step, fold_crepe, fold_sample, landing, pierce, grid_over, sample_crepe,
}

fn with_one_banana(x: Int) -> Bundle { Bundle(Crepe { toppings: cook.pieces(:banana, [(x, 0)]) }) }

test "on a flat crepe every filling is a mess, and a fold in half hides them all" {
  flat = Bundle(sample_crepe())
  expect fillings_on(:top, smears(flat)) == [:chocolate, :cream, :banana]
  expect fillings_on(:underside, smears(flat)).is_empty()
  expect smears(flat.folded(Line.facing(20.0, 0.0))).is_empty()
}

test "a flap that hangs over the edge puts its filling on the underside" {
  folded = with_one_banana(100).folded(Line.facing(0.0, -50.0))
  [smear] = smears(folded) else panic("there should be one smear")
  expect smear.side == :underside and polygon.contains(smear.outline, point(-200.0, 0.0))
  expect smears(folded.turned_over()).map(turned => turned.side) == [:top]
}

test "a piece that pokes out by a fifth of a millimeter is a mess" {
  // The banana's edge is at -112, and a crease at x brings the rim to 2x - 150.
  expect smears(with_one_banana(-100).folded(Line.facing(0.0, 18.9))).is_empty()
  expect smears(with_one_banana(-100).folded(Line.facing(0.0, 19.1))).size > 0
}

// The fillings that can be seen from one side, going by the outermost layer that a pin meets.
fn seen(outermost: Pierced?, faces_up: Bool) -> List<Filling> {
  hole = outermost else return []
  if hole.is_face_up != faces_up { return [] }
  sample_crepe().toppings
    .filter(topping => polygon.contains(topping.outline, hole.home))
    .map(topping => topping.filling)
}

test "filling is reported just where it can be seen, from above or from below" (steps: List<Step>) {
  sample = fold_sample(steps)
  found = smears(sample.bundle)
  for spot in grid_over(sample.bundle, 24) {
    holes = pierce(sample.flips, spot)
    here = found.filter(smear => polygon.contains(smear.outline, spot))
    expect fillings_on(:top, here) == seen(holes.last(), true)
    expect fillings_on(:underside, here) == seen(holes.first(), false)
  }
}

fn patch_of_jam(center: Point, width: F64, height: F64) -> Topping {
  outline = [(-0.5, -0.5), (0.5, -0.5), (0.5, 0.5), (-0.5, 0.5)].map(
    ((x, y)) => center + point(x * width, y * height)
  )
  Topping { filling: :jam, center, outline }
}

fn area_on(side: Side, found: [Smear]) -> F64 {
  found.filter(smear => smear.side == side).sum(smear => polygon.area(smear.outline))
}

// The jam is 20 mm square. The first fold makes a straight edge, and the second lays that edge
// across the jam, so as to leave a strip of this width.
fn with_strip_showing(width: F64) -> Bundle {
  Bundle(Crepe { toppings: [patch_of_jam(point(-100.0, 0.0), 20.0, 20.0)] })
    .folded(Line.facing(0.0, 120.0))
    .folded(Line.facing(0.0, 5.0 + width / 2.0))
}

test "a hairline is reported at its true size, on top or underneath" {
  for width in [0.0006, 0.01, 0.04, 3.0] {
    folded = with_strip_showing(width)
    for (side, found) in [
      (Side.top, smears(folded)),
      (Side.underside, smears(folded.turned_over())),
    ] {
      expect found.map(smear => smear.side) == [side]
      expect area_on(side, found).is_near(20.0 * width, 1e-6)
    }
  }
}

test "less than a hundredth of a square millimeter is taken for rounding" {
  folded = with_strip_showing(0.0004)
  expect smears(folded).is_empty() and smears(folded.turned_over()).is_empty()
}

test "a hairline along the rim is reported, though no one edge has a hundredth beside it" {
  // The flap stops 0.0006 mm short, all round a half circle that's 300 mm across.
  jam = Topping { filling: :jam, center: Point {}, outline: crepe.rim }
  folded = Bundle(Crepe { toppings: [jam] }).folded(Line.facing(0.0, 0.0003))
  expect area_on(:top, smears(folded)).is_near(0.18, 1e-4)
  expect area_on(:underside, smears(folded.turned_over())).is_near(0.18, 1e-4)
}

fn is_near_an_edge(folded: Bundle, spot: Point) -> Bool {
  folded.layers.any(layer => {
    inset = polygon.walls(layer.outline).map(wall => wall.height_of(spot)).min() else 0.0
    inset.abs() < 0.2
  })
}

// Spots on a grid would almost never hit a smear that's this small.
fn check_specks(steps: [Step]) {
  specks =
    List.filled_by(60, i => patch_of_jam(plane.polar(2.4 * F64(i + 1), 137.5 * F64(i)), 0.11, 0.11))
  sample = fold_crepe(Crepe { toppings: specks }, steps)
  found = smears(sample.bundle)
  for speck in specks {
    (spot, is_face_up) = landing(sample.flips, speck.center)

    // An edge could cut it into parts that are too small to count.
    if is_near_an_edge(sample.bundle, spot) { continue }
    holes = pierce(sample.flips, spot)
    outermost = if is_face_up { holes[holes.size - 1] } else { holes[0] }
    side = if is_face_up { Side.top } else { Side.underside }
    expect found.any(smear => smear.side == side and polygon.contains(smear.outline, spot))
      == (outermost.is_face_up == is_face_up
        and specks.any(each => polygon.contains(each.outline, outermost.home)))
  }
}

test "a speck is reported just when it can be seen, whichever layer it's on" (steps: List<Step>) {
  check_specks(steps)
}

test "a speck that's hidden can lie just under one that shows" {
  check_specks([Step.fold(44, -65), :fold(44, 39), :fold_askew(40, -48)])
}

test "turning a bundle over swaps the mess on top with the mess underneath" (steps: List<Step>) {
  folded = fold_sample(steps).bundle
  (before, after) = (smears(folded), smears(folded.turned_over()))
  expect area_on(:top, before).is_near(area_on(:underside, after), 0.1)
  expect area_on(:underside, before).is_near(area_on(:top, after), 0.1)
}
