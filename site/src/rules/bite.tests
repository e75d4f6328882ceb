import ../geometry/plane { Line }
import ./cone { Cone }
import ./samples { Step, fold_sample, pierce, sample_crepe }

fn eighth() -> Bundle {
  Bundle(sample_crepe())
    .folded(Line.facing(0.0, 0.0))
    .folded(Line.facing(90.0, 0.0))
    .folded(Line.facing(135.0, 0.0))
}

fn bites_of(folded: Bundle) -> List<Bite> { bites(folded, Cone.classic.fit(folded.corners())) }

test "an eighth of a crepe is eight layers thick in every bite, and its tip has no cream" {
  eaten = bites_of(eighth())
  expect eaten.all(bite => bite.thickness() == 8)
  expect eaten.sum(bite => bite.amount_of(:banana)) == 3
  tip = eaten.last() else panic("there are no bites")
  expect tip.amount_of(:chocolate) > 0 and tip.amount_of(:cream) == 0
}

test "the empty top of the cone is no bite of its own" {
  // Three folds each way leave a square of 37.5 mm.
  var small = Bundle(sample_crepe())
  for offset in [0.0, -75.0, -112.5] {
    small = small.folded(Line.facing(0.0, offset)).folded(Line.facing(90.0, offset))
  }

  expect bites_of(small).map(bite => bite.mouths.size) == [4, 1, 1]
}

test "no bite is a nibble, and each morsel knows how thick the stack is" (steps: List<Step>) {
  sample = fold_sample(steps)
  fit = Cone.classic.fit(sample.bundle.corners())
  for bite in bites(sample.bundle, fit) {
    batter = bite.contents.filter(placed => placed.morsel.stuff == :batter)
    expect batter.size >= 150
    for i in 0..batter.size by 25 {
      holes = pierce(sample.swings, fit.pose.to_world(batter[i].spot))
      expect batter[i].depth == holes.size
      expect holes.any(hole => hole.home.distance_to(batter[i].morsel.home) < 1e-6)
    }
  }
}
