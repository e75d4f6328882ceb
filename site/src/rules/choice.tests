import ../geometry/polygon
import ./menu
import ./refolding { are_near, refold }
import ./samples { Step, eighth, fold, fold_sample, folding_of, sample_crepe }

fn line(degrees: Int, offset: Int) -> Line { Line.facing(F64(degrees), F64(offset)) }

fn usual(moves: [Move]) -> Folding { folding_of(menu.orders[0].crepe, moves) }

fn choose(moves: [Move], at: Size) -> Choice {
  Choice(usual(moves), at) else panic("that's no fold")
}

fn made(outcome: Outcome) -> Folding {
  :made(next) = outcome else panic("it was refused")
  next
}

fn refusal(fold_number: Int, reason: Refusal) -> Outcome {
  :refused(Obstacle { fold_number, reason })
}

fn width(work: Folding) -> F64 { polygon.bounds(work.bundle.corners()).size().x }

test "only a fold can be chosen, and turns don't count toward its number" {
  moves = [Move.turn_over, fold(0, 0), :turn_over, fold(90, 0)]
  expect [0, 2, 4].all(at => Choice(usual(moves), at) is none)
  expect choose(moves, 1).number() == 1 and choose(moves, 3).number() == 2
  expect choose(moves, 3).before == usual(moves[..3]) and choose(moves, 3).crease == line(90, 0)
}

test "when a fold is moved or removed, the later creases keep their lines" {
  chosen = choose(eighth, 1)
  expect made(chosen.moved_to(line(90, -10))) == usual([fold(0, 0), fold(90, -10), fold(135, 0)])
  expect made(chosen.removed()) == usual([fold(0, 0), fold(135, 0)])
}

test "a crease after a turn shifts with the bundle" {
  moves = [fold(0, 0), :turn_over, fold(0, -50)]
  next = made(choose(moves, 0).moved_to(line(0, 20)))
  expect next == usual([fold(0, 20), :turn_over, fold(0, -30)])
  expect width(usual(moves)).is_near(100.0, 1e-9) and width(next).is_near(120.0, 1e-9)

  // Without fold 1, the rim that fold 2 lifts lands 150 mm farther right.
  expect made(choose(moves, 0).removed()) == usual([Move.turn_over, fold(0, 100)])
}

test "a crease after two turns doesn't shift when an earlier fold moves" {
  chosen = choose([fold(0, 0), :turn_over, :turn_over, fold(180, 100)], 0)
  expect made(chosen.moved_to(line(0, 20))).moves
    == [fold(0, 20), :turn_over, :turn_over, fold(180, 100)]
}

test "a change is refused at the first fold that would miss, by the number that it's listed with" {
  chosen = choose([fold(0, 0), fold(0, -20), fold(90, 0)], 0)
  expect chosen.moved_to(line(0, -30)) == refusal(2, :misses_the_crepe)
  expect chosen.moved_to(line(0, 151)) == refusal(1, :misses_the_crepe)
  expect chosen.moved_to(line(0, -10)) is :made(_)
  expect choose([fold(0, -100), fold(180, 200)], 0).removed() == refusal(2, :misses_the_crepe)
  expect choose([Move.turn_over, fold(0, -100), :turn_over, :turn_over, fold(180, 200)], 1)
      .removed()
    == refusal(2, :misses_the_crepe)
}

test "a change is refused if a later fold would leave too many parts" {
  moves = [
    fold(0, 140), fold(90, 0), fold(90, -75), fold(90, -112), fold(90, -131), fold(0, 0),
    fold(0, -75), fold(0, -112),
  ]
  expect usual(moves).bundle.layers.size == 122
  expect choose(moves, 0).moved_to(line(0, 120)) == refusal(8, :too_many_layers)
  expect made(choose(moves, 0).moved_to(line(0, 110))).bundle.layers.size == 122
}

test "any change to a fold comes out as the slow model has it" (
  steps: List<Step>,
  slide: i8,
  turn: i8,
) {
  moves = fold_sample(steps).moves()
  finished = folding_of(sample_crepe(), moves)
  for at in 0..moves.size {
    chosen = Choice(finished, at) else continue
    expect chosen.moved_to(chosen.crease) == :made(finished)
    crease = chosen.crease.slid(F64(slide) * 0.37).turned(F64(turn) * 0.23)
    for (found, expected) in [
      (chosen.moved_to(crease), refold(finished, at, crease)),
      (chosen.removed(), refold(finished, at, none)),
    ] {
      if found is :made(next) and expected is :made(modeled) {
        expect are_near(next.moves, modeled.moves)
        expect Folding.replay(sample_crepe(), next.moves) == next
      } else {
        expect found == expected
      }
    }
  }
}
