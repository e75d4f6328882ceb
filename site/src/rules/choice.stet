// Changes a fold that has already been made, and makes the later moves again.
import ../geometry/plane { Line, point }
import ./bundle { Refusal }
import ./folding { Folding, Move }

// The first fold that can't be made after a change. It has the number that it had before.
pub data Obstacle { fold_number: Int, reason: Refusal }

pub type Outcome = made(Folding) | refused(Obstacle)

// One fold of a finished bundle, which is at position `at` among its `moves`. `middles` says how
// far across the table the bundle's middle was before each of those.
pub type Choice {
  pub readonly moves: List<Move>,
  pub readonly at: Size,
  pub readonly crease: Line,
  pub readonly before: Folding,
  middles: List<F64>,
}

// It's none unless the move at that position is a fold.
pub fn Choice.new(finished: Folding, at: Size) -> Choice? {
  :fold(crease) = try finished.moves.get(at) else return none
  var stage = Folding(finished.bundle.crepe), before = stage, middles = List<F64>()
  for position, move in finished.moves {
    if position == at { before = stage }
    middles.push(stage.bundle.spine().offset)
    stage = stage.after(move) catch _ { panic("this move has been made before") }
  }

  Choice { moves: finished.moves, at, crease, before, middles }
}

pub fn Choice.number(self) -> Int { folding.fold_number(@moves, @at) }

pub fn Choice.moved_to(self, crease: Line) -> Outcome {
  start = @before.after(:fold(crease)) catch reason {
    return :refused(Obstacle { fold_number: @number(), reason })
  }

  @finish(start)
}

pub fn Choice.removed(self) -> Outcome { @finish(@before) }

// Makes the moves that come after the chosen fold.
fn Choice.finish(self, take start: Folding) -> Outcome {
  // `shift` is how much farther right the crepe lies than it did at the same move before.
  var made = start, shift = 0.0
  for position in @at + 1..@moves.size {
    move = shifted(@moves[position], shift)

    // A turn mirrors the shift so far, and adds twice the distance that the middle has moved.
    if move is :turn_over {
      shift = 2.0 * (made.bundle.spine().offset - @middles[position]) - shift
    }

    made = made.after(move) catch reason {
      return :refused(Obstacle { fold_number: folding.fold_number(@moves, position), reason })
    }
  }

  :made(made)
}

fn shifted(move: Move, shift: F64) -> Move {
  if move is :fold(crease) and shift != 0.0 { :fold(crease.moved(point(shift, 0.0))) } else { move }
}
