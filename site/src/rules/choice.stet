// Changes a fold that has already been made, and makes the later moves again.
import ../geometry/plane { Line, point }
import ./bundle { Refusal }
import ./folding { Folding, Move }

// The first fold that can't be made. After a change to a fold, it has the number that it had
// before.
pub data Obstacle { fold_number: Int, reason: Refusal }

pub type Outcome = made(Folding) | refused(Obstacle)

// One fold of a finished bundle, which is at position `at` among its `moves`. `middles` says how
// far across the table the bundle's middle was before each of those.
pub type Choice {
  pub readonly moves: List<Move>,
  pub readonly at: Size,
  pub readonly crease: Line,
  pub readonly before: Folding,
  middles: List<F64>,
}
  claim @at < @moves.size
    and identical(@moves[@at], :fold(@crease))
    and @middles.size == @moves.size
  // The bundle that's shown for it is the one that the earlier moves make.
  claim identical(@before.moves, @moves[..@at])

// It's none unless the move at that position is a fold.
pub fn Choice.new(finished: Folding, at: Size) -> Choice? {
  claim (result is not none) == (at < finished.moves.size and finished.moves[at] is :fold(_))
  claim if result is some(chosen) {
    identical(chosen.moves, finished.moves)
      and chosen.at == at
      and identical(chosen.before.bundle.crepe, finished.bundle.crepe)
  }

  :fold(crease) = try finished.moves.get(at) else return none

  // This holds one stage at a time, since keeping them all is slower when there are many moves.
  var stage = Folding(finished.bundle.crepe), before = stage, middles = List<F64>()
  for position, move in finished.moves {
    invariant identical(stage.moves, finished.moves[..position]) and middles.size == position
    invariant identical(stage.bundle.crepe, finished.bundle.crepe)
    invariant identical(before.bundle.crepe, finished.bundle.crepe)
    invariant position <= at or identical(before.moves, finished.moves[..at])

    if position == at { before = stage }
    middles.push(stage.bundle.spine().offset)
    stage = stage.after_again(move)
  }

  Choice { moves: finished.moves, at, crease, before, middles }
}

pub fn Choice.number(self) -> Int { folding.fold_number(@moves, @at) }

pub fn Choice.moved_to(self, crease: Line) -> Outcome {
  claim if result is :made(next) {
    identical(next.bundle.crepe, @before.bundle.crepe)
      and next.moves.size == @moves.size
      and identical(next.moves[..@at], @moves[..@at])
      and identical(next.moves[@at], :fold(crease))
      and are_carried(@moves[@at + 1..], next.moves[@at + 1..])
  }

  // With no turn after it, a change isn't refused if its moves could be made by hand.
  claim every wanted: Folding {
    if not @moves[@at + 1..].has(:turn_over)
        and wanted.goes_on_from(@before, [Move.fold(crease)] + @moves[@at + 1..]) {
      result is :made(next) and identical(next, wanted)
    }
  }

  start = @before.after(:fold(crease)) catch reason {
    proof folding.is_dead_end(@before, :fold(crease))
    return :refused(Obstacle { fold_number: @number(), reason })
  }

  @finish(start)
}

pub fn Choice.removed(self) -> Outcome {
  claim if result is :made(next) {
    identical(next.bundle.crepe, @before.bundle.crepe)
      and next.moves.size == @moves.size - 1
      and identical(next.moves[..@at], @moves[..@at])
      and are_carried(@moves[@at + 1..], next.moves[@at..])
  }

  claim every wanted: Folding {
    if not @moves[@at + 1..].has(:turn_over) and wanted.goes_on_from(@before, @moves[@at + 1..]) {
      result is :made(next) and identical(next, wanted)
    }
  }

  @finish(@before)
}

// No move is dropped, added or put out of order. Each crease faces as it did, so the same side
// lifts, and up to the first turn it's the very same line.
spec fn are_carried(earlier: [Move], now: [Move]) -> Bool {
  now.size == earlier.size and every i in 0..now.size {
    is_parallel(earlier[i], now[i])
      and (earlier[..i].has(:turn_over) or identical(earlier[i], now[i]))
  }
}

spec fn is_parallel(a: Move, b: Move) -> Bool {
  match (a, b) {
    (:fold(first), :fold(second)) => identical(first.normal, second.normal)
    (:turn_over, :turn_over) => true
    else => false
  }
}

// Makes the moves that come after the chosen fold.
fn Choice.finish(self, start: Folding) -> Outcome {
  claim if result is :made(next) {
    identical(next.bundle.crepe, start.bundle.crepe)
      and next.moves.size >= start.moves.size
      and identical(next.moves[..start.moves.size], start.moves)
      and are_carried(@moves[@at + 1..], next.moves[start.moves.size..])
  }

  claim if result is :refused(found) {
    any position in @at + 1..@moves.size {
      @moves[position] is :fold(_) and found.fold_number == folding.fold_number(@moves, position)
    }
  }

  claim every wanted: Folding {
    if not @moves[@at + 1..].has(:turn_over) and wanted.goes_on_from(start, @moves[@at + 1..]) {
      result is :made(next) and identical(next, wanted)
    }
  }

  // `shift` is how much farther right the crepe lies than it did at the same move before.
  var made = copy start, shift = 0.0
  for position in @at + 1..@moves.size {
    invariant made.moves.size == start.moves.size + position - @at - 1
    invariant identical(made.moves[..start.moves.size], start.moves)
    invariant are_carried(@moves[@at + 1..position], made.moves[start.moves.size..])
    invariant shift == 0.0 or @moves[@at + 1..position].has(:turn_over)

    move = shifted(@moves[position], shift)

    // A turn mirrors the shift so far, and adds twice the distance that the middle has moved.
    if move is :turn_over {
      shift = 2.0 * (made.bundle.spine().offset - @middles[position]) - shift
    }

    made = made.after(move) catch reason {
      proof folding.is_dead_end(made, move)
      return :refused(Obstacle { fold_number: folding.fold_number(@moves, position), reason })
    }
  }

  :made(made)
}

fn shifted(move: Move, shift: F64) -> Move {
  if move is :fold(crease) and shift != 0.0 { :fold(crease.moved(point(shift, 0.0))) } else { move }
}
