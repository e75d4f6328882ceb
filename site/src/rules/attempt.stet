// All that's kept of a player's work on an order.
import ./crepe { Crepe }
import ./folding { Folding, Move }

// `replaced` has the moves of the latest bundle that Hint put aside to start again, if any.
pub type Attempt { pub readonly work: Folding, pub readonly replaced: List<Move> }
  // An open crepe keeps nothing from before.
  claim @replaced.is_empty() or not @work.moves.is_empty()

pub fn Attempt.new(take work: Folding, replaced: [Move] = []) -> Attempt {
  claim identical(result.work, work)
  claim work.moves.is_empty() or identical(result.replaced, replaced)

  Attempt { replaced: if work.moves.is_empty() { [] } else { replaced }, work }
}

// After any change but Hint's fresh start, it still keeps the bundle that was put aside.
pub fn Attempt.changed_to(self, take next: Folding) -> Attempt {
  claim identical(result.work, next)
  claim next.moves.is_empty() or identical(result.replaced, @replaced)

  Attempt(next, @replaced)
}

// Puts the present bundle aside, in place of any earlier one.
pub fn Attempt.restarted_as(self, take next: Folding) -> Attempt {
  claim identical(result.work, next)
  claim next.moves.is_empty() or identical(result.replaced, @work.moves)

  Attempt(next, @work.moves)
}

// The steps that lead here for someone who comes back to it, from the open crepe to this very one.
pub fn Attempt.steps(self) -> List<Attempt> {
  claim result.size == 1 + @replaced.size + @work.moves.size
  claim every step in result { identical(step.work.bundle.crepe, @work.bundle.crepe) }

  // First the replaced bundle is made, a move at a time, and nothing is kept from before that.
  claim every count in 0..=@replaced.size {
    identical(result[count].work.moves, @replaced[..count]) and result[count].replaced.is_empty()
  }

  // Then the present one is, and each of its steps still keeps the other.
  claim every count in 1..=@work.moves.size {
    step = result[@replaced.size + count]
    identical(step.work.moves, @work.moves[..count]) and identical(step.replaced, @replaced)
  }

  flat = @work.bundle.crepe
  stages(flat, @replaced).map(stage => Attempt(stage))
    + stages(flat, @work.moves)[1..].map(stage => Attempt(stage, @replaced))
}

// The open crepe, and the bundle after each of these moves.
fn stages(flat: Crepe, moves: [Move]) -> List<Folding> {
  claim result.size == moves.size + 1
  claim every count, stage in result {
    identical(stage.bundle.crepe, flat) and identical(stage.moves, moves[..count])
  }

  var made: List<Folding> = [Folding(flat)]
  for at, move in moves {
    invariant made.size == at + 1
    invariant every count, stage in made {
      identical(stage.bundle.crepe, flat) and identical(stage.moves, moves[..count])
    }

    made.push(made[at].after_again(move))
  }

  made
}
