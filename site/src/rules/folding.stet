// A bundle together with the moves that made it.
import ../geometry/plane { Line }
import ./bundle { Bundle }
import ./crepe { Crepe }

pub type Move = fold(Line) | turn_over

pub type Folding { pub readonly bundle: Bundle, pub readonly moves: List<Move> }
  // The crepe and the moves are all that it takes to make this very bundle again.
  claim made_by(@bundle.crepe, @moves) is some(again) and identical(again, @bundle)

spec fn made_by(flat: Crepe, moves: [Move]) -> Bundle? {
  last = moves.last() else return known_open(flat)
  known_moved(try made_by(flat, moves[..moves.size - 1]), last)
}

// Only the claims call these two. A proof takes a call that doesn't return for none.
fn known_open(flat: Crepe) -> Bundle? { Bundle(flat) }

fn known_moved(before: Bundle, move: Move) -> Bundle? {
  moved(before, move) catch _ { none }
}

fn moved(before: Bundle, move: Move) -> Bundle {
  match move {
    :fold(crease) => before.folded(crease)
    :turn_over => before.turned_over()
  }
}

pub fn Folding.new(flat: Crepe) -> Folding { Folding { bundle: Bundle(flat), moves: [] } }

// It's none if one of the moves can't be made.
pub fn Folding.replay(flat: Crepe, moves: [Move]) -> Folding? {
  // Given the crepe and the moves of any bundle that a player has made, it gives just that bundle.
  claim every left: Folding {
    if identical(left.bundle.crepe, flat) and identical(left.moves, moves) {
      result is some(back) and identical(back, left)
    }
  }

  var made = Folding(flat)
  for at, move in moves {
    invariant identical(made.bundle.crepe, flat) and identical(made.moves, moves[..at])

    next = made.after(move) catch _ {
      proof stays_refused(flat, moves, at + 1)
      return none
    }

    made = next
  }

  made
}

proof fn stays_refused(flat: Crepe, moves: [Move], count: Int) {
  require 0 <= count <= moves.size
  claim if made_by(flat, moves[..count]) is none { made_by(flat, moves) is none }

  if count < moves.size { stays_refused(flat, moves[..moves.size - 1], count) }
}

// Whether this is what comes of making these moves after the earlier ones, on the same crepe.
pub spec fn Folding.goes_on_from(self, earlier: Folding, moves: [Move]) -> Bool {
  identical(@bundle.crepe, earlier.bundle.crepe) and identical(@moves, earlier.moves + moves)
}

// No bundle has a move that was refused.
pub proof fn is_dead_end(stage: Folding, move: Move) {
  require known_moved(stage.bundle, move) is none
  claim every other: Folding {
    count = stage.moves.size
    not (identical(other.bundle.crepe, stage.bundle.crepe)
      and other.moves.size > count
      and identical(other.moves[..count], stage.moves)
      and identical(other.moves[count], move))
  }

  prove every other: Folding {
    if other.moves.size > stage.moves.size {
      made_by(other.bundle.crepe, other.moves[..stage.moves.size + 1]) is not none
    }
  } by {
    if other.moves.size > stage.moves.size {
      stays_refused(other.bundle.crepe, other.moves, stage.moves.size + 1)
    }
  }
}

pub fn Folding.after(self, move: Move) -> Folding {
  claim if succeeds { identical(result.bundle.cooked, @bundle.cooked) }

  Folding { bundle: moved(@bundle, move), moves: copy @moves + [move] }
}

// Makes a move that has been made on this very bundle before, and so can't be refused.
pub fn Folding.after_again(self, move: Move) -> Folding {
  @after(move) catch _ { panic("this move has been made before") }
}

// Turning the bundle over doesn't count as a fold.
pub fn Folding.fold_count(self) -> Int { @moves.count(move => move is :fold(_)) }

// The number by which the fold at this position is listed. Turns have none.
pub fn fold_number(moves: [Move], at: Size) -> Int {
  moves[..at].count(move => move is :fold(_)) + 1
}

// How many of these creases have been made, if they're all that has been done.
pub fn Folding.progress_along(self, creases: [Line]) -> Size? {
  if creases.map(crease => Move.fold(crease)).starts_with(@moves) { @moves.size } else { none }
}

test "turning over is a move but not a fold" {
  folded = Folding(Crepe {}).after(:fold(Line.facing(0.0, 0.0))).after(:turn_over)
  expect folded.moves.size == 2 and folded.fold_count() == 1
}
