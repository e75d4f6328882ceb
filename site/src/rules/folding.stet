// A bundle together with the moves that made it.
import ../geometry/plane { Line }
import ./bundle { Bundle }
import ./crepe { Crepe }

pub type Move = fold(Line) | turn_over

pub type Folding { pub readonly bundle: Bundle, pub readonly moves: List<Move> }

pub fn Folding.new(flat: Crepe) -> Folding { Folding { bundle: Bundle(flat), moves: [] } }

pub fn Folding.after(self, move: Move) -> Folding {
  claim if succeeds { identical(result.bundle.cooked, @bundle.cooked) }

  next = match move {
    :fold(crease) => @bundle.folded(crease)
    :turn_over => @bundle.turned_over()
  }

  Folding { bundle: next, moves: @moves + [move] }
}

// Turning the bundle over doesn't count as a fold.
pub fn Folding.fold_count(self) -> Int { @moves.count(move => move is :fold(_)) }

// How many of these creases have been made, if they're all that has been done.
pub fn Folding.progress_along(self, creases: [Line]) -> Size? {
  if creases.map(crease => Move.fold(crease)).starts_with(@moves) { @moves.size } else { none }
}

test "turning over is a move but not a fold" {
  folded = Folding(Crepe {}).after(:fold(Line.facing(0.0, 0.0))).after(:turn_over)
  expect folded.moves.size == 2 and folded.fold_count() == 1
}
