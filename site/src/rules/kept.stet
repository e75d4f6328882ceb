// A bundle as the browser keeps it. That's just its moves, from which it's folded again.
import json { Json }
import ../geometry/plane { Line, point }
import ./folding { Folding, Move }
import ./order { Order }

// A crease keeps its normal, since going by way of an angle would round it.
type KeptMove = fold(normal_x: F64, normal_y: F64, offset: F64) | turn_over

data Kept { moves: List<KeptMove> }
Kept is Json { is_saved = true }

pub fn text_of(work: Folding) -> Text { json.encode(Kept { moves: work.moves.map(kept_move) }) }

// It's none if the text can't be read, or if any of its moves can't be made.
pub fn folding_of(asked: Order, text: Str) -> Folding? {
  var moves = List<Move>()
  for each in (try json.try_decode<Kept>(text)).moves { moves.push(try move_of(each)) }

  Folding.replay(asked.crepe, moves)
}

fn kept_move(move: Move) -> KeptMove {
  match move {
    :fold(crease) => :fold(crease.normal.x, crease.normal.y, crease.offset)
    :turn_over => :turn_over
  }
}

fn move_of(each: KeptMove) -> Move? {
  match each {
    :fold(x, y, offset) => Move.fold(try Line.of(point(x, y), offset))
    :turn_over => Move.turn_over
  }
}
