// A bundle as the browser keeps it. That's just its moves, from which it's folded again.
import json { Json }
import ../geometry/plane { Line, point }
import ./folding { Folding, Move }
import ./order { Order }

// A crease keeps its normal, since going by way of an angle would round it.
type KeptMove = fold(normal_x: F64, normal_y: F64, offset: F64) | turn_over

// Made-up orders all have the same title, so `seed` says which one the moves were made on.
data Kept { moves: List<KeptMove>, seed: Int? = none }
Kept is Json { is_saved = true }

pub fn text_of(asked: Order, work: Folding) -> Text {
  json.encode(Kept { moves: work.moves.map(kept_move), seed: asked.seed })
}

// It's none if the text can't be read or is another order's, or if any of its moves can't be made.
pub fn folding_of(asked: Order, text: Str) -> Folding? {
  found = try json.try_decode<Kept>(text)
  if found.seed != asked.seed { return none }
  var moves = List<Move>()
  for each in found.moves { moves.push(try move_of(each)) }

  Folding.replay(asked.crepe, moves)
}

fn kept_move(move: Move) -> KeptMove {
  match move {
    :fold(crease) => :fold(crease.normal.x, crease.normal.y, crease.offset)
    :turn_over => :turn_over
  }
}

fn move_of(each: KeptMove) -> Move? {
  match each {
    :fold(x, y, offset) => Move.fold(try Line.of(point(x, y), offset))
    :turn_over => Move.turn_over
  }
}
