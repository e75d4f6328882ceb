// An attempt as the browser keeps it. That's just moves, from which it's folded again.
import json { Json }
import ../geometry/plane { Line, point }
import ./attempt { Attempt }
import ./folding { Folding, Move }
import ./order { Order }

// A crease keeps its normal, since going by way of an angle would round it.
type KeptMove = fold(normal_x: F64, normal_y: F64, offset: F64) | turn_over

// Made-up orders all have the same title, so `seed` says which one the moves were made on.
data Kept { moves: List<KeptMove>, seed: Int? = none, replaced: List<KeptMove> = [] }
Kept is Json { is_saved = true }

pub fn text_of(asked: Order, left: Attempt) -> Text {
  json.encode(Kept {
    moves: left.work.moves.map(kept_move),
    seed: asked.seed,
    replaced: left.replaced.map(kept_move),
  })
}

// It's none if the text can't be read or is another order's, or if any of its moves can't be made.
// A replaced bundle that can't be made is just left out.
pub fn attempt_of(asked: Order, text: Str) -> Attempt? {
  found = try json.try_decode<Kept>(text)
  if found.seed != asked.seed { return none }
  Attempt(try folding_of(asked, found.moves), folding_of(asked, found.replaced)?.moves else [])
}

fn folding_of(asked: Order, kept_moves: [KeptMove]) -> Folding? {
  var moves = List<Move>()
  for each in kept_moves { moves.push(try move_of(each)) }

  Folding.replay(asked.crepe, moves)
}

fn kept_move(move: Move) -> KeptMove {
  match move {
    :fold(crease) => :fold(crease.normal.x, crease.normal.y, crease.offset)
    :turn_over => :turn_over
  }
}

fn move_of(each: KeptMove) -> Move? {
  match each {
    :fold(x, y, offset) => Move.fold(try Line.of(point(x, y), offset))
    :turn_over => Move.turn_over
  }
}
