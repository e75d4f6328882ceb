import ./menu
import ./samples { Step, fold_crepe }

fn folded(asked: Order, steps: [Step]) -> Folding {
  samples.folding_of(asked.crepe, fold_crepe(asked.crepe, steps).moves())
}

test "an attempt that's read back is the one that was kept" (
  steps: List<Step>,
  replaced: List<Step>,
  number: u8,
) {
  asked = menu.orders[Int(number) % menu.orders.size]
  left = Attempt(folded(asked, steps), folded(asked, replaced).moves)
  expect attempt_of(asked, text_of(asked, left)) == left
  expect attempt_of(Order { ..asked, seed: 1 }, text_of(Order { ..asked, seed: 2 }, left)) is none
}

test "any crease that a drag can make is read back exactly" (from: (i16, i16), to: (i16, i16)) {
  [start, end] = [from, to].map(((x, y)) => point(F64(x) / 7.0, F64(y) / 7.0)) else return
  for crease in [Line.between(start, end), Line.through(start, end)].filter_map(line => line) {
    text = json.encode(Kept { moves: [kept_move(:fold(crease))] })
    expect json.decode<Kept>(text).moves.map(move_of) == [Move.fold(crease)]
  }
}

fn folds_in(text: Str) -> Int? { attempt_of(menu.orders[0], text)?.work.fold_count() }

test folds_in {
  `{"moves":[]}`                         => 0
  `{"moves":[{"fold":[1,0,0]},"turn_over",{"fold":[0,1,0]}]}` => 2
  ""                                     => none
  `{"moves":[{"fold":[1,0,0]},"turn_ov`  => none
  `{"moves":[{"fold":[1,0,0]},"roll"]}`  => none
  `{"moves":[{"fold":[1,0,0]},{"fold":[1,0,0]}]}` => none
  `{"moves":[{"fold":[1,0,1e300]}]}`     => none
  `{"moves":[{"fold":[2,0,0]}]}`         => none
  `{"moves":[{"fold":[0,0,0]}]}`         => none
  `{"moves":[{"fold":[1e300,1e300,0]}]}` => none
}

fn replaced_in(text: Str) -> Size? { attempt_of(menu.orders[0], text)?.replaced.size }

test replaced_in {
  `{"moves":["turn_over"]}`               => 0
  `{"moves":["turn_over"],"replaced":[{"fold":[1,0,0]},"turn_over"]}` => 2
  `{"moves":["turn_over"],"replaced":[{"fold":[1,0,0]},{"fold":[1,0,900]}]}` => 0
  `{"moves":[],"replaced":["turn_over"]}` => 0
}
