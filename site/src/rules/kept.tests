import ./menu
import ./samples { Step, fold_crepe }

test "a bundle that's read back is the one that was kept" (steps: List<Step>, number: u8) {
  asked = menu.orders[Int(number) % menu.orders.size]
  var left = Folding(asked.crepe)
  for swing in fold_crepe(asked.crepe, steps).swings {
    left = left.after(if swing.is_whole { :turn_over } else { :fold(swing.line) })
  }

  expect folding_of(asked, text_of(asked, left)) == left
  expect folding_of(Order { ..asked, seed: 1 }, text_of(Order { ..asked, seed: 2 }, left)) is none
}

test "any crease that a drag can make is read back exactly" (from: (i16, i16), to: (i16, i16)) {
  [start, end] = [from, to].map(((x, y)) => point(F64(x) / 7.0, F64(y) / 7.0)) else return
  for crease in [Line.between(start, end), Line.through(start, end)].filter_map(line => line) {
    text = json.encode(Kept { moves: [kept_move(:fold(crease))] })
    expect json.decode<Kept>(text).moves.map(move_of) == [Move.fold(crease)]
  }
}

fn folds_in(text: Str) -> Int? { folding_of(menu.orders[0], text)?.fold_count() }

test folds_in {
  `{"moves":[]}`                         => 0
  `{"moves":[{"fold":[1,0,0]},"turn_over",{"fold":[0,1,0]}]}` => 2
  ""                                     => none
  `{"moves":[{"fold":[1,0,0]},"turn_ov`  => none
  `{"moves":[{"fold":[1,0,0]},"roll"]}`  => none
  `{"moves":[{"fold":[1,0,0]},{"fold":[1,0,0]}]}` => none
  `{"moves":[{"fold":[1,0,1e300]}]}`     => none
  `{"moves":[{"fold":[2,0,0]}]}`         => none
  `{"moves":[{"fold":[0,0,0]}]}`         => none
  `{"moves":[{"fold":[1e300,1e300,0]}]}` => none
}
