import ../geometry/plane { Line, Pose, point }
import ./cook
import ./crepe { Crepe }
import ./cut { Cut }
import ./folding { Move }
import ./menu
import ./samples { eighth, eighth_of, fold, folding_of }

fn review_of_eighth(toppings: List<crepe.Topping>, jaw: Int) -> Review {
  Review(eighth_of(Crepe { toppings }), :classic, jaw)
}

fn jam_all_over() -> crepe.Topping { cook.dollop(:jam, point(0.0, 0.0), 135.0, 135.0) }

test "eight layers suit a jaw of eight, and are too thick for a jaw of seven" {
  expect review_of_eighth([jam_all_over()], 8).stars() == 3
  strained = review_of_eighth([jam_all_over()], 7)
  expect strained.stars() == 2 and strained.tastes.all(judged => judged.is_too_thick)
}

test "one piece is tasted in one bite, whichever of the eight layers it's on" {
  for layer in 0..8 {
    center = plane.polar(20.0, 22.5 + 45.0 * F64(layer))
    judged = review_of_eighth([crepe.piece(:blueberry, center)], 8)
    expect judged.tastes.map(each => each.is_dry) == [true, true, true, true, true, false]
    expect judged.tastes.count(each => each.missing == [:blueberry]) == 5
  }
}

test "a bite that lacks one filling isn't dry" {
  judged = review_of_eighth([jam_all_over(), crepe.piece(:kiwi, point(8.0, 20.0))], 8)
  expect judged.tastes[0].missing == [:kiwi] and not judged.tastes[0].is_dry
  expect judged.stars() == 2
}

test "a bundle that doesn't fit earns nothing, however clean it is" {
  half = Bundle(Crepe { toppings: [jam_all_over()] }).folded(Line.facing(0.0, 0.0))
  judged = Review(half, :classic, 8)
  expect judged.is_clean() and judged.stars() == 0
}

fn folded_order(number: Int, moves: [Move]) -> (Bundle, Review) {
  folded = folding_of(menu.orders[number].crepe, moves).bundle
  (folded, menu.orders[number].review(folded))
}

test "a stack that's too thick costs a star, though it's narrower than a morsel" {
  // Little Pip can manage seven layers.
  (folded, judged) = folded_order(6, [fold(246, 9), fold(6, -8), fold(83, -6)])
  expect folded.stack_depth_at(point(-9.0, -5.0)) == 8
  expect judged.tastes.last()?.bite.thickness() == 8 and judged.stars() == 2
}

test "a sliver of spread that lies between the morsels is tasted" {
  // The second bite has about 50 mm² of caramel.
  (folded, judged) = folded_order(7, [fold(139, 13), fold(341, 70), fold(82, 14), fold(36, -34)])
  expect Cut(folded, Pose(origin: point(-18.0, -103.0))).fillings_shown_at(0.0).has(:caramel)
  expect judged.tastes[1].missing.is_empty() and judged.stars() == 3
}

test "a bite that has a sliver of spread isn't dry" {
  (folded, judged) = folded_order(2, [fold(194, -2), fold(105, -1), fold(59, 1)])
  expect Cut(folded, Pose(origin: point(98.0, -94.0))).fillings_shown_at(0.0) == [:pistachio]
  expect judged.tastes[2].missing == [:strawberry] and not judged.tastes[2].is_dry
}

// How many pieces of a fruit have been eaten after each bite.
fn tallies(judged: Review, fruit: Filling) -> List<Int> {
  List.filled_by(
    judged.tastes.size,
    last => judged.tastes[..=last].sum(each => each.bite.amount_of(fruit)),
  )
}

test "a bite through most of a slice has banana, though the tally counts that slice later" {
  (_, judged) = folded_order(0, [fold(280, 6), fold(344, -8), fold(222, -4)])
  expect tallies(judged, :banana) == [0, 3, 5, 10, 12, 13]
  expect judged.tastes.all(each => each.missing.is_empty()) and judged.stars() == 3
}

test "a bite that has only parts of slices of kiwi isn't dry" {
  (_, judged) = folded_order(1, [fold(45, 0), fold(135, 0), fold(180, 0)])
  expect not judged.tastes[0].is_dry and judged.tastes[0].missing == [:chocolate, :cream, :jam]
  expect judged.tastes.map(each => each.is_full()) == [false, true, true, true, true, true]
  expect judged.stars() == 2 and tallies(judged, :kiwi).last() == 8
}

test "half a square millimeter of strawberry is tasted, and a bite with none is still dry" {
  (_, judged) = folded_order(2, eighth)
  expect judged.tastes[0].missing.is_empty() and judged.tastes[1].missing == [:pistachio]
  expect judged.tastes[2].is_dry
  expect judged.tastes.count(each => each.is_full()) == 4 and judged.tastes.size == 6
  expect judged.stars() == 2
}
