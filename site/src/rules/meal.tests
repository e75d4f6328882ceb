import ../geometry/plane { Line, point }
import ./menu
import ./samples { eighth_of }

expect Meal.serve(menu.orders[0], Bundle(menu.orders[0].crepe)) is none

test "by the last bite, every piece and every morsel of spread has been eaten" {
  for asked in menu.orders {
    var folded = Bundle(asked.crepe)
    for crease in asked.chef_folds { folded = folded.folded(crease) }
    var meal = Meal.serve(asked, folded) else panic("the chef's bundle should fit")
    expect Filling.all.all(filling => meal.amount_eaten(filling) == 0)

    // This is more bites than any cone has.
    for _ in 0..10 { meal.take_bite() }
    for filling in asked.crepe.fillings() {
      expect meal.amount_eaten(filling) == meal.amount_cooked(filling)
      if filling.comes_in_pieces() {
        expect meal.amount_eaten(filling)
          == asked.crepe.toppings.count(each => each.filling == filling)
      }
    }
  }
}

// An eighth fits the cone. Each further crease is near its middle, and makes part of it thicker.
fn serve_thickened(asked: Order, creases: [(u8, i8)]) -> Meal? {
  var folded = eighth_of(asked.crepe)
  for (turn, offset) in creases.first_items(3) {
    crease = Line.facing(F64(turn) * 37.0, F64(offset) / 2.0).moved(point(-40.0, -90.0))
    folded = folded.folded(crease) catch :misses_the_crepe { continue }
  }

  Meal.serve(asked, folded)
}

test "the saucer has each bite so far that's over the limit, and skipping ends the same way" (
  number: u8,
  creases: List<(u8, i8)>,
) {
  asked = menu.orders[number % menu.orders.size]
  var meal = serve_thickened(asked, creases) else return
  var expected = List<Size>(), skips = List<Meal>()
  for i, taste in copy meal.review.tastes {
    expect meal.wads() == expected
    var skipped = copy meal
    skipped.finish()
    skips.push(skipped)
    meal.take_bite()
    if taste.bite.thickness() > asked.customer.jaw { expected.push(i) }
  }

  expect meal.wads() == expected and skips.all(skipped => skipped == meal)
}

test "every piece is eaten once, however thick its bite, and a wad's spreads aren't" (
  number: u8,
  creases: List<(u8, i8)>,
) {
  asked = menu.orders[number % menu.orders.size]
  var meal = serve_thickened(asked, creases) else return
  meal.finish()
  for filling in asked.crepe.fillings() {
    in_wads = meal.wads().sum(index => meal.review.tastes[index].bite.amount_of(filling))
    if filling.comes_in_pieces() {
      expect meal.amount_eaten(filling)
        == asked.crepe.toppings.count(each => each.filling == filling)
      expect meal.amount_picked_out(filling) == in_wads
    } else {
      expect meal.amount_eaten(filling) + in_wads == meal.amount_cooked(filling)
      expect meal.amount_picked_out(filling) == 0
    }
  }
}

// The generated meals include some with both kinds of bite.
expect serve_thickened(menu.orders[4], [(2, 100)]) is some(meal)
  and meal.review.tastes.any(taste => taste.is_too_thick)
  and meal.review.tastes.any(taste => not taste.is_too_thick)
