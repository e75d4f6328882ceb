import ./menu

expect Meal.serve(menu.orders[0], Bundle(menu.orders[0].crepe)) is none

test "by the last bite, every piece and every morsel of spread has been eaten" {
  for asked in menu.orders {
    var folded = Bundle(asked.crepe)
    for crease in asked.chef_folds { folded = folded.folded(crease) }
    var meal = Meal.serve(asked, folded) else panic("the chef's bundle should fit")
    expect Filling.all.all(filling => meal.amount_eaten(filling) == 0)

    // This is more bites than any cone has.
    for _ in 0..10 { meal.take_bite() }
    for filling in asked.crepe.fillings() {
      expect meal.amount_eaten(filling) == meal.amount_cooked(filling)
      if filling.comes_in_pieces() {
        expect meal.amount_eaten(filling)
          == asked.crepe.toppings.count(each => each.filling == filling)
      }
    }
  }
}
