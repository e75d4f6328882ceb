import ../geometry/polygon

test "the chef's folds earn three stars on every order" {
  for each in orders {
    expect (each.title, each.chef_review()?.stars() else 0) == (each.title, 3)
  }
}

test "every topping lies on its crepe" {
  for each in orders {
    for topping in each.crepe.toppings {
      expect topping.outline.all(corner => polygon.contains(crepe.rim, corner))
    }
  }
}

expect Set.of(orders.map(each => each.title)).size == orders.size
