import ../geometry/polygon
import ./bundle { Bundle }

test "the chef's folds earn three stars on every order" {
  for each in orders {
    var folded = Bundle(each.crepe)
    for crease in each.chef_folds { folded = folded.folded(crease) }
    expect (each.title, each.review(folded).stars()) == (each.title, 3)
  }
}

test "every topping lies on its crepe" {
  for each in orders {
    for topping in each.crepe.toppings {
      expect topping.outline.all(corner => polygon.contains(crepe.rim, corner))
    }
  }
}

expect Set.of(orders.map(each => each.title)).size == orders.size
