import ../geometry/polygon

test "an order is found for each seed, with at least two fillings, all on the crepe" {
  set_time_limit(120s)
  for seed in 0..20 {
    offered = from_seed(seed) else panic("no order was found for seed {seed}")
    expect offered.crepe.fillings().size >= 2
    for topping in offered.crepe.toppings {
      expect topping.outline.all(corner => polygon.contains(crepe.rim, corner))
    }
  }
}

expect from_seed(1)?.crepe != from_seed(2)?.crepe

// The last figure changes if any topping moves.
fn fingerprint(seed: Int) -> (order.Customer, List<Filling>, F64) {
  offered = from_seed(seed) else panic("no order was found for seed {seed}")
  layout = offered.crepe.toppings.sum(each => each.center.x + 2.0 * each.center.y)
  (offered.customer, offered.crepe.fillings(), layout.round())
}

test "a seed that a browser has kept still gives the same order" {
  expect fingerprint(1) == (:amara, [:cream, :pistachio, :banana], -992.0)
  expect fingerprint(2) == (:odile, [:pistachio, :blueberry], -910.0)
  expect fingerprint(3) == (:amara, [:jam, :strawberry], -522.0)
}
