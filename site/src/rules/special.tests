import ../geometry/polygon

test "an order is found for each seed, with at least two fillings, all on the crepe" {
  set_time_limit(120s)
  for seed in 0..20 {
    invented = invent(seed) else panic("no order was found for seed {seed}")
    expect invented.crepe.fillings().size >= 2
    for topping in invented.crepe.toppings {
      expect topping.outline.all(corner => polygon.contains(crepe.rim, corner))
    }
  }
}

expect invent(1) != invent(2)
