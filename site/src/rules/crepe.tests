import ../geometry/plane { point }
import ./cook

test "every morsel of batter is on the crepe, and each quarter has its share" {
  morsels = Crepe {}.morsels()
  expect morsels.size == 3000
  expect morsels.all(morsel => polygon.contains(rim, morsel.home))
  expect 745 <= morsels.count(morsel => morsel.home.x > 0.0 and morsel.home.y > 0.0) <= 755
}

test "a spread has morsels in proportion to its area" {
  // A circle of half the radius covers a quarter of the crepe.
  cooked = Crepe { toppings: [cook.dollop(:jam, point(40.0, 20.0), 75.0, 75.0)] }
  expect 740 <= cooked.morsels().count(morsel => morsel.filling() == :jam) <= 760
}

test "each piece is one morsel with a number of its own, even if two lie on the same spot" {
  cooked = Crepe { toppings: cook.pieces(:kiwi, [(10, 20), (10, 20)]) }
  expect cooked.morsels().filter(morsel => morsel.stuff != :batter) == [
    Morsel { home: point(10.0, 20.0), stuff: :piece(:kiwi, 0) },
    Morsel { home: point(10.0, 20.0), stuff: :piece(:kiwi, 1) },
  ]
}

test "each filling is listed once" {
  toppings = cook.pieces(:banana, [(0, 0), (30, 0)]) + [cook.swoosh(:cream, 90.0, 20.0, 0.0, 90.0)]
  expect Crepe { toppings }.fillings() == [:cream, :banana]
}

// A spot is inside if the outline goes once round it. The real code counts crossings instead.
fn is_surrounded(spot: Point, outline: [Point]) -> Bool {
  var turned = 0.0
  for i, corner in outline {
    (from, to) = (corner - spot, outline[(i + 1) % outline.size] - spot)
    turned += from.quarter_turn().dot(to).atan2(from.dot(to))
  }

  turned.abs() > 3.0
}

test "a spread has the morsels that its outline surrounds, out to the rim and under another" (
  start: u8,
  sweep: u8,
) {
  from = F64(start) * 7.0
  toppings = [
    cook.swoosh(:jam, 126.0, 22.0, from, from + 40.0 + F64(sweep)),
    cook.dollop(:cream, polar(110.0, from + 20.0), 35.0, 20.0, degrees: F64(sweep)),
  ]
  morsels = Crepe { toppings }.morsels()
  batter = morsels.filter(morsel => morsel.stuff == :batter).map(morsel => morsel.home)
  for topping in toppings {
    expect morsels.filter(morsel => morsel.filling() == topping.filling).map(morsel => morsel.home)
      == batter.filter(home => is_surrounded(home, topping.outline))
  }
}

test "no spot of the crepe is more than 5 mm from a morsel" {
  homes = Crepe {}.morsels().map(morsel => morsel.home)
  for distance in 0..=148 by 4 {
    for degrees in 0..360 by 2 {
      spot = polar(F64(distance), F64(degrees))
      expect homes.any(home => home.distance_to(spot) <= 5.0)
    }
  }
}
