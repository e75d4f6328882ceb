import ../geometry/plane { point }
import ./cook

test "every morsel of batter is on the crepe, and each quarter has its share" {
  morsels = Crepe {}.morsels()
  expect morsels.size == 3000
  expect morsels.all(morsel => polygon.contains(rim, morsel.home))
  expect 745 <= morsels.count(morsel => morsel.home.x > 0.0 and morsel.home.y > 0.0) <= 755
}

test "a spread has morsels in proportion to its area" {
  // A circle of half the radius covers a quarter of the crepe.
  cooked = Crepe { toppings: [cook.dollop(:jam, point(40.0, 20.0), 75.0, 75.0)] }
  expect 740 <= cooked.morsels().count(morsel => morsel.filling() == :jam) <= 760
}

test "each piece is one morsel with a number of its own, even if two lie on the same spot" {
  cooked = Crepe { toppings: cook.pieces(:kiwi, [(10, 20), (10, 20)]) }
  expect cooked.morsels().filter(morsel => morsel.stuff != :batter) == [
    Morsel { home: point(10.0, 20.0), stuff: :piece(:kiwi, 0) },
    Morsel { home: point(10.0, 20.0), stuff: :piece(:kiwi, 1) },
  ]
}

test "each filling is listed once" {
  toppings = cook.pieces(:banana, [(0, 0), (30, 0)]) + [cook.swoosh(:cream, 90.0, 20.0, 0.0, 90.0)]
  expect Crepe { toppings }.fillings() == [:cream, :banana]
}
