// A crepe as the cook hands it over: flat, with its center at the origin and its fillings on top.
import ../geometry/plane { Point, polar }
import ../geometry/polygon
import ./filling { Filling }

pub const radius = 150.0
pub const rim = polygon.regular(Point {}, radius, 72)

// The batter is divided into this many morsels, so each stands for about 5 mm by 5 mm.
pub const batter_morsels = 3000

// One patch of a spread, or one piece of fruit.
pub data Topping { filling: Filling, center: Point, outline: List<Point> }

pub fn piece(filling: Filling, center: Point) -> Topping {
  size = filling.piece_radius else panic("a spread has no pieces")
  Topping { filling, center, outline: polygon.regular(center, size, 24) }
}

// A piece is known by its position in the list of toppings.
pub type Stuff = batter | spread(Filling) | piece(Filling, number: Int)

// The smallest thing that can be folded or eaten. `home` is where it was on the flat crepe. A piece
// of fruit is a single morsel, so it's counted once, wherever its center goes.
pub data Morsel { home: Point, stuff: Stuff }

pub fn Morsel.filling(self) -> Filling? {
  match @stuff {
    :batter => none
    :spread(filling) | :piece(filling, _) => filling
  }
}

pub data Crepe { toppings: List<Topping> = [] }

// The fillings that are on it, in the order of the table.
pub fn Crepe.fillings(self) -> List<Filling> {
  claim every filling: Filling {
    result.has(filling) == any topping in @toppings { topping.filling == filling }
  }

  Filling.all.filter(filling => @toppings.any(topping => topping.filling == filling))
}

pub fn Crepe.morsels(self) -> List<Morsel> {
  // Each piece of fruit is exactly one morsel.
  claim every number, topping in @toppings {
    if topping.filling.comes_in_pieces() { pieces_numbered(number, result) == 1 }
  }

  // There are just the morsels that the picture shows, with none lost and none made up.
  claim every morsel: Morsel { result.count_of(morsel) == copies_drawn(@toppings, morsel) }

  var morsels = coat(morsel_homes, :batter)
  for at, topping in @toppings {
    invariant every morsel: Morsel {
      morsels.count_of(morsel) == copies_drawn(@toppings[..at], morsel)
    }

    invariant every number in 0..@toppings.size {
      pieces_numbered(number, morsels)
        == Int(number < at and @toppings[number].filling.comes_in_pieces())
    }

    morsels.append(topping.morsels(at, morsel_homes))
  }

  morsels
}

// Batter is at every home. A spread is at each home that's inside its outline, and a piece is at
// its own center.
spec fn copies_drawn(toppings: [Topping], morsel: Morsel) -> Int {
  match morsel.stuff {
    :batter => morsel_homes.count_of(morsel.home)
    :spread(_) => toppings.sum(topping => if is_spread_by(topping, morsel) {
      morsel_homes.count_of(morsel.home)
    } else {
      0
    })
    :piece(_, number) =>
      Int(0 <= number < toppings.size and is_piece(toppings[number], number, morsel))
  }
}

spec fn is_spread_by(topping: Topping, morsel: Morsel) -> Bool {
  not topping.filling.comes_in_pieces()
    and morsel.stuff == :spread(topping.filling)
    and polygon.contains(topping.outline, morsel.home)
}

spec fn is_piece(topping: Topping, number: Int, morsel: Morsel) -> Bool {
  topping.filling.comes_in_pieces()
    and morsel.stuff == :piece(topping.filling, number)
    and identical(morsel.home, topping.center)
}

spec fn pieces_numbered(number: Int, morsels: [Morsel]) -> Int {
  morsels.count(morsel => morsel.stuff is :piece(_, found) and found == number)
}

fn Topping.morsels(self, number: Int, homes: [Point]) -> List<Morsel> {
  claim every other: Int {
    pieces_numbered(other, result) == Int(other == number and @filling.comes_in_pieces())
  }

  claim every morsel: Morsel {
    result.count_of(morsel)
      == if is_spread_by(self, morsel) {
        homes.count_of(morsel.home)
      } else {
        Int(is_piece(self, number, morsel))
      }
  }

  if @filling.comes_in_pieces() {
    return [Morsel { home: @center, stuff: :piece(@filling, number) }]
  }

  coat(homes.filter(home => polygon.contains(@outline, home)), :spread(@filling))
}

fn coat(homes: [Point], stuff: Stuff) -> List<Morsel> {
  claim if stuff is not :piece(_, _) {
    every number: Int { pieces_numbered(number, result) == 0 }
  }

  claim every morsel: Morsel {
    result.count_of(morsel) == if morsel.stuff == stuff { homes.count_of(morsel.home) } else { 0 }
  }

  homes.map(home => Morsel { home, stuff })
}

// The morsels lie like a sunflower's seeds. Those are evenly spread but never in rows, so no
// direction of fold is treated differently from another.
const golden_angle = 137.50776405
const morsel_homes = List.filled_by(batter_morsels, seed_position)

fn seed_position(index: Size) -> Point {
  turn = F64(index) + 0.5
  polar(
    (radius - 0.5) * (turn / F64(batter_morsels)).sqrt(),
    (turn * golden_angle).floor_mod(360.0),
  )
}
