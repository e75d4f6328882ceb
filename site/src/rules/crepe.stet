// A crepe as the cook hands it over: flat, with its center at the origin and its fillings on top.
import ../geometry/plane { Point, polar }
import ../geometry/polygon
import ./filling { Filling }

pub const radius = 150.0
pub const rim = polygon.regular(Point {}, radius, 72)

// The batter is divided into this many morsels, so each stands for about 5 mm by 5 mm.
pub const batter_morsels = 3000

// One patch of a spread, or one piece of fruit.
pub data Topping { filling: Filling, center: Point, outline: List<Point> }

pub fn piece(filling: Filling, center: Point) -> Topping {
  size = filling.piece_radius else panic("a spread has no pieces")
  Topping { filling, center, outline: polygon.regular(center, size, 24) }
}

// A piece is known by its position in the list of toppings.
pub type Stuff = batter | spread(Filling) | piece(Filling, number: Int)

// The smallest thing that can be folded or eaten. `home` is where it was on the flat crepe. A piece
// of fruit is a single morsel, so it goes whole to wherever its center goes.
pub data Morsel { home: Point, stuff: Stuff }

pub fn Morsel.filling(self) -> Filling? {
  match @stuff {
    :batter => none
    :spread(filling) | :piece(filling, _) => filling
  }
}

pub data Crepe { toppings: List<Topping> = [] }

// The fillings that are on it, in the order of the table.
pub fn Crepe.fillings(self) -> List<Filling> {
  claim every filling: Filling {
    result.has(filling) == any topping in @toppings { topping.filling == filling }
  }

  Filling.all.filter(filling => @toppings.any(topping => topping.filling == filling))
}

pub fn Crepe.morsels(self) -> List<Morsel> {
  var morsels = morsel_homes.map(home => Morsel { home, stuff: :batter })
  for number, topping in @toppings { morsels.append(topping.morsels(number)) }

  morsels
}

fn Topping.morsels(self, number: Int) -> List<Morsel> {
  if @filling.comes_in_pieces() {
    return [Morsel { home: @center, stuff: :piece(@filling, number) }]
  }

  morsel_homes
    .filter(home => polygon.contains(@outline, home))
    .map(home => Morsel { home, stuff: :spread(@filling) })
}

// The morsels lie like a sunflower's seeds. Those are evenly spread but never in rows, so no
// direction of fold is treated differently from another.
const golden_angle = 137.50776405
const morsel_homes = List.filled_by(batter_morsels, seed_position)

fn seed_position(index: Size) -> Point {
  turn = F64(index) + 0.5
  polar(
    (radius - 0.5) * (turn / F64(batter_morsels)).sqrt(),
    (turn * golden_angle).floor_mod(360.0),
  )
}
