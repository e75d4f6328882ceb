// A filling is either spread on, or comes in pieces of the given radius.
pub table Filling | label: Str   | piece_radius: F64? {
  chocolate       | "chocolate"  | none
  cream           | "cream"      | none
  jam             | "jam"        | none
  pistachio       | "pistachio"  | none
  caramel         | "caramel"    | none
  banana          | "banana"     | 12.0
  strawberry      | "strawberry" | 11.0
  blueberry       | "blueberry"  | 6.5
  kiwi            | "kiwi"       | 12.0
}

pub fn Filling.comes_in_pieces(self) -> Bool { @piece_radius is not none }
