// What a customer asks for.
import ../geometry/plane { Line }
import ./bundle { Bundle }
import ./cone { Cone }
import ./crepe { Crepe }
import ./mess
import ./review { Review }

// `jaw` is the most layers that a customer can bite through in comfort.
pub table Customer | label: Str       | jaw: Size {
  odile            | "Odile"          | 12
  bastien          | "Bastien"        | 12
  amara            | "Amara"          | 10
  pip              | "Little Pip"     | 7
  kenji            | "Kenji"          | 14
  rose             | "Grandma Rose"   | 9
  tomas            | "Tomás"          | 12
  critic           | "Madame Verdier" | 10
}

// `chef_folds` is one way to earn three stars. Only an order that the cook made up has a `seed`,
// from which it can be made up again.
pub data Order {
  title: Text,
  customer: Customer,
  request: Text,
  cone: Cone,
  crepe: Crepe,
  chef_folds: List<Line>,
  seed: Int? = none,
}

// Two orders are the same just when these are equal. Made-up orders all share one title.
pub type OrderId = on_menu(title: Text) | made_up(seed: Int)

pub fn Order.id(self) -> OrderId {
  if @seed is some(number) { :made_up(number) } else { :on_menu(@title) }
}

pub fn Order.is_made_up(self) -> Bool { @seed is not none }

pub fn Order.review(self, folded: Bundle) -> Review {
  claim result.fit.cone == @cone and identical(result.smears, mess.smears(folded))
  claim result.is_tender()
    == every judged in result.tastes { not judged.bite.is_deeper_than(@customer.jaw) }

  Review(folded, @cone, @customer.jaw)
}

// The bites take far longer to judge than the fit does, so this looks at that first.
pub fn Order.stars_if_turned(self, folded: Bundle) -> Int {
  claim if @review(folded.turned_over()) returns judged { result == judged.stars() }

  turned = folded.turned_over()
  if @cone.fit(turned.corners()).is_inside() { @review(turned).stars() } else { 0 }
}

// It's none if one of the chef's folds can't be made.
pub fn Order.chef_review(self) -> Review? {
  var folded = Bundle(@crepe)
  for crease in @chef_folds {
    folded = folded.folded(crease) catch _ { return none }
  }

  @review(folded)
}
