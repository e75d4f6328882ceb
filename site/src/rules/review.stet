// Judges a bundle as a customer would.
import ./bite { Bite }
import ./bundle { Bundle }
import ./cone { Cone, Fit }

import ./crepe { Crepe, Morsel }
import ./filling { Filling }
import ./mess { Smear }

// What a customer makes of one bite. A dry one has no filling at all.
pub data Taste { bite: Bite, missing: List<Filling>, is_dry: Bool, is_too_thick: Bool }

spec fn holds(mouthful: Bite, filling: Filling) -> Bool {
  (any placed in mouthful.contents { placed.morsel.filling() == filling })
    or any found in mouthful.probes { found.fillings.has(filling) }
}

// `jaw` is the most layers that the customer can bite through in comfort.
pub fn taste(take mouthful: Bite, wanted: [Filling], jaw: Int) -> Taste {
  require jaw >= 0
  claim identical(result.bite, mouthful)
  claim every filling: Filling {
    result.missing.has(filling) == (wanted.has(filling) and not holds(mouthful, filling))
  }

  claim result.is_dry == every filling: Filling { not holds(mouthful, filling) }
  claim result.is_too_thick == mouthful.is_deeper_than(jaw)

  Taste {
    missing: wanted.filter(filling => not mouthful.has(filling)),
    is_dry: Filling.all.all(filling => not mouthful.has(filling)),
    is_too_thick: mouthful.thickness() > jaw,
    bite: mouthful,
  }
}

pub fn Taste.is_full(self) -> Bool { @missing.is_empty() }
pub fn Taste.is_perfect(self) -> Bool { @is_full() and not @is_too_thick }

// Each piece of fruit has to be eaten, so those in a wad don't go on the saucer with it.
pub fn Taste.picked_out(self) -> List<Filling> {
  claim every filling: Filling {
    result.count(piece => piece == filling)
      == if @is_too_thick and filling.comes_in_pieces() { @bite.amount_of(filling) } else { 0 }
  }

  var pieces = List<Filling>()
  if not @is_too_thick { return pieces }
  for placed in @bite.contents {
    if placed.morsel.filling() is some(filling) and filling.comes_in_pieces() {
      pieces.push(filling)
    }
  }

  pieces
}

pub fn Taste.amount_eaten(self, filling: Filling) -> Int {
  if @is_too_thick {
    @picked_out().count(piece => piece == filling)
  } else {
    @bite.amount_of(filling)
  }
}

pub type Review {
  pub readonly fit: Fit,
  pub readonly smears: List<Smear>,
  pub readonly tastes: List<Taste>,
}

pub fn Review.new(folded: Bundle, paper: Cone, jaw: Int) -> Review {
  require jaw >= 0

  // Every smear and every bite is reported.
  claim identical(result.smears, mess.smears(folded))
  claim identical(result.tastes.map(judged => judged.bite), bite.bites(folded, result.fit))

  claim every morsel: Morsel {
    result.tastes.sum(judged => bite.copies_in(judged.bite.contents, morsel))
      == folded.cooked.count_of(morsel)
  }

  // Each bite is judged against all the crepe's fillings, and this customer's jaw.
  claim every judged in result.tastes {
    identical(judged, taste(judged.bite, folded.crepe.fillings(), jaw))
  }

  claim result.fit.cone == paper and identical(result.fit, paper.fit(folded.corners()))
  claim if result.fit.is_inside() {
    every layer in folded.layers { result.fit.holds(layer.outline) }
  }

  // The stars are given for just what the game asks, and for nothing less.
  claim result.is_full() == every judged in result.tastes {
    every topping in folded.crepe.toppings { holds(judged.bite, topping.filling) }
  }

  claim result.is_tender() == every judged in result.tastes { not judged.bite.is_deeper_than(jaw) }

  fit = paper.fit(folded.corners())
  proof holds_each_layer(fit, folded)
  wanted = folded.crepe.fillings()
  var tastes = List<Taste>()
  for mouthful in take bite.bites(folded, fit) {
    invariant every judged in tastes {
      judged.is_full()
        == every topping in folded.crepe.toppings { holds(judged.bite, topping.filling) }
    }

    proof full_has_every_topping(mouthful, folded.crepe, jaw)
    tastes.push(taste(mouthful, wanted, jaw))
  }

  Review { fit, smears: mess.smears(folded), tastes }
}

proof fn full_has_every_topping(mouthful: Bite, flat: Crepe, jaw: Int) {
  require jaw >= 0
  claim taste(mouthful, flat.fillings(), jaw).is_full()
    == every topping in flat.toppings { holds(mouthful, topping.filling) }

  missing = taste(mouthful, flat.fillings(), jaw).missing
  prove if missing.size > 0 { missing.has(missing[0]) }
}

proof fn holds_each_layer(fit: Fit, folded: Bundle) {
  claim if fit.holds(folded.corners()) {
    every layer in folded.layers { fit.holds(layer.outline) }
  }
}

pub fn Review.is_clean(self) -> Bool { @smears.is_empty() }
pub fn Review.is_full(self) -> Bool { @tastes.all(judged => judged.is_full()) }
pub fn Review.is_tender(self) -> Bool { @tastes.all(judged => not judged.is_too_thick) }

// A bundle that fits earns a star for each of those three.
pub fn Review.stars(self) -> Int {
  claim 0 <= result <= 3
  claim result
    == if @fit.reach <= @fit.cone.length {
      [@smears.is_empty(), @is_full(), @is_tender()].count(is_met => is_met)
    } else {
      0
    }

  if not @fit.is_inside() { return 0 }
  Int(@is_clean()) + Int(@is_full()) + Int(@is_tender())
}
