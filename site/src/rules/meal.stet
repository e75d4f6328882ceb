// A bundle that has been served, and how far the customer has got with it.
import ../geometry/plane { Point }
import ./bite
import ./bundle { Bundle }
import ./crepe { Morsel }
import ./filling { Filling }
import ./order { Order }
import ./review { Review, Taste }

pub type Meal {
  pub readonly bundle: Bundle,
  pub readonly review: Review,
  pub readonly bites_taken: Size,
}
  // Only a bundle that fits its cone is ever served.
  claim @review.fit.is_inside()
  claim every layer in @bundle.layers { @review.fit.holds(layer.outline) }
  claim @bites_taken <= @review.tastes.size
  // The bites have each morsel that was cooked, once.
  claim every morsel: Morsel {
    @review.tastes.sum(taste => bite.copies_in(taste.bite.contents, morsel))
      == @bundle.cooked.count_of(morsel)
  }

pub fn Meal.serve(asked: Order, folded: Bundle) -> Meal? {
  claim (result is none) == not asked.review(folded).fit.is_inside()

  claim if result is some(served) {
    identical(served.bundle, folded)
      and identical(served.review, asked.review(folded))
      and served.bites_taken == 0
  }

  // A bite is too thick just when it's over this customer's limit, and so not when it's at it.
  claim if result is some(served) {
    served.wads().is_empty() and every taste in served.review.tastes {
      taste.is_too_thick == taste.bite.is_deeper_than(asked.customer.jaw)
    }
  }

  judged = asked.review(folded)
  if not judged.fit.is_inside() { return none }
  Meal { bundle: folded, review: judged, bites_taken: 0 }
}

pub fn Meal.is_finished(self) -> Bool { @bites_taken == @review.tastes.size }

// No bite is skipped or taken twice.
pub fn Meal.take_bite(edit self) {
  claim identical(@review, old @review)
  claim @bites_taken == min(old @bites_taken + 1, @review.tastes.size)

  // Skipping to the end after a bite gives the same meal as skipping before it.
  claim identical(@at_end(), (old self).at_end())
  claim if @is_finished() { identical(self, (old self).at_end()) }

  if not @is_finished() { @bites_taken += 1 }
}

pub fn Meal.finish(edit self) {
  claim identical(@review, old @review) and @is_finished()
  claim identical(self, (old self).at_end())

  @bites_taken = @review.tastes.size
}

spec fn Meal.at_end(self) -> Meal { Meal { ..self, bites_taken: @review.tastes.size } }

pub fn Meal.tasted(self) -> [Taste] { @review.tastes[..@bites_taken] }

// The positions of the bites so far that were too thick, and so were torn off and not chewed.
pub fn Meal.wads(self) -> List<Size> {
  claim every i: Size {
    result.count_of(i) == if i < @bites_taken and @review.tastes[i].is_too_thick { 1 } else { 0 }
  }

  // The customer never leaves a bite that they'd have been delighted with, or one that's to come.
  claim every i in result { i < @bites_taken and not @review.tastes[i].is_perfect() }

  wads_among(@tasted())
}

// The wads that there will be once it's finished.
pub fn Meal.wads_at_end(self) -> List<Size> {
  claim identical(result, @at_end().wads())

  wads_among(@review.tastes)
}

fn wads_among(tastes: [Taste]) -> List<Size> {
  var found = List<Size>()
  for i, taste in tastes {
    if taste.is_too_thick { found.push(i) }
  }

  found
}

// The centers of the circles that the first few bites take.
pub fn Meal.mouths_of_first(self, count: Size) -> List<Point> {
  @review.tastes.first_items(count).flat_map(taste => taste.bite.mouths)
}

pub fn Meal.amount_eaten(self, filling: Filling) -> Int {
  // The saucer costs no fruit.
  claim if filling.comes_in_pieces() {
    result == @tasted().sum(taste => taste.bite.amount_of(filling))
  }

  @tasted().sum(taste => taste.amount_eaten(filling))
}

pub fn Meal.amount_picked_out(self, filling: Filling) -> Int {
  @tasted().sum(taste => taste.picked_out().count(piece => piece == filling))
}

pub fn Meal.amount_cooked(self, filling: Filling) -> Int {
  @bundle.cooked.count(morsel => morsel.filling() == filling)
}
