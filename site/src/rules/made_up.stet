// Makes up an order. It starts from a way of folding, and works backward to where the fillings have
// to go. That's only a proposal, which is kept if the chef's folds really do earn three stars.
import random { Rng }
import ../geometry/plane { Point, polar }
import ./bite { Bite }
import ./cook
import ./crepe { Crepe, Topping }
import ./filling { Filling }
import ./menu
import ./order { Order }

pub const title = "Cook's Whim"

const most_attempts = 40
const dollop_radius = 25.0

// Toppings stay this far from the rim.
const bare_rim = 12.0

// It's none if every attempt fails, though nearly every one succeeds. The browser keeps just the
// seed, so a change to what a seed gives would swap a player's order for another.
pub fn from_seed(seed: Int) -> Order? {
  claim if result is some(offered) {
    offered.chef_review() is some(judged) and judged.stars() == 3 and offered.seed == seed
  }

  var rng = random.new(seed)
  for _ in 0..most_attempts {
    proposal = Order { ..(propose(edit rng) else continue), seed }
    if proposal.chef_review() is some(judged) and judged.stars() == 3 { return proposal }
  }

  none
}

fn propose(edit rng: Rng) -> Order? {
  model = try rng.choice(menu.orders)
  turn = 360.0 * rng.float()
  plain = Order {
    ..model,
    title,
    request: "Whatever the cook feels like. I'm sure you'll make it work.",
    crepe: Crepe {},
    chef_folds: model.chef_folds.map(crease => crease.turned(turn)),
  }

  bites = (try plain.chef_review()).tastes.map(taste => taste.bite)
  Order { ..plain, crepe: Crepe { toppings: try garnish(edit rng, bites) } }
}

// Each filling keeps to a side of the crepe as far as it can, which makes the result patchy.
fn garnish(edit rng: Rng, bites: [Bite]) -> List<Topping>? {
  spreads = rng.sample(Filling.all.filter(each => not each.comes_in_pieces()), 1 + rng.below(2))
  fillings = spreads + rng.sample(Filling.all.filter(each => each.comes_in_pieces()), 1)
  heading = 360.0 * rng.float()
  var toppings = List<Topping>()
  for i, filling in fillings {
    side = polar(90.0, heading + 360.0 * F64(i) / F64(fillings.size))
    for _ in 0..(if filling.comes_in_pieces() { 2 } else { 1 }) {
      for mouthful in bites {
        toppings.push(try topping_for(mouthful, filling, side, toppings))
      }
    }
  }

  toppings
}

// Finds room for a filling, on a part of the crepe that will end up near the middle of this bite.
fn topping_for(mouthful: Bite, filling: Filling, side: Point, others: [Topping]) -> Topping? {
  middle = mouthful.middle()
  homes = mouthful.contents
    .filter(placed => placed.spot.distance_to(middle) < 24.0)
    .map(placed => placed.morsel.home)
    .filter(home => has_room(home, filling, others))
  home = try homes.min_by(each => each.distance_to(side).to_int_clamped())
  if filling.comes_in_pieces() { return crepe.piece(filling, home) }
  cook.dollop(filling, home, dollop_radius, dollop_radius)
}

// Dollops of the same spread may run together.
fn has_room(home: Point, filling: Filling, others: [Topping]) -> Bool {
  home.length() + radius_of(filling) < crepe.radius - bare_rim and others.all(other => {
    (other.filling == filling and not filling.comes_in_pieces())
      or other.center.distance_to(home) > radius_of(other.filling) + radius_of(filling) + 3.0
  })
}

fn radius_of(filling: Filling) -> F64 { filling.piece_radius else dollop_radius }
