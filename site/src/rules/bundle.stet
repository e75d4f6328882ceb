// A crepe at any stage of being folded.
import ../geometry/plane { Line, Point, Pose }
import ../geometry/polygon
import ./crepe { Crepe, Morsel }
import ./filling { Filling }
import ./layer { Layer, is_in_stack }

// Each fold can double the layers, so without a limit the page would grind to a halt.
pub const most_layers = 128

pub type Refusal = misses_the_crepe | too_many_layers

pub spec fn copies_in(layers: [Layer], morsel: Morsel) -> Int {
  layers.sum(layer => layer.morsels.count_of(morsel))
}

// The layers go from the table up. `cooked` is what the cook handed over.
pub type Bundle {
  pub readonly crepe: Crepe,
  pub readonly cooked: List<Morsel>,
  pub readonly layers: List<Layer>,
}
  // No morsel of crepe or of filling is ever created or lost.
  claim identical(@cooked, @crepe.morsels())
  claim every morsel: Morsel { copies_in(@layers, morsel) == @cooked.count_of(morsel) }
  claim 1 <= @layers.size <= 128

pub fn Bundle.new(flat: Crepe) -> Bundle {
  claim identical(result.crepe, flat) and identical(result.cooked, flat.morsels())

  cooked = flat.morsels()
  Bundle {
    crepe: flat,
    cooked,
    layers: [Layer { outline: crepe.rim, pose: Pose(), morsels: cooked }],
  }
}

// Lifts all that's in front of the crease, and lays it on top of the rest.
pub fn Bundle.folded(self, crease: Line) -> Bundle {
  claim if succeeds {
    identical(result.crepe, @crepe) and identical(result.cooked, @cooked)
  }

  // Any line will do, if it has crepe on both sides and leaves at most 128 parts.
  spec parts = split(@layers, crease)
  claim succeeds == (parts.0.size > 0 and parts.1.size > 0 and parts.0.size + parts.1.size <= 128)

  (resting, lifted) = split(@layers, crease)
  if resting.is_empty() or lifted.is_empty() { fail Refusal.misses_the_crepe }
  if resting.size + lifted.size > most_layers { fail Refusal.too_many_layers }
  Bundle { crepe: copy @crepe, cooked: copy @cooked, layers: resting + flipped(lifted, crease) }
}

pub fn Bundle.turned_over(self) -> Bundle {
  claim identical(result.crepe, @crepe) and identical(result.cooked, @cooked)

  Bundle { crepe: copy @crepe, cooked: copy @cooked, layers: flipped(@layers, @spine()) }
}

// The line down the middle, about which the bundle is turned over.
pub fn Bundle.spine(self) -> Line { Line.facing(0.0, polygon.bounds(@corners()).center().x) }

pub fn Bundle.corners(self) -> List<Point> { @layers.flat_map(layer => layer.outline) }

// How many layers are stacked all round this spot. One whose edge is there isn't counted.
pub fn Bundle.stack_depth_at(self, spot: Point) -> Int {
  @layers.count(layer => is_in_stack(layer.outline, spot))
}

// The fillings at this spot, on any layer that covers it. So near an edge, there can be a filling
// where `stack_depth_at` finds no layer.
pub fn Bundle.fillings_covering(self, spot: Point) -> List<Filling> {
  claim every filling: Filling {
    result.has(filling) == any topping in @crepe.toppings {
      topping.filling == filling and any layer in @layers {
        layer.covers(spot) and polygon.contains(topping.outline, layer.pose.to_own(spot))
      }
    }
  }

  homes = @layers.filter(layer => layer.covers(spot)).map(layer => layer.pose.to_own(spot))
  Filling.all.filter(filling => @crepe.toppings.any(topping => {
    topping.filling == filling and homes.any(home => polygon.contains(topping.outline, home))
  }))
}

// Returns the parts of the layers that are behind the crease, and the parts that are in front.
pub fn split(layers: [Layer], crease: Line) -> (List<Layer>, List<Layer>) {
  claim every morsel: Morsel {
    copies_in(result.0, morsel) + copies_in(result.1, morsel) == copies_in(layers, morsel)
  }

  var behind = List<Layer>(), in_front = List<Layer>()
  for layer in layers {
    halves = layer.split(crease)
    if halves.behind is some(half) { behind.push(half) }
    if halves.in_front is some(half) { in_front.push(half) }
  }

  (behind, in_front)
}

// A stack that's swung over a line lands mirrored, with its top layer at the bottom.
pub fn flipped(layers: [Layer], hinge: Line) -> List<Layer> {
  claim every morsel: Morsel { copies_in(result, morsel) == copies_in(layers, morsel) }

  layers.map(layer => layer.mirrored(hinge)).reversed()
}
