// What the tests share: crepes, written and generated folds, and a slow model of folding.
import random { Rng }
import ../geometry/plane { Line, Point, point }
import ../geometry/polygon
import ./bundle { Bundle }
import ./cook
import ./crepe { Crepe }
import ./folding { Folding, Move }
import ./menu
import ./order { Order }

// Chocolate is on the left, cream is at the bottom right, and three bananas are at the top right.
pub fn sample_crepe() -> Crepe {
  spreads = [
    cook.dollop(:chocolate, point(-75.0, 0.0), 40.0, 80.0),
    cook.dollop(:cream, point(70.0, 70.0), 30.0, 30.0),
  ]
  Crepe { toppings: spreads + cook.pieces(:banana, [(30, -60), (70, -30), (90, -80)]) }
}

pub fn order_named(title: Str) -> Order {
  menu.orders.first_where(each => each.title == title) else panic("that isn't on the menu")
}

// A fold as the chef's are written: the direction that its crease faces, and its offset.
pub fn fold(degrees: Int, offset: Int) -> Move { :fold(Line.facing(F64(degrees), F64(offset))) }

// The right goes over the left, the bottom over the top, and then that quarter is halved. Its tip
// is at the origin, and it lies between 225° and 270°.
pub const eighth: List<Move> = [fold(0, 0), fold(90, 0), fold(135, 0)]

pub fn folding_of(flat: Crepe, moves: [Move]) -> Folding {
  Folding.replay(flat, moves) else panic("those moves can't be made")
}

pub fn eighth_of(flat: Crepe) -> Bundle { folding_of(flat, eighth).bundle }

// A fold's offset is from the middle of the bundle, so that it seldom misses. Plain folds are at
// multiples of 15°, so their edges often coincide. One that's askew is at an odd angle, as a
// player's is.
pub type Step = fold(turn: u8, offset: i8) | fold_askew(turn: u8, offset: i8) | turn_over

// What a step did. Everything in front of the line was flipped over it, or else the whole bundle
// was.
pub data Flip { line: Line, is_whole: Bool }

pub data Sample { bundle: Bundle, flips: List<Flip> }

pub fn Sample.moves(self) -> List<Move> {
  @flips.map(flip => if flip.is_whole { Move.turn_over } else { Move.fold(flip.line) })
}

pub fn fold_sample(steps: [Step]) -> Sample { fold_crepe(sample_crepe(), steps) }

pub fn fold_crepe(flat: Crepe, steps: [Step]) -> Sample {
  var folded = Bundle(flat), flips = List<Flip>()
  for step in steps.first_items(6) {
    if crease_for(step, folded) is some(line) {
      folded = folded.folded(line) catch :misses_the_crepe { continue }
      flips.push(Flip { line, is_whole: false })
    } else {
      flips.push(Flip { line: folded.spine(), is_whole: true })
      folded = folded.turned_over()
    }
  }

  Sample { bundle: folded, flips }
}

fn crease_for(step: Step, folded: Bundle) -> Line? {
  (degrees, shift) = match step {
    :fold(turn, offset) => (F64(turn) * 15.0, F64(offset))
    :fold_askew(turn, offset) => (F64(turn) * 137.5078 + 21.4142, F64(offset) * 0.3183)
    :turn_over => return none
  }

  middle = polygon.bounds(folded.corners()).center()
  Line.facing(degrees, Line.facing(degrees, 0.0).height_of(middle) + shift)
}

// Makes a straight edge on each side of a morsel, and folds those in until they meet on top of it.
// A third edge may follow them. Each crease is out by one of `misses`.
pub fn seam_on_a_morsel(edit rng: Rng, misses: [F64]) -> Sample {
  var sample = fold_sample([Step.fold_askew(u8(rng.below(256)), 100)].first_items(rng.below(2)))
  cooked = sample.bundle.cooked
  spot = landing(sample.flips, cooked[rng.below(cooked.size)].home).0
  degrees = 15.0 * F64(rng.below(24))
  for side in 0..2 + rng.below(2) {
    facing = Line.facing(degrees + 180.0 * F64(side), 0.0)
    reach = F64(if side < 2 { 40 + rng.below(40) } else { 5 + rng.below(10) })
    for distance in [reach, reach / 2.0] {
      line = facing.slid(facing.height_of(spot) + distance + misses[rng.below(misses.size)])
      sample.bundle = sample.bundle.folded(line) catch :misses_the_crepe { continue }
      sample.flips.push(Flip { line, is_whole: false })
    }
  }

  sample
}

pub data Pierced { home: Point, is_face_up: Bool }

// What a pin would go through, from the table up. This knows nothing of layers. It takes back the
// last flip, and asks the same of the spot and of its mirror image.
pub fn pierce(flips: [Flip], spot: Point) -> List<Pierced> {
  flip = flips.last() else {
    if not polygon.contains(crepe.rim, spot) { return [] }
    return [Pierced { home: spot, is_face_up: true }]
  }

  if not flip.is_whole and flip.line.height_of(spot) > 0.0 { return [] }
  earlier = flips[..flips.size - 1]
  flipped = pierce(earlier, flip.line.mirror(spot))
    .reversed()
    .map(hole => Pierced { ..hole, is_face_up: not hole.is_face_up })
  if flip.is_whole { flipped } else { pierce(earlier, spot) + flipped }
}

// Where a spot of the flat crepe ends up, and whether it then faces up.
pub fn landing(flips: [Flip], home: Point) -> (Point, Bool) {
  var spot = home, is_face_up = true
  for flip in flips {
    if flip.is_whole or flip.line.height_of(spot) > 0.0 {
      (spot, is_face_up) = (flip.line.mirror(spot), not is_face_up)
    }
  }

  (spot, is_face_up)
}

// Spots all over the bundle and just beyond it, at odd distances so that none is on a crease.
pub fn grid_over(folded: Bundle, across: Size) -> List<Point> {
  box = polygon.bounds(folded.corners())
  step = (box.size() + point(4.1237, 4.7319)) / F64(across)
  List.filled_by(across * across, i => {
    box.low + point(step.x * F64(i % across) - 0.3719, step.y * F64(i / across) - 0.6173)
  })
}
