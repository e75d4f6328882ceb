// Finds the filling that's on an outside face of a bundle. This works on the outlines that are
// drawn, and not on morsels, so that even a hairline of chocolate is found.
import ../geometry/plane { Line, Point }
import ../geometry/polygon
import ./bundle { Bundle }
import ./crepe { Topping }
import ./filling { Filling }
import ./layer { Layer }

pub type Side = top | underside

// The outline is in the table's coordinates.
pub data Smear { filling: Filling, side: Side, outline: List<Point> }

pub fn smears(folded: Bundle) -> List<Smear> {
  // Whatever the layers leave showing is reported, on either side, and nothing else is.
  claim every level in 0..folded.layers.size {
    every topping in folded.crepe.toppings { reports(result, folded.layers, level, topping) }
  }

  claim every smear in result { is_real(smear, folded) }

  // Nothing can hide a filling that faces up from the top layer, or down from the bottom one.
  claim every level in 0..folded.layers.size {
    every topping in folded.crepe.toppings { owns_up(result, folded.layers, level, topping) }
  }

  walls = folded.layers.map(layer => polygon.walls(layer.outline))
  var found = List<Smear>()
  for level, layer in folded.layers {
    invariant every smear in found { is_real(smear, folded) }
    invariant every done in 0..level {
      accounts_for(found, folded.layers, done, folded.crepe.toppings)
    }

    // Only a layer on the side that a filling faces can hide it.
    side = if layer.is_face_up() { Side.top } else { Side.underside }
    covers = if side == :top { walls[level + 1..] } else { walls[..level] }
    for at, topping in folded.crepe.toppings {
      invariant every smear in found { is_real(smear, folded) }
      invariant every done in 0..level {
        accounts_for(found, folded.layers, done, folded.crepe.toppings)
      }

      invariant accounts_for(found, folded.layers, level, folded.crepe.toppings[..at])

      parts = uncovered(part_on(layer, walls[level], topping), covers)
      prove identical(parts, showing(folded.layers, level, topping))
      found.append(parts.map(outline => Smear { filling: topping.filling, side, outline }))
      prove if parts.size > 0 {
        found[found.size - 1].side == side and found[found.size - 1].filling == topping.filling
      }

      prove owns_up(found, folded.layers, level, topping)
    }
  }

  found
}

spec fn accounts_for(found: [Smear], layers: [Layer], level: Int, toppings: [Topping]) -> Bool {
  every topping in toppings {
    reports(found, layers, level, topping) and owns_up(found, layers, level, topping)
  }
}

spec fn reports(found: [Smear], layers: [Layer], level: Int, topping: Topping) -> Bool {
  if showing(layers, level, topping) returns parts {
    every part in parts {
      any smear in found { is_smear_of(smear, layers[level], topping, part) }
    }
  }
}

spec fn is_real(smear: Smear, folded: Bundle) -> Bool {
  any level, layer in folded.layers {
    any topping in folded.crepe.toppings {
      any part in showing(folded.layers, level, topping) {
        is_smear_of(smear, layer, topping, part)
      }
    }
  }
}

spec fn is_smear_of(smear: Smear, layer: Layer, topping: Topping, part: [Point]) -> Bool {
  smear.filling == topping.filling
    and (smear.side == :top) == layer.is_face_up()
    and identical(smear.outline, part)
}

// Whether a topping is reported, if a hundredth of a square millimeter of it is on an outer face.
spec fn owns_up(found: [Smear], layers: [Layer], level: Int, topping: Topping) -> Bool {
  layer = layers[level]
  (side, outermost) = if layer.is_face_up() {
    (Side.top, layers.size - 1)
  } else {
    (Side.underside, 0)
  }

  if patch_on(layer, topping) returns patch {
    if level == outermost and polygon.area(patch) >= 0.01 {
      any smear in found { smear.side == side and smear.filling == topping.filling }
    }
  }
}

// The parts of a topping that can be seen on the layer at this level. Only the claims call this.
fn showing(layers: [Layer], level: Int, topping: Topping) -> List<List<Point>> {
  layer = layers[level]
  in_the_way = if layer.is_face_up() { layers[level + 1..] } else { layers[..level] }
  uncovered(patch_on(layer, topping), in_the_way.map(cover => polygon.walls(cover.outline)))
}

// The part of a topping that's on a layer, whether or not it shows. Only the claims call this.
fn patch_on(layer: Layer, topping: Topping) -> List<Point> {
  on_table = topping.outline.map(corner => layer.pose.to_world(corner))
  polygon.part_within(on_table, polygon.walls(layer.outline))
}

// What's left of a patch when each cover in turn has been cut out of it.
spec fn left_of(patch: [Point], covers: [List<Line>]) -> [List<Point>] {
  cover = covers.last() else return if polygon.area(patch) < 0.01 { [] } else { [patch.list()] }
  cut_away(left_of(patch, covers[..covers.size - 1]), cover)
}

fn part_on(layer: Layer, walls: [Line], topping: Topping) -> List<Point> {
  polygon.part_within(topping.outline.map(corner => layer.pose.to_world(corner)), walls)
}

fn uncovered(patch: [Point], covers: [List<Line>]) -> List<List<Point>> {
  claim identical(result, left_of(patch, covers))

  var parts: List<List<Point>> = if polygon.is_negligible(patch) { [] } else { [patch.list()] }
  for cover in covers { parts = cut_away(parts, cover) }

  parts
}

fn cut_away(parts: [List<Point>], cover: [Line]) -> List<List<Point>> {
  // What's left is only taken for rounding if all its parts together are under 0.01 mm².
  spec outside = parts.flat_map(part => polygon.parts_outside(part, cover))
  claim if outside.sum(polygon.area) < 0.01 {
    result.is_empty()
  } else {
    identical(result, outside)
  }

  left = parts.flat_map(part => polygon.parts_outside(part, cover))
  if left.sum(polygon.area) < polygon.negligible_area { [] } else { left }
}

// The fillings that show on either side, in the order of the table.
pub fn fillings_outside(found: [Smear]) -> List<Filling> {
  claim every filling: Filling {
    result.has(filling) == any smear in found { smear.filling == filling }
  }

  Filling.all.filter(filling => found.any(smear => smear.filling == filling))
}

// The fillings that show on one side, in the order of the table.
pub fn fillings_on(side: Side, found: [Smear]) -> List<Filling> {
  claim every filling: Filling {
    result.has(filling) == any smear in found { smear.side == side and smear.filling == filling }
  }

  Filling.all.filter(filling => found.any(smear => smear.side == side and smear.filling == filling))
}
