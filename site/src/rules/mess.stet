// Finds the filling that's on an outside face of a bundle. This works on the outlines that are
// drawn, and not on morsels, so that even a hairline of chocolate is found.
import ../geometry/plane { Line, Point }
import ../geometry/polygon
import ./bundle { Bundle }
import ./crepe { Topping }
import ./filling { Filling }
import ./layer { Layer }

pub type Side = top | underside

// The outline is in the table's coordinates.
pub data Smear { filling: Filling, side: Side, outline: List<Point> }

pub fn smears(folded: Bundle) -> List<Smear> {
  walls = folded.layers.map(layer => polygon.walls(layer.outline))
  var found = List<Smear>()
  for level, layer in folded.layers {
    // Only a layer on the side that a filling faces can hide it.
    side = if layer.is_face_up() { Side.top } else { Side.underside }
    covers = if side == :top { walls[level + 1..] } else { walls[..level] }
    for topping in folded.crepe.toppings {
      for outline in uncovered(part_on(layer, walls[level], topping), covers) {
        found.push(Smear { filling: topping.filling, side, outline })
      }
    }
  }

  found
}

fn part_on(layer: Layer, walls: [Line], topping: Topping) -> List<Point> {
  polygon.part_within(topping.outline.map(corner => layer.pose.to_world(corner)), walls)
}

fn uncovered(patch: [Point], covers: [List<Line>]) -> List<List<Point>> {
  if polygon.is_negligible(patch) { return [] }
  var parts: List<List<Point>> = [patch.list()]
  for cover in covers {
    parts = parts.flat_map(part => polygon.parts_outside(part, cover))
  }

  parts
}

// The fillings that show on one side, in the order of the table.
pub fn fillings_on(side: Side, found: [Smear]) -> List<Filling> {
  claim every filling: Filling {
    result.has(filling) == any smear in found { smear.side == side and smear.filling == filling }
  }

  Filling.all.filter(filling => found.any(smear => smear.side == side and smear.filling == filling))
}
