// Paints the fillings. Nothing goes outside a topping's outline, which is what the rules go by.
import browser
import ../geometry/plane { Point, point, polar }
import ../rules/crepe { Topping }
import ../rules/filling { Filling }
import ./canvas

pub data Colors { body: Literal, edge: Literal, shine: Literal }

pub table colors_of(filling: Filling) -> Colors {
  :chocolate  => Colors { body: "#55301b", edge: "#3b1f10", shine: "#7d4c2c" }
  :cream      => Colors { body: "#fffdf7", edge: "#c4b9a4", shine: "#ece6da" }
  :jam        => Colors { body: "#b51f45", edge: "#86122f", shine: "#dd5273" }
  :pistachio  => Colors { body: "#9dbb5c", edge: "#73933b", shine: "#c3da8d" }
  :caramel    => Colors { body: "#c4661a", edge: "#96470d", shine: "#e8953f" }
  :banana     => Colors { body: "#ffe75e", edge: "#d6b127", shine: "#fff6b8" }
  :strawberry => Colors { body: "#ee4141", edge: "#bd1c2b", shine: "#ffc4b8" }
  :blueberry  => Colors { body: "#45509f", edge: "#272c66", shine: "#96a2e0" }
  :kiwi       => Colors { body: "#5fae2c", edge: "#3f7a1c", shine: "#eef6c3" }
}

pub fn paint(pen: CanvasRenderingContext2D, topping: Topping) {
  colors = colors_of(topping.filling)
  canvas.apart(pen, () => {
    canvas.trace_outline(pen, topping.outline)
    pen.clip()
    canvas.fill(pen, colors.body)
    if not topping.filling.comes_in_pieces() { ridges(pen, colors) }
    canvas.stroke(pen, colors.edge, 2.4)
    match topping.filling {
      :chocolate | :cream | :jam | :pistachio | :caramel => {}
      :banana => slice(pen, topping.center, colors.shine, 7.5, seeds: 6, seed_ring: 2.8)
      :kiwi => slice(pen, topping.center, colors.shine, 3.8, seeds: 12, seed_ring: 5.8)
      :strawberry => veins(pen, topping.center, colors.shine)
      :blueberry => {
        canvas.oval(pen, topping.center - point(2.0, 2.2), point(2.2, 1.3), -40.0, colors.shine)
        canvas.disc(pen, topping.center + point(1.0, 1.0), 1.4, colors.edge)
      }
    }
  })
}

// The ridges that a palette knife leaves. A wide stroke with a slightly narrower one on top leaves
// a thin line that follows the outline from the inside.
fn ridges(pen: CanvasRenderingContext2D, colors: Colors) {
  pen.line_cap = :butt
  for inset in [38.0, 27.0, 17.0, 7.0] {
    pen.set_line_dash([150.0 + 3.0 * inset, 50.0 + inset])
    pen.line_dash_offset = 7.0 * inset
    canvas.stroke(pen, colors.shine, 2.0 * inset)
    pen.set_line_dash(List<F64>())
    canvas.stroke(pen, colors.body, 2.0 * inset - 4.5)
  }
}

fn slice(
  pen: CanvasRenderingContext2D,
  center: Point,
  color: Str,
  core: F64,
  seeds: Int = 0,
  seed_ring: F64 = 0.0,
) {
  canvas.disc(pen, center, core, color)
  for seed in 0..seeds {
    degrees = center.x + 360.0 * F64(seed) / F64(seeds)
    canvas.oval(pen, center + polar(seed_ring, degrees), point(0.9, 0.5), degrees, "#4d3a1a")
  }
}

fn veins(pen: CanvasRenderingContext2D, center: Point, color: Str) {
  for vein in 0..10 {
    degrees = center.x + 36.0 * F64(vein)
    canvas.oval(pen, center + polar(5.2, degrees), point(3.0, 0.6), degrees, color)
  }

  canvas.oval(pen, center, point(3.6, 2.6), center.y, color)
}
