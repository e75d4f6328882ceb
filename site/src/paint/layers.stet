// Paints a stack of layers, with the pen in the table's coordinates.
import browser
import ../geometry/plane { Pose }
import ../rules/crepe { Crepe }
import ../rules/layer { Layer }
import ./batter { Batter }
import ./canvas
import ./toppings

// What's needed to paint any layer of one crepe.
pub data Skin { batter: Batter, crepe: Crepe }

pub fn Skin.paint_stack(self, pen: CanvasRenderingContext2D, stack: [Layer]) {
  for layer in stack { @paint_layer(pen, layer) }
}

pub fn Skin.paint_flat(self, pen: CanvasRenderingContext2D) {
  @paint_layer(pen, Layer { outline: crepe.rim, pose: Pose(), morsels: [] })
}

fn Skin.paint_layer(self, pen: CanvasRenderingContext2D, layer: Layer) {
  // Wide, faint strokes make a soft shadow far more quickly than a blur does.
  canvas.trace_outline(pen, layer.outline)
  for width in [5.0, 3.0, 1.6] { canvas.stroke(pen, "rgb(50 25 5 / 0.03)", width) }
  within(pen, layer, () => {
    @batter.paint(pen, layer.is_face_up())
    if layer.is_face_up() { @paint_toppings(pen) }
  })

  canvas.trace_outline(pen, layer.outline)
  canvas.stroke(pen, "rgb(150 92 30 / 0.75)", 0.55)
}

// Lets the fillings of every layer show through, as if the bundle were held up to the light.
pub fn Skin.paint_hidden(self, pen: CanvasRenderingContext2D, stack: [Layer]) {
  for in_pieces in [false, true] {
    group = @crepe.toppings.filter(topping => topping.filling.comes_in_pieces() == in_pieces)
    for layer in stack {
      within(pen, layer, () => for topping in group { toppings.paint_shadow(pen, topping) })
    }
  }
}

fn Skin.paint_toppings(self, pen: CanvasRenderingContext2D) {
  for topping in @crepe.toppings { toppings.paint(pen, topping) }
}

// `paint` draws in the flat crepe's coordinates, and only this layer's part of that shows.
fn within(pen: CanvasRenderingContext2D, layer: Layer, paint: fn()) {
  canvas.apart(pen, () => {
    canvas.trace_outline(pen, layer.outline)
    pen.clip()
    canvas.enter(pen, layer.pose)
    paint()
  })
}
