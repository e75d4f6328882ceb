// Paints a stack of layers, with the pen in the table's coordinates.
import browser
import ../geometry/plane { Pose }
import ../geometry/polygon
import ../rules/crepe { Crepe, Topping }
import ../rules/layer { Layer }
import ./batter { Batter }
import ./canvas
import ./toppings
import ./x_ray

// What's needed to paint any layer of one crepe.
pub data Skin { batter: Batter, crepe: Crepe }

pub fn Skin.paint_stack(self, pen: CanvasRenderingContext2D, stack: [Layer]) {
  // The shadows add up, so each is fainter in a tall stack.
  shadow = "rgb(50 25 5 / {min(0.24 / F64(max(stack.size, 1)), 0.04)})"
  for layer in stack { @paint_layer(pen, layer, shadow) }
}

pub fn Skin.paint_flat(self, pen: CanvasRenderingContext2D) {
  @paint_stack(pen, [Layer { outline: crepe.rim, pose: Pose(), morsels: [] }])
}

fn Skin.paint_layer(self, pen: CanvasRenderingContext2D, layer: Layer, shadow: Str) {
  // Wide, faint strokes make a soft shadow far more quickly than a blur does.
  canvas.trace_outline(pen, layer.outline)
  for width in [5.0, 3.0, 1.6] { canvas.stroke(pen, shadow, width) }
  within(pen, layer, () => {
    @batter.paint(pen, layer.is_face_up())
    if layer.is_face_up() {
      @each_topping_near(layer, topping => toppings.paint(pen, topping))
    }
  })

  canvas.trace_outline(pen, layer.outline)
  canvas.stroke(pen, "rgb(150 92 30 / 0.75)", 0.55)
}

// Lets the fillings of every layer show through, as if the bundle were held up to the light. The
// spreads go over the fruit's tint, to keep their colors, and under its marks, so as to hide none.
pub fn Skin.paint_hidden(self, pen: CanvasRenderingContext2D, stack: [Layer]) {
  @paint_pieces(pen, stack, piece => x_ray.tint_piece(pen, piece))
  for level, layer in stack {
    // These spreads are in plain sight.
    if level == stack.size - 1 and layer.is_face_up() { continue }
    @each_topping_near(layer, topping => if not topping.filling.comes_in_pieces() {
      x_ray.dot_spread(pen, topping.filling, layer.share_of(topping.outline))
      within(pen, layer, () => x_ray.outline_spread(pen, topping))
    })
  }

  @paint_pieces(pen, stack, piece => x_ray.mark_piece(pen, piece))
}

fn Skin.paint_pieces(self, pen: CanvasRenderingContext2D, stack: [Layer], paint: fn(Topping)) {
  for layer in stack {
    within(pen, layer, () => @each_topping_near(layer, topping => {
      if topping.filling.comes_in_pieces() { paint(topping) }
    }))
  }
}

// Most toppings are nowhere near a given layer, and would only be clipped away.
fn Skin.each_topping_near(self, layer: Layer, paint: fn(Topping)) {
  extent = polygon.bounds(layer.flat_outline())
  for topping in @crepe.toppings {
    if polygon.bounds(topping.outline).overlaps(extent) { paint(topping) }
  }
}

// `paint` draws in the flat crepe's coordinates, and only this layer's part of that shows.
fn within(pen: CanvasRenderingContext2D, layer: Layer, paint: fn()) {
  canvas.apart(pen, () => {
    canvas.trace_outline(pen, layer.outline)
    pen.clip()
    canvas.enter(pen, layer.pose)
    paint()
  })
}
