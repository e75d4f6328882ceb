// Paints a customer eating. The origin is the middle of the scene, and lengths are in millimeters.
import browser
import math { pi }
import random
import ../counter/remarks { Mood }
import ../geometry/camera { Camera }
import ../geometry/plane { Point, Pose, point, polar }
import ../rules/filling { Filling }
import ../rules/meal { Meal }
import ../rules/mess
import ../rules/mouth
import ../rules/order { Customer }
import ./canvas { Sheet }
import ./cone
import ./customer
import ./layers { Skin }
import ./saucer
import ./toppings

const face_center = Point { x: -105.0, y: -25.0 }
pub const resting_tip = Point { x: 115.0, y: 100.0 }

// The paper comes this far up the front of the crepe.
const sleeve_length = 62.0

// What the free hand is doing with a bite that's too thick. Each stage goes from 0 to 1.
pub type Tear = reaching(F64) | picking(F64) | carrying(F64) | letting_go(F64)

// `lift` is 1 when the bite that's `aim` is at the mouth, and `chewing` goes from 0 to 1 after it.
pub data Motion { aim: Point = Point {}, lift: F64 = 0.0, chewing: F64 = 1.0, tear: Tear? = none }

pub data Scene { customer: Customer, mood: Mood, meal: Meal, motion: Motion, holds_cone: Bool }

// Shows the whole width of the scene, with its bottom at the bottom of the canvas. The style sheet
// works out the same scale, to put the speech bubble over the customer's head.
pub fn framing(size: Point) -> Camera {
  scale = max(min(size.x / 460.0, size.y / 360.0), 0.01)
  Camera { center: point(0.0, 140.0 - size.y / scale / 2.0), span: min(size.x, size.y) / scale }
}

pub fn Scene.paint(self, sheet: Sheet, skin: Skin) {
  sheet.look_through(framing(sheet.size))
  pen = sheet.pen
  chewing = @motion.chewing
  lanterns(pen, framing(sheet.size).to_world(Point {}, sheet.size).y)
  canvas.apart(pen, () => {
    canvas.enter(pen, Pose(origin: face_center))
    is_catching = @motion.tear is some(:picking(_))
    gape = if is_catching { 0.5 } else if chewing < 1.0 { 0.0 } else { @motion.lift }
    customer.paint(pen, @customer, @mood, gape, 2.5 * (chewing * 19.0).sin() * (1.0 - chewing))
    if @meal.bites_taken > 0 { smudges(pen, @meal) }
  })

  if @holds_cone {
    canvas.apart(pen, () => {
      at_mouth = face_center + customer.mouth_center + point(0.0, 22.0) - @motion.aim
      canvas.enter(pen, Pose(origin: resting_tip.toward(at_mouth, @motion.lift)))
      begun = if @motion.tear is some(:reaching(share)) { share } else { @motion.lift }
      paint_cone(pen, @meal, skin, if @meal.bites_taken == 0 { begun } else { 1.0 })
      hand(pen, customer.skin_of(@customer))
    })
  }

  if @motion.tear is some(tear) { @paint_tear(pen, tear) } else { saucer.paint(pen, @meal) }
  if chewing < 1.0 { crumbs(pen, @meal.bites_taken, chewing) }
}

// The free hand comes up from under the counter, and goes back there.
fn Scene.paint_tear(self, pen: CanvasRenderingContext2D, tear: Tear) {
  torn = if tear is :reaching(_) { none } else { @meal.wads().last() }
  start = resting_tip + @motion.aim
  end = torn.map(index => saucer.place_of(@meal, index)) else start
  grip = match tear {
    :reaching(share) => point(20.0, 150.0).toward(start, share)
    :picking(_) => start
    :carrying(share) => on_way_down(start, end, share)
    :letting_go(share) => end.toward(point(end.x, 150.0), share)
  }

  saucer.paint(pen, @meal, in_hand: torn)
  canvas.apart(pen, () => {
    pen.translate(grip.x, grip.y + 34.0)
    pen.scale(-1, 1)
    hand(pen, customer.skin_of(@customer))
  })

  index = torn else return
  saucer.paint_wad(pen, @meal, index, if tear is :letting_go(_) { end } else { grip })
  if tear is :picking(share) {
    toss(pen, @meal.review.tastes[index].picked_out(), start, share)
  }
}

// A wad's pieces of fruit hop into the mouth, one after another.
fn toss(pen: CanvasRenderingContext2D, pieces: [Filling], start: Point, time: F64) {
  for i, fruit in pieces {
    share = time * F64(pieces.size + 1) / 2.0 - F64(i) / 2.0
    if not (0.0 < share < 1.0) { continue }
    spot = start.toward(face_center + customer.mouth_center, share)
    colors = toppings.colors_of(fruit)
    canvas.disc(pen, spot - point(0.0, 140.0 * share * (1.0 - share)), 8.0, colors.body)
    canvas.stroke(pen, colors.edge, 1.5)
  }
}

// This drops before it crosses, so that a wad passes under the face.
fn on_way_down(start: Point, end: Point, share: F64) -> Point {
  corner = point(start.x, end.y)
  start.toward(corner, share).toward(corner.toward(end, share), share)
}

// The paper is peeled down ahead of the bites, as `peeled` goes from 0 to 1.
fn paint_cone(pen: CanvasRenderingContext2D, meal: Meal, skin: Skin, peeled: F64) {
  fit = meal.review.fit
  next = if meal.is_finished() {
    Point {}
  } else {
    meal.review.tastes[meal.bites_taken].bite.middle()
  }

  lowered = max(next.length() - 20.0, sleeve_length)
  cone.paper(pen, fit.cone, fit.cone.length + (lowered - fit.cone.length) * peeled, "#eeb9ac")
  if not meal.is_finished() {
    mouths = meal.mouths_of_first(meal.bites_taken)
    canvas.apart(pen, () => {
      for center in mouths { cone.clip_out(pen, center, mouth.radius) }
      cone.upright(pen, fit, () => skin.paint_stack(pen, meal.bundle.layers))
      bitten_edge(pen, meal, mouths)
    })
  }

  cone.paper(pen, fit.cone, sleeve_length, "#c2412d")
}

// The fillings that a bite has laid bare ooze out along its edge.
fn bitten_edge(pen: CanvasRenderingContext2D, meal: Meal, mouths: [Point]) {
  for taste in meal.review.tastes[meal.bites_taken..] {
    for placed in taste.bite.contents {
      filling = placed.morsel.filling() else continue
      center = mouths.min_by(each => each.distance_to(placed.spot)) else return
      (distance, size) = (center.distance_to(placed.spot), filling.piece_radius else 2.2)
      if distance > mouth.radius + size { continue }
      edge = center.toward(placed.spot, (mouth.radius + 0.6) / distance)
      canvas.disc(pen, edge, min(size, 4.0), toppings.colors_of(filling).body)
    }
  }
}

fn lanterns(pen: CanvasRenderingContext2D, top: F64) {
  bulbs = List.filled_by(
    37,
    i => point(F64(i - 18) * 28.0, top + 8.0 + 26.0 * (F64(i) * pi / 9.0).sin().abs()),
  )
  pen.begin_path()
  for bulb in bulbs { pen.line_to(bulb.x, bulb.y - 4.0) }
  canvas.stroke(pen, "rgb(10 30 32 / 0.6)", 0.8)
  for bulb in bulbs {
    for glow in [11.0, 7.0] { canvas.disc(pen, bulb, glow, "rgb(255 214 130 / 0.09)") }
    canvas.disc(pen, bulb, 3.4, "#ffe2a0")
  }
}

fn hand(pen: CanvasRenderingContext2D, color: Str) {
  canvas.trace_segment(pen, point(4.0, -6.0), point(34.0, 260.0))
  canvas.stroke(pen, color, 36.0)
  canvas.disc(pen, point(4.0, -8.0), 25.0, color)
  for finger in 0..4 {
    y = -30.0 + 11.0 * F64(finger)
    canvas.trace_segment(pen, point(-19.0 + 2.0 * F64(finger), y), point(8.0, y + 2.0))
    canvas.stroke(pen, "rgb(90 40 10 / 0.3)", 12.6)
    canvas.stroke(pen, color, 11.0)
  }
}

// A mess ends up on the customer's face.
fn smudges(pen: CanvasRenderingContext2D, meal: Meal) {
  spots = [point(30.0, 50.0), point(-34.0, 44.0), point(6.0, 64.0), point(-46.0, 22.0)]
  outside = mess.fillings_outside(meal.review.smears)
  for i, filling in outside.first_items(spots.size) {
    color = toppings.colors_of(filling).body
    canvas.oval(pen, spots[i], point(11.0, 5.5), 25.0 - 50.0 * F64(i), color)
    canvas.disc(pen, spots[i] + point(9.0, 8.0), 2.5, color)
  }
}

fn crumbs(pen: CanvasRenderingContext2D, seed: Int, time: F64) {
  var rng = random.new(seed)
  for _ in 0..12 {
    thrown = polar(60.0 + 120.0 * rng.float(), 180.0 + 180.0 * rng.float()) * time
    spot = face_center + customer.mouth_center + thrown + point(0.0, 620.0 * time * time)
    canvas.disc(pen, spot, 1.2 + 1.6 * rng.float(), "#e9b968")
  }
}
