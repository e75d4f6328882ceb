// Plays the game as a person would. Positions are in millimeters on the table.
import test_tabs { BrowserTab, TestColor, css, open_blank_tab, wait }
import ./geometry/plane { Line, Point, point }
import ./paint/eating
import ./paint/saucer
import ./rules/attempt { Attempt }
import ./rules/bundle { Bundle }
import ./rules/folding { Folding, Move }
import ./rules/kept
import ./rules/menu
import ./rules/order { Order }
import ./rules/samples { folding_of, order_named }
import ./table/table

// `expected` is what should be on the table, which says where the camera should be.
pub data Player { tab: BrowserTab, expected: Bundle }

// Opens a tab. Given a title, it's on that order, with `moves` already made. Painting every frame
// of every animation is slow, so most tests ask for reduced motion.
pub fn Player.new(
  title: Str? = none,
  moves: [Move] = [],
  is_animated: Bool = false,
  has_touch: Bool = false,
  window: (Int, Int)? = none,
) -> Player {
  tab = open_blank_tab()
  tab.set_reduced_motion(not is_animated)
  if has_touch { tab.add_touch_screen() }
  if window is some((width, height)) { tab.resize(width, height) }
  tab.visit("/")
  var cook = Player { tab, expected: Bundle(menu.orders[0].crepe) }
  if title is some(asked) { cook.resume(asked, moves) }
  cook
}

// Opens a tab, and serves these moves. With reduced motion, the first bite comes at 1.4 s, and
// another every 2 s after that.
pub fn Player.serving(title: Str, moves: [Move], is_animated: Bool = false) -> Player {
  cook = Player(title: title, moves: moves, is_animated: is_animated)
  cook.tab.set_frame_rate(20)
  cook.tab.click("Serve")
  cook
}

// Chooses an order from the list. `expected` is left as it was.
pub fn Player.choose(self, title: Str) {
  @tab.click("Orders")
  @tab.click(css(".order-card", showing: title))
}

pub fn Player.make_one_up(self) {
  @tab.click("Orders")
  @tab.click("Let the cook make one up")
}

pub fn Player.take_hints(self, count: Int) {
  for _ in 0..count { @tab.click("Hint") }
}

pub fn Player.finish_by_hints(self) {
  while @tab.is_enabled("Hint") { @tab.click("Hint") }
}

pub fn Player.serve_and_skip(self) {
  @tab.click("Serve")
  @tab.click("Skip to the end")
}

pub fn Player.serve_and_move_on(self) {
  @serve_and_skip()
  @tab.click("Next order")
}

pub fn Player.pixel_of(self, spot: Point) -> Point {
  box = @tab.bounding_box(css("#table"))
  table.framing(@expected).to_pixel(spot, point(box.width, box.height))
}

pub fn Player.point_at(self, x: F64, y: F64) {
  pixel = @pixel_of(point(x, y))
  @tab.point_at(css("#table"), pixel.x, pixel.y)
}

pub fn Player.color_at(self, x: F64, y: F64) -> TestColor {
  pixel = @pixel_of(point(x, y))
  @tab.color_at(css("#table"), pixel.x, pixel.y)
}

// The colors on a grid of spots across the table, once it has come to rest.
pub fn Player.picture(self) -> List<TestColor> {
  @tab.hover("Orders")
  wait(600ms)
  box = @tab.bounding_box(css("#table"))
  List.filled_by(49, i => {
    (across, down) = (F64(i % 7 + 1) / 8.0, F64(i / 7 + 1) / 8.0)
    @tab.color_at(css("#table"), box.width * across, box.height * down)
  })
}

// This looks at a few spots, so as to see between the stripes that mark a mess.
pub fn Player.sees(self, x: F64, y: F64, is_wanted: fn(TestColor) -> Bool) -> Bool {
  [0.0, 3.5].any(shift => is_wanted(@color_at(x + shift, y)))
}

// Presses at one spot, and moves to another without letting go.
pub fn Player.hold(self, from: Point, to: Point) {
  @point_at(from.x, from.y)
  @tab.pointer_down()
  @point_at(to.x, to.y)
}

// The same with a finger, which isn't lifted.
pub fn Player.swipe(self, from: Point, to: Point, finger: Int = 1) {
  (start, end) = (@pixel_of(from), @pixel_of(to))
  @tab.finger_down(css("#table"), start.x, start.y, finger: finger)
  @tab.finger_move(css("#table"), end.x, end.y, finger: finger)
}

pub fn Player.pull(edit self, from: Point, to: Point) {
  @hold(from, to)
  @tab.pointer_up()
  @expected = @expected.folded(Line.between(from, to) else panic("that's no pull"))
  wait(600ms)
}

// The right half goes over the left, then the bottom over the top, and that's halved once more.
// The cream lies along the last crease, so the far corner of the eighth has none.
pub fn Player.fold_in_eighths(edit self) {
  @pull(point(140.0, 0.0), point(-140.0, 0.0))
  @pull(point(-20.0, 120.0), point(-20.0, -120.0))
  @pull(point(-120.0, -20.0), point(-20.0, -120.0))
}

pub fn Player.has_folds(self, count: Int) -> Bool {
  @tab.name_of(css("#table")) == "The crepe, with {count.with_noun("fold", "folds")}"
}

pub fn hex(color: TestColor) -> Text { "#{color.r.hex(2)}{color.g.hex(2)}{color.b.hex(2)}" }
pub fn is_chocolate(color: TestColor) -> Bool { color.a == 255 and color.r < 130 and color.b < 60 }
pub fn is_cream(color: TestColor) -> Bool { color.a == 255 and color.b > 190 }
pub fn is_batter(color: TestColor) -> Bool { color.a == 255 and color.r > 190 and color.b < 190 }
pub fn is_bare(color: TestColor) -> Bool { color.a < 100 }

pub fn Player.fold_like_the_chef(edit self, asked: Order) {
  @expected = Bundle(asked.crepe)
  for crease in asked.chef_folds { @fold_along(crease) }
}

// Makes each of these folds by a drag.
pub fn Player.drag_folds(edit self, folds: [Move]) {
  for move in folds {
    :fold(crease) = move else panic("a drag can't turn it over")
    @fold_along(crease)
  }
}

// Pulls the corner that is farthest from the crease.
fn Player.fold_along(edit self, crease: Line) {
  grip = @expected.corners().max_by(corner => crease.height_of(corner)) else return
  @pull(grip, crease.mirror(grip))
}

// Opens an order with these very moves kept. A drag could only come within a pixel of them.
pub fn Player.resume(edit self, title: Str, moves: [Move]) {
  asked = order_named(title)
  work = folding_of(asked.crepe, moves)
  @tab.store(:local, "folds/{title}", kept.text_of(asked, Attempt(work)))
  @tab.store(:session, "order", title)
  @tab.reload()
  @expected = work.bundle
}

// The bundle that the browser has kept for the order on the table.
pub fn Player.kept_work(self) -> Folding {
  asked = order_named(@tab.stored(:session, "order") else "The Usual")
  text = @tab.stored(:local, "folds/{asked.title}") else return Folding(asked.crepe)
  kept.attempt_of(asked, text)?.work else panic("what's kept can't be read")
}

pub fn Player.made_up_seed(self) -> Text? { @tab.stored(:local, "made-up") }

// Chooses a fold from the list, and expects the bundle as it was just before it.
pub fn Player.choose_fold(edit self, number: Int) {
  @tab.click("Fold {number}")
  var stage = Folding(@expected.crepe)
  for move in @kept_work().moves {
    if move is :fold(_) and stage.fold_count() == number - 1 { break }
    stage = stage.after(move)
  }

  @expected = stage.bundle
}

pub fn Player.drag(self, from: Point, to: Point) {
  @hold(from, to)
  @tab.pointer_up()
}

pub fn Player.press_times(self, key: Str, count: Int) {
  for _ in 0..count { @tab.press(key) }
}

// Presses keys that are written like "left 3, a 30, f".
pub fn Player.press_keys(self, keys: Str) {
  for entry in keys.split(',') {
    (key, count) = entry.trim().cut(' ')
    @press_times(key, (count else "1").to_int() else panic("that's no count"))
  }
}

// The kept moves as the chef's are written, to the nearest degree and millimeter.
pub fn Player.creases(self) -> Text {
  @kept_work().moves
    .map(move => match move {
      :fold(crease) => {
        degrees = crease.normal.y.atan2(crease.normal.x).to_degrees().round().to_int_clamped()
        "({degrees.floor_mod(360)}, {crease.offset.round().to_int_clamped()})"
      }
      :turn_over => "turn"
    })
    .join(" ")
}

pub fn Player.listed(self) -> List<Text> { @tab.texts(css(".moves li")) }
pub fn Player.chosen(self) -> Text? { @tab.texts(css(".moves [aria-pressed=true]")).first() }
pub fn Player.goals(self) -> List<Text> { @tab.texts(css(".goals small")) }
pub fn Player.panels(self) -> List<Text> { @tab.texts(css(".panel")) }
pub fn Player.title(self) -> Text { @only_text(".ticket h2") }
pub fn Player.advice(self) -> Text { @only_text(".advice") }
pub fn Player.under_pin(self) -> Text { @only_text("#under-pin").trim() }
pub fn Player.total(self) -> Text { @only_text(".total") }
pub fn Player.speech(self) -> Text { @only_text(".speech") }
pub fn Player.noted_layers(self) -> List<Text> { @tab.texts(css(".notes small")) }
pub fn Player.stars(self) -> Text { @tab.name_of(css(".verdict .stars")) }

// The customer, the cone, the fillings and how the folds are doing.
pub fn Player.whole_ticket(self) -> List<Text> { @tab.texts(css(".ticket")) }

fn Player.only_text(self, selector: Str) -> Text {
  [text] = @tab.texts(css(selector)) else panic("there should be just one of those")
  text
}

// At the counter, positions are in millimeters of the scene.
pub fn Player.scene_pixel_of(self, spot: Point) -> Point {
  box = @tab.bounding_box(css("#scene"))
  size = point(box.width, box.height)
  eating.framing(size).to_pixel(spot, size)
}

pub fn Player.scene_color_at(self, spot: Point) -> TestColor {
  pixel = @scene_pixel_of(spot)
  @tab.color_at(css("#scene"), pixel.x, pixel.y)
}

// This looks at its left rim, which is clear of any wad and of the customer's shirt.
pub fn Player.sees_saucer(self) -> Bool {
  is_cream(@scene_color_at(saucer.center - point(saucer.radii.x - 3.0, 0.0)))
}

// A wad is crepe, with a red badge. Kenji's shirt is another red.
pub fn Player.sees_wad(self, spot: Point) -> Bool {
  badge = @scene_color_at(spot + saucer.badge_offset - point(0.65 * saucer.badge_radius, 0.0))
  hex(badge) == "#bd3320" and is_batter(@scene_color_at(spot + point(11.0, -6.0)))
}

// Checks each place that tells of the saucer against the numbers of the bites that should be on it.
pub fn Player.expect_wads(self, numbers: [Int]) {
  expect @sees_saucer() == (numbers.size > 0)
  for position in 0..max(numbers.size, 1) {
    expect @sees_wad(saucer.place(position, max(numbers.size, 1))) == (numbers.size > 0)
  }

  expect @tab.texts(css(".notes li:has(.left-over) .bite-number"))
    == numbers.map(number => "{number}")
  expect @tab.name_of(css("#scene")).cut(',').1 == match numbers.size {
    0 => " with the crepe"
    1 => " with 1 wad of crepe on the saucer"
    count => " with {count} wads of crepe on the saucer"
  }
}
