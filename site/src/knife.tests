import random
import test_tabs { TestColor, css, wait }
import ./geometry/plane { Line, Point, point }
import ./player { Player, is_bare, is_batter, is_chocolate }

with test_tabs

test "the cut follows the pointer, and goes back to where it was pinned" {
  var cook = Player()
  cook.pull(point(145.0, 0.0), point(-145.0, 0.0))
  cook.point_at(-50.0, 54.0)
  expect cook.under_pin() == "2 layers, chocolate and cream"
  cook.tab.pointer_down()
  cook.tab.pointer_up()
  cook.point_at(-142.0, 10.0)
  expect cook.under_pin() == "2 layers, no filling"
  cook.tab.hover("Undo")
  expect cook.under_pin() == "2 layers, chocolate and cream" and cook.has_folds(1)
}

// How many pixels are chocolate, down a line that's this share of the way across the picture.
fn chocolate_in_cut(cook: Player, share: F64) -> Int {
  box = cook.tab.bounding_box(css("#cut"))
  heights = List.filled_by(8, i => box.height - 8.0 - 3.0 * F64(i))
  heights.count(y => is_chocolate(cook.tab.color_at(css("#cut"), box.width * share, y)))
}

test "the cut shows the chocolate on the left, and none once the knife is upright" {
  cook = Player()
  expect chocolate_in_cut(cook, 0.3) > 0 and chocolate_in_cut(cook, 0.7) == 0
  cook.tab.type("Angle", "-90")
  expect chocolate_in_cut(cook, 0.3) == 0 and chocolate_in_cut(cook, 0.7) == 0
}

test "a fold along the cut takes the smaller side over, and the pin stays on the crepe" {
  var cook = Player()
  cook.point_at(0.0, -100.0)
  cook.tab.pointer_down()
  cook.tab.pointer_up()
  cook.tab.click("Fold along the cut")
  wait(100ms)
  expect cook.has_folds(1) and not cook.under_pin().starts_with("0")
  cook.expected = cook.expected.folded(Line.facing(270.0, 100.0))
  expect is_bare(cook.color_at(0.0, -120.0)) and not is_bare(cook.color_at(0.0, 120.0))
}

test "the cut has a filling above a layer that's face up, and below one that's face down" {
  cook = Player()
  expect is_chocolate(top_of_cut(cook, 0.3))
  cook.tab.click("Turn over")
  expect chocolate_in_cut(cook, 0.7) > 0 and is_batter(top_of_cut(cook, 0.7))
}

// The color just inside the top of what's drawn, this share of the way across the picture.
fn top_of_cut(cook: Player, share: F64) -> TestColor {
  box = cook.tab.bounding_box(css("#cut"))
  colors = List.filled_by(
    40,
    i => cook.tab.color_at(css("#cut"), box.width * share, box.height - F64(40 - i)),
  )
  colors[(colors.find_where(color => color.a == 255) else panic("nothing is drawn")) + 3]
}

test "the pin is always on the crepe, wherever the keys move it and fold" {
  set_time_limit(120s)
  cook = Player()
  var rng = random.new(1)
  for _ in 0..12 {
    for key in ["left", "right", "up", "down", "a", "d"] {
      for _ in 0..rng.below(4) { cook.tab.press(key) }
    }

    cook.tab.press("f")
    expect cook.has_folds(1) and not cook.under_pin().starts_with("0")
    cook.tab.press("ctrl+z")
  }
}

// Where the pin is, to the nearest millimeter. This folds through it both ways, and undoes each.
fn pin_of(cook: Player) -> Point {
  var found = Point {}
  for angle in ["0", "-90"] {
    cook.tab.type("Angle", angle)
    cook.tab.click("Fold along the cut")
    some(:fold(crease)) = cook.kept_work().moves.get(3) else panic("that made no fold")
    found = found + crease.normal * crease.offset
    cook.tab.click("Undo")
  }

  point(found.x.round(), found.y.round())
}

test "the arrows take the pin from a bundle's tip along its edge, and into it" {
  set_time_limit(120s)
  cook = Player()
  cook.press_keys("left, a 15, f, d 20, f, d 20, f")

  // The tip is at (-3, 0), and nothing is to the left of it or above it.
  cook.press_keys("left, up, right 10")
  expect pin_of(cook) == point(27.0, 8.0) and not cook.under_pin().starts_with("0")
  cook.press_keys("down 10")
  expect cook.under_pin() == "6 layers, chocolate and cream" and pin_of(cook) == point(27.0, 38.0)
}
