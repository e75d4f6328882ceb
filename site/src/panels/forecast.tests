import test_tabs { css }
import ../geometry/plane { point, polar }
import ../player { Player }
import ../rules/menu

with test_tabs

test "the bites are listed only once the bundle fits" {
  var cook = Player()
  expect cook.tab.count(css(".bites li")) == 0
  cook.fold_in_eighths()
  expect cook.tab.texts(css(".bites small"))
    == ["8 layers", "8 layers", "no cream", "8 layers", "8 layers", "8 layers"]
  expect cook.tab.texts(css(".faulty .bite-number")) == ["3"]
  expect cook.tab.count(css(".missing")) == 1
    and cook.tab.count(css(".faulty .missing:nth-child(2)")) == 1
}

test "folding the tip in makes the bites that it lands on too thick" {
  var cook = Player()
  cook.fold_in_eighths()
  cook.pull(point(-4.0, -10.0), point(-24.0, -58.0))
  summaries = cook.tab.texts(css(".bites small"))
  expect summaries.first() == "8 layers" and summaries.last() == "too thick: 16"
  expect cook.tab.is_visible("16 at the thickest")
}

// Whether the picture has the red of a bad bite, at a spot that's measured from the cone's tip.
fn is_marked_bad(cook: Player, x: F64, y: F64) -> Bool {
  box = cook.tab.bounding_box(css("#cone"))
  lens = Camera.framing(menu.orders[0].cone.outline(), 3.0, 0.0)
  List.filled_by(9, i => point(x + 5.0 * F64(i % 3 - 1), y + 5.0 * F64(i / 3 - 1))).any(spot => {
    pixel = lens.to_pixel(spot, point(box.width, box.height))
    color = cook.tab.color_at(css("#cone"), pixel.x, pixel.y)
    (color.r, color.g, color.b) == (189, 51, 32)
  })
}

test "the picture marks the top right corner as the bite with no cream" {
  var cook = Player()
  cook.fold_in_eighths()
  expect is_marked_bad(cook, 40.0, -122.0) and not is_marked_bad(cook, -33.0, -126.0)
}

test "the table shows the cone round the eighth, and marks the corner with no cream" {
  var cook = Player()
  cook.fold_in_eighths()

  // The eighth points toward 247.5°, and the cone is 178 mm long.
  top = polar(178.0, 247.5)
  expect cook.color_at(top.x, top.y).g == 240
  expect [-13.0, -10.0, -7.0].any(x => cook.color_at(x, -127.0).r == 189)
}
