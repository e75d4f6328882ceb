import test_tabs { css }
import ./geometry/plane { point }
import ./player { Player }

with test_tabs

test "both screens fit a phone, and the verdict stays clear of the speech bubble" {
  cook = Player()
  cook.tab.resize(360, 700)
  expect not cook.tab.overflows_horizontally(css("html"))
  expect not cook.tab.overflows_horizontally(css(".tools"))
  cook.take_hints(3)
  cook.serve_and_skip()
  expect not cook.tab.overflows_horizontally(css("html"))
  expect not cook.tab.bounding_box(css(".verdict")).overlaps(cook.tab.bounding_box(css(".speech")))
}

test "the table keeps its place and size during a drag" {
  for width in [360, 1280] {
    cook = Player()
    cook.tab.resize(width, 700)
    before = cook.tab.bounding_box(css("#table"))
    cook.hold(point(0.0, 140.0), point(40.0, -170.0))
    expect cook.tab.bounding_box(css("#table")) == before
  }
}

fn table_size(cook: Player) -> (Int, Int) {
  box = cook.tab.bounding_box(css("#table"))
  (box.width.round().to_int_clamped(), box.height.round().to_int_clamped())
}

test "the table has its size on each kind of screen, with a fold chosen and without" {
  set_time_limit(120s)
  (window, usual, adjusting) = each(
    ((1280, 800), (804, 564), (804, 564)),
    ((1000, 700), (524, 464), (524, 464)),
    ((768, 1024), (748, 540), (748, 540)),
    ((667, 375), (647, 188), (398, 213)),
    ((390, 844), (370, 384), (370, 384)),
  )
  cook = Player(window: window)
  cook.take_hints(3)
  expect table_size(cook) == usual
  cook.tab.click("Fold 1")
  expect table_size(cook) == adjusting
}

test "nothing goes wrong for someone who presses things at random" {
  set_time_limit(120s)
  Player().tab.run_random_steps(60)
}

test "the keys are listed for someone who has zoomed in" {
  cook = Player()
  cook.tab.resize(640, 400, pixel_ratio: 2.0)
  cook.tab.click("How to play")
  expect cook.tab.is_visible("Move the pin left")
}

// The pin is then on all four fillings, which is the most that any order has.
fn fold_four_corners(cook: Player) {
  cook.choose("Four Corners")
  cook.take_hints(3)
  cook.tab.hover("Undo")
  expect cook.under_pin() == "8 layers, chocolate, cream, jam and kiwi"
}

test "a phone shows all that's under the pin" {
  cook = Player()
  cook.tab.resize(340, 700)
  fold_four_corners(cook)
  expect not cook.tab.overflows_horizontally(css(".cut h2"))
}

// A phone leaves out the total of stars, since each order's are in the list of orders.
fn words_shown(cook: Player) -> Text { cook.tab.screen().replace(" 0 of 24", "") }

test "a narrow window hides no words, and cuts none off" {
  set_time_limit(120s)
  cook = Player()
  fold_four_corners(cook)
  if each(false, true) { cook.tab.click("How to play") }
  when_wide = words_shown(cook)
  for width in [320, 390, 640, 900] {
    cook.tab.resize(width, 700)
    expect words_shown(cook) == when_wide
    expect not cook.tab.overflows_horizontally(css(":is(.panel, dialog) :is(h2, p, li, dl)"))
  }
}
