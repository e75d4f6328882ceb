import test_tabs { css }
import ./geometry/plane { point }
import ./player { Player }

with test_tabs

test "both screens fit a phone, and the verdict stays clear of the speech bubble" {
  cook = Player()
  cook.tab.resize(360, 700)
  expect not cook.tab.overflows_horizontally(css("html"))
  expect not cook.tab.overflows_horizontally(css(".tools"))
  for _ in 0..3 { cook.tab.click("Hint") }
  cook.tab.click("Serve")
  cook.tab.click("Skip to the end")
  expect not cook.tab.overflows_horizontally(css("html"))
  expect not cook.tab.bounding_box(css(".verdict")).overlaps(cook.tab.bounding_box(css(".speech")))
}

test "the table keeps its place and size during a drag" {
  for width in [360, 1280] {
    cook = Player()
    cook.tab.resize(width, 700)
    before = cook.tab.bounding_box(css("#table"))
    cook.hold(point(0.0, 140.0), point(40.0, -170.0))
    expect cook.tab.bounding_box(css("#table")) == before
  }
}

test "nothing goes wrong for someone who presses things at random" {
  set_time_limit(120s)
  Player().tab.run_random_steps(60)
}
