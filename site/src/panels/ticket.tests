import test_tabs { css, wait }
import ../geometry/plane { point }
import ../geometry/polygon
import ../paint/x_ray
import ../player { Player, is_batter, is_chocolate }

with test_tabs

test "an open crepe is too long, and all of its filling is a mess" {
  cook = Player()
  expect cook.tab.texts(css(".legend li")) == ["chocolate", "cream", "banana"]
  expect cook.goals()
    == ["26.4 cm too long", "chocolate, cream and banana on top", "once it fits", "once it fits"]
  expect cook.tab.count(css(".goal-met")) == 0
}

test "the ticket follows a drag, and names a mess on either side" {
  cook = Player()
  cook.hold(point(145.0, 0.0), point(-145.0, 0.0))
  expect cook.goals()[1] == "clean"
  cook.point_at(-45.0, 0.0)
  expect cook.goals()[1] == "chocolate and banana on top"
  cook.point_at(-215.0, 0.0)
  expect cook.goals()[1] == "cream and banana underneath"
}

test "an eighth fits, and is eight layers thick" {
  var cook = Player()
  cook.fold_in_eighths()
  expect cook.goals() == ["it fits", "clean", "5 of 6", "8 at the thickest"]
  expect cook.tab.count(css(".goal-met")) == 3
}

test "the X-ray shows hidden chocolate, until it's turned off" {
  var cook = Player()
  cook.pull(point(145.0, 0.0), point(-145.0, 0.0))
  dot = x_ray.dots_of(:chocolate, polygon.regular(point(-66.0, 20.0), 8.0, 4))[0]
  expect is_chocolate(cook.color_at(dot.x, dot.y))
  cook.tab.click("X-ray")
  expect is_batter(cook.color_at(dot.x, dot.y))
}

// Whether there's a stripe within the 7 mm that are between one and the next.
fn is_striped(cook: Player, x: F64, y: F64) -> Bool {
  List
    .filled_by(10, i => cook.color_at(x + 0.7 * F64(i), y))
    .any(color => color.r > 240 and color.g < 110)
}

test "the chocolate that's outside is striped, and the chocolate under the flap isn't" {
  var cook = Player()
  cook.pull(point(145.0, 0.0), point(-45.0, 0.0))
  expect is_striped(cook, -90.0, 20.0) and not is_striped(cook, -35.0, 20.0)
}

test "a mess underneath is striped too, where it would be seen through the crepe" {
  var cook = Player()
  cook.tab.click("X-ray")
  cook.pull(point(145.0, 0.0), point(-45.0, 0.0))
  cook.tab.click("Turn over")
  cook.expected = cook.expected.turned_over()
  wait(600ms)
  expect cook.goals()[1] == "chocolate and banana underneath"

  // The bundle is turned about x = -50. These stripes are broken, so this looks along three rows.
  expect [18.0, 20.0, 22.0].any(y => is_striped(cook, -17.0, y))
  expect not [18.0, 20.0, 22.0].any(y => is_striped(cook, -72.0, y))
}

test "a sliver of mess that's easy to overlook has a ring round it" {
  // A crease at 11 leaves a sliver of chocolate near (-119, 50), and one at 9 leaves none.
  for (crease, is_messy) in [(11.0, true), (9.0, false)] {
    var cook = Player()
    cook.pull(point(145.0, 0.0), point(2.0 * crease - 145.0, 0.0))
    expect cook.goals()[1] == if is_messy { "chocolate on top" } else { "clean" }
    expect is_striped(cook, -114.0, 50.0) == is_messy
  }
}
