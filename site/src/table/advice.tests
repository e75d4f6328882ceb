import test_tabs { css }
import ../geometry/plane { point }
import ../player { Player }

with test_tabs

fn advice(cook: Player) -> Text { cook.tab.texts(css(".advice"))[0] }

test "the advice keeps up with the folding" {
  var cook = Player()
  cook.pull(point(145.0, 0.0), point(-145.0, 0.0))
  expect advice(cook) == "Keep folding until it fits the classic cone."
  cook.pull(point(-20.0, 120.0), point(-20.0, -120.0))
  cook.pull(point(-120.0, -20.0), point(-20.0, -120.0))
  expect advice(cook).starts_with("It fits, but the red bites")
}

test "a hint starts again from the chef's first fold, and Undo brings the player's folds back" {
  var cook = Player()
  cook.fold_in_eighths()
  cook.tab.click("Hint")
  expect cook.has_folds(1) and advice(cook) == "That's 1 of the chef's 3 folds. Can you finish it?"
  cook.tab.click("Undo")
  expect cook.has_folds(3)
}

test "the hints lead to three stars on every order" {
  set_time_limit(120s)
  cook = Player()
  for number in 1..=8 {
    while cook.tab.is_enabled("Hint") { cook.tab.click("Hint") }
    expect advice(cook) == "Something in every bite! Serve it while it's warm."
    cook.tab.click("Serve")
    cook.tab.click("Skip to the end")
    expect cook.tab.texts(css(".total")) == ["{3 * number} of 24"]
    cook.tab.click("Next order")
  }
}

test "a bundle that fits with filling outside is pointed out as a mess" {
  var cook = Player()
  cook.tab.click("Turn over")
  cook.fold_in_eighths()
  expect advice(cook) == "It fits, but the stripes show filling on the outside."
}

test "a fold that would make too many layers is refused, with the reason" {
  cook = Player()
  for _ in 0..7 { cook.tab.press("f") }
  expect cook.has_folds(7) and advice(cook) != "That's too many layers to fold again."
  cook.tab.type("Angle", "-90")
  cook.tab.click("Fold along the cut")
  expect cook.has_folds(7) and advice(cook) == "That's too many layers to fold again."
}
