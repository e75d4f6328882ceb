import test_tabs { css }
import ../geometry/plane { point, polar }
import ../geometry/polygon
import ../player { Player }
import ../rules/samples { eighth, fold }

with test_tabs

test "the advice keeps up with the folding" {
  var cook = Player()
  cook.pull(point(145.0, 0.0), point(-145.0, 0.0))
  expect cook.advice() == "Keep folding until it fits the classic cone."
  cook.pull(point(-20.0, 120.0), point(-20.0, -120.0))
  cook.pull(point(-120.0, -20.0), point(-20.0, -120.0))
  expect cook.advice().starts_with("It fits, but the red bites")
}

test "a bundle that fits with bad bites can be served or adjusted" {
  cook = Player(title: "The Critic", moves: eighth)
  expect cook.advice()
    == "It fits, but the red bites will disappoint. Serve it, or choose a fold above to adjust it."
}

test "a hint starts again from the chef's first fold, and Undo brings the player's folds back" {
  var cook = Player()
  cook.fold_in_eighths()
  cook.tab.click("Hint")
  expect cook.has_folds(1) and cook.advice() == "That's 1 of the chef's 3 folds. Can you finish it?"
  cook.tab.click("Undo")
  expect cook.has_folds(3)
}

test "the hints lead to three stars on every order" {
  set_time_limit(120s)
  cook = Player()
  for number in 1..=8 {
    cook.finish_by_hints()
    expect cook.advice() == "Something in every bite! Serve it while it's warm."
    cook.serve_and_skip()
    expect cook.total() == "{3 * number} of 24"
    cook.tab.click("Next order")
  }
}

test "a bundle that fits with filling outside is pointed out as a mess" {
  var cook = Player()
  cook.tab.click("Turn over")
  cook.fold_in_eighths()
  expect cook.advice() == "It fits, but the stripes show filling on the outside."
}

test "a fold that would make too many layers is refused, with the reason" {
  cook = Player()
  for _ in 0..7 { cook.tab.press("f") }
  expect cook.has_folds(7) and cook.advice() != "That's too many layers to fold again."
  cook.tab.type("Angle", "-90")
  cook.tab.click("Fold along the cut")
  expect cook.has_folds(7) and cook.advice() == "That's too many layers to fold again."
}

test "a new fold that's refused is explained as one, though a fold was chosen just before" {
  var cook = Player()
  cook.press_times("f", 7)
  cook.tab.type("Angle", "-90")
  cook.choose_fold(1)
  cook.tab.click("Fold along the cut")
  expect cook.advice() == "That's too many layers to fold again."
  cook.choose_fold(1)
  expect cook.advice().starts_with("Drag the crease")
}

const turn_it = "Turning it over changes the bites, and would earn more stars."

fn with_berries_turned() -> Player {
  var cook = Player()
  cook.choose("Seven Berries")
  for key in ["h", "h", "h", "t"] { cook.tab.press(key) }
  cook.expected = cook.kept_work().bundle
  cook
}

test "the advice says when turning over would earn more stars, and only then" {
  cook = with_berries_turned()
  expect cook.tab.count(css(".bites li:first-child .missing")) == 2 and cook.advice() == turn_it
  cook.tab.click("Turn over")
  expect cook.advice() == "Something in every bite! Serve it while it's warm."
}

test "advice to turn over outranks the help for a chosen fold, but not a drag or a refusal" {
  var cook = with_berries_turned()
  middle = polygon.centroid(cook.expected.layers[0].outline)
  cook.hold(middle, middle + point(30.0, 0.0))
  expect cook.advice() == "Let go to fold, or drag back to cancel."
  cook.tab.press("escape")
  cook.tab.pointer_up()
  cook.choose_fold(1)
  expect cook.advice() == turn_it
  cook.hold(polar(9.0, 56.0), polar(160.0, 56.0))
  expect cook.advice() == "That can't be done: fold 1 would miss the crepe."
  cook.tab.pointer_up()
  expect cook.advice() == "That can't be done: fold 1 would miss the crepe."
  cook.tab.click("Done")
  expect cook.advice() == turn_it
}
