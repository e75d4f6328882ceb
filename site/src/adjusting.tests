// Adjusts folds by the keys and the buttons.
import test_tabs { css }
import ./player { Player, fold }
import ./rules/folding { Move }

with test_tabs

const three_stars = "Something in every bite! Serve it while it's warm."

fn cook_with(title: Str, moves: [Move]) -> Player {
  var cook = Player()
  cook.resume(title, moves)
  cook
}

test "removing a fold makes the later ones again, and one Undo brings it back in its place" {
  moves = [fold(0, 0), fold(180, 110), fold(90, -10), fold(135, 0)]
  var cook = cook_with("Seven Berries", moves)
  expect cook.goals()[3] == "14 at the thickest" and cook.tab.count(css(".goal-unmet")) == 1
  expect not cook.tab.is_visible("Remove")
  cook.choose_fold(2)
  if each(false, true) { cook.tab.press("r") } else { cook.tab.click("Remove") }
  expect cook.has_folds(3) and cook.creases() == "(0, 0) (90, -10) (135, 0)"
  expect cook.goals()[3] == "8 at the thickest" and cook.advice() == three_stars
  cook.tab.click("Undo")
  expect cook.has_folds(4) and cook.kept_work().moves == moves
}

test "a removal that would make a later fold miss is refused, and is no step" {
  var cook = cook_with("The Usual", [fold(0, -100), fold(180, 200), :turn_over])
  cook.tab.click("Undo")
  cook.choose_fold(1)
  cook.tab.click("Remove")
  expect cook.advice() == "That can't be done: fold 2 would miss the crepe."
  expect cook.creases() == "(0, -100) (180, 200)" and cook.chosen() == "Fold 1"
  cook.tab.click("Redo")
  expect cook.creases() == "(0, -100) (180, 200) turn" and not cook.advice().contains("fold 2")
}

test "a chef's fold that's slid by the keys is the player's own, until that's undone" {
  cook = Player()
  cook.press_times("h", 3)
  cook.tab.press("n")
  cook.press_times("l", 5)
  expect cook.creases() == "(276, 5) (346, -8) (224, -2)"
  expect cook.advice() == three_stars and cook.tab.is_enabled("Hint")
  cook.press_times("ctrl+z", 4)
  expect cook.tab.is_enabled("Hint")
  cook.tab.press("ctrl+z")
  expect cook.creases() == "(276, 0) (346, -8) (224, -2)"
  expect cook.tab.is_disabled("Hint") and cook.chosen() == "Fold 1"
  cook.tab.press("m")
  expect cook.creases() == "(276, -1) (346, -8) (224, -2)"
  cook.tab.press("h")
  expect cook.creases() == "(276, 0)" and cook.has_folds(1)
}

test "a key swings the crease a degree about its middle, and repeats while it's held" {
  cook = cook_with("The Usual", [fold(0, 0), fold(90, 0)])
  cook.tab.press("p")
  cook.tab.key_down("e")
  cook.tab.key_repeat("e")
  cook.tab.key_up("e")

  // Its middle is at (-75, 0), so each degree takes it 1.3 mm from the center.
  expect cook.creases() == "(0, 0) (92, 3)"
  cook.tab.press("ctrl+z")
  expect cook.creases() == "(0, 0) (91, 1)"
  cook.press_times("q", 2)
  expect cook.creases() == "(0, 0) (89, -1)"
}

test "with no fold chosen, those keys do nothing" {
  cook = cook_with("The Usual", [fold(0, 0)])
  for key in ["l", "m", "q", "e", "r", "ctrl+z"] { cook.tab.press(key) }
  expect cook.has_folds(0) and cook.tab.is_disabled("Undo")
}

test "Undo and Redo keep a fold chosen only for its own slides and swings" {
  cook = cook_with("The Usual", [fold(0, 0), fold(90, 0)])
  for key in ["n", "l", "n", "e"] { cook.tab.press(key) }
  (undo, redo) = ("ctrl+z", "ctrl+shift+z")
  steps: List<(Str, Text?)> = [
    (undo, "Fold 2"), (undo, none), ("n", "Fold 1"), (redo, "Fold 1"), (redo, none), (undo, none),
    ("n", "Fold 1"), (undo, "Fold 1"), (undo, none),
  ]
  for (key, chosen) in steps {
    cook.tab.press(key)
    expect cook.chosen() == chosen
  }
}

test "taking back a hint leaves, even if it only changed the chosen fold" {
  cook = cook_with("The Usual", [fold(276, 1)])
  for key in ["h", "n", "ctrl+z"] { cook.tab.press(key) }
  expect cook.creases() == "(276, 1)" and cook.chosen() is none
}

test "the key of a tool that's disabled leaves the fold chosen" {
  cook = cook_with("The Usual", [fold(0, 0)])
  for key in ["n", "ctrl+shift+z", "s"] { cook.tab.press(key) }
  expect cook.chosen() == "Fold 1"
}

test "the help lists the keys for adjusting" {
  cook = Player()
  cook.tab.click("How to play")
  for label in [
    "Choose the next fold",
    "Slide it 1 mm, to lift less",
    "Swing it 1° left",
    "Remove it",
  ] {
    expect cook.tab.is_visible(label)
  }
}
