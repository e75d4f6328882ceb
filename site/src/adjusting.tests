// Adjusts folds by the keys, the buttons and the pointer.
import test_tabs { css }
import ./geometry/plane { Line, point }
import ./geometry/polygon
import ./player { Player }
import ./rules/folding { Move }
import ./rules/samples { eighth, fold }
import ./table/handles { Handles }

with test_tabs

const three_stars = "Something in every bite! Serve it while it's warm."

test "removing a fold makes the later ones again, and one Undo brings it back in its place" {
  moves = [fold(0, 0), fold(180, 110), fold(90, -10), fold(135, 0)]
  var cook = Player(title: "Seven Berries", moves: moves)
  expect cook.goals()[3] == "14 at the thickest" and cook.tab.count(css(".goal-unmet")) == 1
  expect not cook.tab.is_visible("Remove")
  cook.choose_fold(2)
  if each(false, true) { cook.tab.press("r") } else { cook.tab.click("Remove") }
  expect cook.has_folds(3) and cook.creases() == "(0, 0) (90, -10) (135, 0)"
  expect cook.goals()[3] == "8 at the thickest" and cook.advice() == three_stars
  cook.tab.click("Undo")
  expect cook.has_folds(4) and cook.kept_work().moves == moves
}

test "a removal that would make a later fold miss is refused, and is no step" {
  var cook = Player(title: "The Usual", moves: [fold(0, -100), fold(180, 200), :turn_over])
  cook.tab.click("Undo")
  cook.choose_fold(1)
  cook.tab.click("Remove")
  expect cook.advice() == "That can't be done: fold 2 would miss the crepe."
  expect cook.creases() == "(0, -100) (180, 200)" and cook.chosen() == "Fold 1"
  cook.tab.click("Redo")
  expect cook.creases() == "(0, -100) (180, 200) turn" and not cook.advice().contains("fold 2")
}

test "a chef's fold that's slid by the keys is the player's own, until that's undone" {
  cook = Player()
  cook.press_times("h", 3)
  cook.tab.press("n")
  cook.press_times("l", 5)
  expect cook.creases() == "(276, 5) (346, -8) (224, -2)"
  expect cook.advice() == three_stars and cook.tab.is_enabled("Hint")
  cook.press_times("ctrl+z", 4)
  expect cook.tab.is_enabled("Hint")
  cook.tab.press("ctrl+z")
  expect cook.creases() == "(276, 0) (346, -8) (224, -2)"
  expect cook.tab.is_disabled("Hint") and cook.chosen() == "Fold 1"
  cook.tab.press("m")
  expect cook.creases() == "(276, -1) (346, -8) (224, -2)"
  cook.tab.press("h")
  expect cook.creases() == "(276, 0)" and cook.has_folds(1)
}

test "a key swings the crease a degree about its middle" {
  cook = Player(title: "The Usual", moves: [fold(0, 0), fold(90, 0)])
  for key in ["p", "e", "e"] { cook.tab.press(key) }

  // Its middle is at (-75, 0), so each degree takes it 1.3 mm from the center.
  expect cook.creases() == "(0, 0) (92, 3)"
  cook.tab.press("ctrl+z")
  expect cook.creases() == "(0, 0) (91, 1)"
  cook.press_times("q", 2)
  expect cook.creases() == "(0, 0) (89, -1)"
}

test "a key that's held down goes on sliding until that's refused, and is one step" {
  cook = Player(title: "The Usual", moves: [fold(0, -14), fold(0, -20)])
  for key in ["n", "m"] { cook.tab.press(key) }
  cook.tab.key_down("m")
  for _ in 0..6 { cook.tab.key_repeat("m") }
  cook.tab.key_up("m")
  expect cook.creases() == "(0, -19) (0, -20)" and cook.advice().contains("fold 2 would miss")
  cook.tab.press("ctrl+z")
  expect cook.creases() == "(0, -15) (0, -20)"
}

test "a key that's still held when another fold is chosen makes a step for that one" {
  cook = Player(title: "The Usual", moves: [fold(0, 0), fold(90, 0)])
  cook.tab.press("n")
  cook.tab.key_down("l")
  cook.tab.click("Fold 2")
  cook.tab.key_repeat("l")
  cook.tab.key_up("l")
  expect cook.creases() == "(0, 1) (90, 1)"
  cook.tab.press("ctrl+z")
  expect cook.creases() == "(0, 1) (90, 0)"
}

test "with no fold chosen, the keys that slide, swing and remove do nothing" {
  cook = Player(title: "The Usual", moves: [fold(0, 0)])
  for key in ["l", "m", "q", "e", "r", "ctrl+z"] { cook.tab.press(key) }
  expect cook.has_folds(0) and cook.tab.is_disabled("Undo")
}

test "Undo and Redo keep a fold chosen only for its own slides and swings" {
  cook = Player(title: "The Usual", moves: [fold(0, 0), fold(90, 0)])
  for key in ["n", "l", "n", "e"] { cook.tab.press(key) }
  (undo, redo) = ("ctrl+z", "ctrl+shift+z")
  steps: List<(Str, Text?)> = [
    (undo, "Fold 2"), (undo, none), ("n", "Fold 1"), (redo, "Fold 1"), (redo, none), (undo, none),
    ("n", "Fold 1"), (undo, "Fold 1"), (undo, none),
  ]
  for (key, chosen) in steps {
    cook.tab.press(key)
    expect cook.chosen() == chosen
  }
}

test "taking back a hint stops the adjusting, even if it only changed the chosen fold" {
  cook = Player(title: "The Usual", moves: [fold(276, 1)])
  for key in ["h", "n", "ctrl+z"] { cook.tab.press(key) }
  expect cook.creases() == "(276, 1)" and cook.chosen() is none
}

test "the key of a tool that's disabled leaves the fold chosen" {
  cook = Player(title: "The Usual", moves: [fold(0, 0)])
  for key in ["n", "ctrl+shift+z", "s"] { cook.tab.press(key) }
  expect cook.chosen() == "Fold 1"
}

test "the help lists the keys for adjusting" {
  cook = Player()
  cook.tab.click("How to play")
  for label in [
    "Choose the next fold",
    "Slide it 1 mm, to lift less",
    "Swing it 1° left",
    "Remove it",
  ] {
    expect cook.tab.is_visible(label)
  }
}

test "the ticket follows a crease as it slides, and the slide is one step that's kept" {
  var cook = Player(title: "Seven Berries", moves: eighth)
  cook.choose_fold(2)
  expect cook.goals()[2] == "3 of 6" and cook.advice().starts_with("Drag the crease")
  cook.hold(point(-75.0, 0.0), point(-75.0, -5.0))
  expect cook.goals()[2] == "5 of 6" and cook.advice() == "Let go to leave the crease here."
  expect cook.creases() == "(0, 0) (90, 0) (135, 0)"
  cook.point_at(-75.0, -10.0)
  cook.tab.pointer_up()
  expect cook.goals()[2] == "6 of 6" and cook.advice() == three_stars
  expect cook.creases() == "(0, 0) (90, -10) (135, 0)"
  cook.tab.click("Undo")
  expect cook.goals()[2] == "3 of 6" and cook.chosen() == "Fold 2"
  cook.tab.click("Redo")
  cook.tab.reload()
  expect cook.has_folds(3) and cook.goals()[2] == "6 of 6"
}

test "the handles swing a crease, and Serve takes the finished bundle" {
  var cook = Player(title: "Four Corners", moves: [fold(325, 1), fold(245, 1), fold(6, -14)])
  bites = cook.tab.texts(css(".bites small"))
  expect bites[0] == "no jam" and bites[2] == "no chocolate"
  cook.choose_fold(2)
  wanted = Handles(Line.facing(235.0, 1.0), cook.expected)
  cook.drag(Handles(Line.facing(245.0, 1.0), cook.expected).start, wanted.start)
  :fold(halfway) = cook.kept_work().moves[1] else panic("that's a fold")
  cook.drag(Handles(halfway, cook.expected).end, wanted.end)
  expect cook.creases() == "(325, 1) (235, 1) (6, -14)" and cook.goals()[2] == "6 of 6"
  cook.serve_and_skip()
  expect cook.tab.has_text(css(".tally"), "8 of 8")
  cook.tab.click("Orders")
  expect cook.tab.has_text(css(".order-card", showing: "Four Corners"), "in 3 folds")
  expect cook.tab.count(css(".order-card .earned")) == 3
}

test "a crease after a turn keeps its place on the crepe" {
  var cook = Player(title: "The Usual", moves: [fold(0, 0), :turn_over, fold(0, -50)])
  cook.choose_fold(1)
  cook.drag(point(0.0, 0.0), point(20.0, 0.0))
  expect cook.creases() == "(0, 20) turn (0, -30)"
  expect polygon.bounds(cook.kept_work().bundle.corners()).size().x.round() == 120.0
  cook.tab.click("Done")
  before = cook.tab.screen()
  cook.tab.reload()
  expect cook.tab.screen() == before
}

test "a slide that would make a later fold miss is refused, and leaves Redo as it was" {
  var cook = Player(title: "The Usual", moves: [fold(0, 0), fold(0, -20), fold(90, 0)])
  (panels, refused) = (cook.panels(), "That can't be done: fold 2 would miss the crepe.")
  cook.choose_fold(1)
  cook.hold(point(0.0, 0.0), point(-30.0, 0.0))
  expect cook.advice() == refused and cook.panels() == panels
  cook.tab.pointer_up()
  expect cook.advice() == refused and cook.creases() == "(0, 0) (0, -20) (90, 0)"
  cook.drag(point(0.0, 0.0), point(-10.0, 0.0))
  expect cook.advice() != refused and cook.creases() == "(0, -10) (0, -20) (90, 0)"
  cook.tab.click("Undo")
  cook.drag(point(0.0, 0.0), point(-30.0, 0.0))
  cook.tab.click("Redo")
  expect cook.creases() == "(0, -10) (0, -20) (90, 0)"
}

test "a drag can pass through a place where there would be too many parts" {
  var cook = Player(title: "The Usual", moves: [
    fold(0, 140), fold(90, 0), fold(90, -75), fold(90, -112), fold(90, -131), fold(0, 0),
    fold(0, -75), fold(0, -112),
  ])
  refused = "That can't be done: fold 8 would leave too many parts, over 128."
  cook.choose_fold(1)
  cook.drag(point(140.0, 0.0), point(120.0, 0.0))
  expect cook.advice() == refused and cook.creases().starts_with("(0, 140)")
  cook.hold(point(140.0, 0.0), point(120.0, 0.0))
  expect cook.advice() == refused
  cook.point_at(110.0, 0.0)
  cook.tab.pointer_up()
  expect cook.creases().starts_with("(0, 110)") and cook.kept_work().bundle.layers.size == 122
}

test "Escape cancels a drag of the crease, and another shows the finished bundle" {
  cook = Player()
  for key in ["h", "h", "h", "n"] { cook.tab.press(key) }
  before = cook.tab.screen()
  cook.hold(point(0.0, 0.0), point(0.0, 40.0))
  expect cook.tab.screen() != before
  cook.tab.press("escape")
  cook.tab.pointer_up()
  expect cook.tab.screen() == before and cook.chosen() == "Fold 1"
  cook.tab.press("escape")
  expect cook.has_folds(3) and cook.creases() == "(276, 0) (346, -8) (224, -2)"
}

test "a tap on the crease, or a drag that comes back or runs along it, is no step" {
  var cook = Player(title: "Seven Berries", moves: eighth + [Move.turn_over])
  cook.tab.click("Undo")
  (panels, moves) = (cook.panels(), cook.kept_work().moves)
  cook.choose_fold(1)
  for from in [point(0.0, -60.0), point(0.0, 150.0)] {
    cook.drag(from, from + point(1.0, 0.0))
    cook.drag(from, from - point(0.0, 50.0))
    cook.hold(from, from + point(30.0, 0.0))
    cook.point_at(from.x, from.y)
    cook.tab.pointer_up()
  }

  expect cook.kept_work().moves == moves and cook.tab.is_enabled("Redo")
  expect cook.panels() == panels
}

test "a drag that hasn't been let go is never served, scored or kept" {
  set_time_limit(120s)
  var cook = Player(title: "Seven Berries", moves: eighth)
  cook.choose_fold(2)
  cook.hold(point(-75.0, 0.0), point(-75.0, -10.0))
  expect cook.goals()[2] == "6 of 6"
  (key, creases) = each([
    ("s", "(0, 0) (90, 0) (135, 0)"),
    ("n", "(0, 0) (90, 0) (135, 0)"),
    ("l", "(0, 0) (90, 1) (135, 0)"),
    ("r", "(0, 0) (135, 0)"),
    ("t", "(0, 0) (90, 0) (135, 0) turn"),
    ("ctrl+z", "(0, 0) (90, 0)"),
  ])
  cook.tab.press(key)
  cook.tab.pointer_up()
  expect cook.creases() == creases
  expect cook.total() == if key == "s" { "2 of 24" } else { "0 of 24" }
}
