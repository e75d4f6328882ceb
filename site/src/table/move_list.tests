import test_tabs { TestColor, css }
import ../geometry/plane { point }
import ../player { Player, is_bare, is_batter }
import ../rules/folding { Move }
import ../rules/samples { eighth, fold }

with test_tabs

fn is_gold(color: TestColor) -> Bool { (color.r, color.g, color.b) == (246, 196, 83) }

test "the folds are listed by number, with the turns between them" {
  cook = Player()
  expect cook.listed().is_empty()
    and cook.tab.is_visible("Your folds will be listed here, to adjust.")
  for key in ["t", "f", "t", "t", "f"] { cook.tab.press(key) }
  expect cook.listed() == ["Turn", "Fold 1", "Turn", "Turn", "Fold 2"]
  cook.tab.click("Undo")
  expect cook.listed() == ["Turn", "Fold 1", "Turn", "Turn"] and cook.chosen() is none
}

test "choosing a fold shows the bundle before it, with its crease and the side that lifts" {
  var cook = Player(title: "Seven Berries", moves: eighth)
  cook.tab.click("X-ray")
  cook.choose_fold(2)
  expect cook.tab.name_of(css("#table")) == "The crepe, before fold 2 of 3"
  expect is_bare(cook.color_at(40.0, 40.0))
  expect [-150.0, -110.0, 0.0].all(x => is_gold(cook.color_at(x, 0.0)))

  // Both halves are there, and only the lower one has a glow round it.
  expect is_batter(cook.color_at(-40.0, -80.0)) and is_batter(cook.color_at(-40.0, 80.0))
  expect cook.color_at(6.0, -80.0).a == 0 and cook.color_at(6.0, 80.0).a > 50
}

test "choosing a fold changes nothing, and nor does pointing, clicking or pulling an edge then" {
  var cook = Player(title: "Seven Berries", moves: eighth)
  (panels_before, kept_before) = (cook.panels(), cook.kept_work())
  expect cook.goals()[2] == "3 of 6"
  cook.choose_fold(2)
  cook.point_at(-20.0, -120.0)
  expect cook.panels() == panels_before
  cook.tab.pointer_down()
  cook.tab.pointer_up()
  cook.hold(point(-20.0, 130.0), point(-60.0, -100.0))
  expect cook.panels() == panels_before
  cook.tab.pointer_up()
  expect cook.chosen() == "Fold 2" and cook.tab.is_disabled("Redo")
  cook.tab.click("Done")
  expect cook.has_folds(3) and cook.panels() == panels_before and cook.kept_work() == kept_before
}

test "the keys go round the folds, and pass over the turns" {
  cook = Player()
  for key in ["n", "t", "p"] { cook.tab.press(key) }
  expect cook.chosen() is none
  for key in ["f", "t", "f", "f", "t"] { cook.tab.press(key) }
  for (key, number) in [("n", 1), ("n", 2), ("n", 3), ("n", 1), ("p", 3), ("p", 2)] {
    cook.tab.press(key)
    expect cook.chosen() == "Fold {number}"
  }

  cook.tab.press("escape")
  expect cook.has_folds(3) and cook.chosen() is none
  cook.tab.press("p")
  expect cook.chosen() == "Fold 3"
}

test "each tool stops the adjusting, and does just what it would with no fold chosen" {
  set_time_limit(120s)
  var cook = Player()
  for tool in ["Turn over", "Unfold", "Hint", "Fold along the cut", "Undo", "Redo"] {
    ends = [false, true].map(chooses => {
      cook.resume("Seven Berries", eighth + [Move.turn_over])
      cook.tab.press("ctrl+z")
      if chooses { cook.choose_fold(2) }
      cook.tab.click(tool)
      (cook.chosen(), cook.kept_work().moves, cook.tab.name_of(css("#table")))
    })

    expect ends[1].0 is none and ends[1] == ends[0]
  }
}

test "a fold stays chosen through the X-ray, but not a meal, a reload or a change of order" {
  var cook = Player(title: "Seven Berries", moves: eighth)
  cook.choose_fold(2)
  cook.tab.click("X-ray")
  expect cook.chosen() == "Fold 2"
  cook.tab.click("Serve")
  cook.tab.click("Back to the table")
  expect cook.has_folds(3)
  cook.choose_fold(2)
  cook.tab.reload()
  expect cook.has_folds(3)
  cook.choose_fold(1)
  cook.choose("The Usual")
  cook.choose("Seven Berries")
  expect cook.has_folds(3) and cook.chosen() is none
}
