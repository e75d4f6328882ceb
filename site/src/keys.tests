import test_tabs
import ./player { Player }

with test_tabs

test "the pin can be moved and folded along with the keys alone" {
  cook = Player()
  cook.press_times("left", 8)
  expect cook.under_pin() == "1 layer, chocolate"
  cook.press_times("d", 31)
  expect cook.tab.value("Angle") == "-87"
  cook.tab.press("f")
  expect cook.has_folds(1)
  cook.tab.press("ctrl+z")
  expect cook.has_folds(0)
}

test "the arrow keys still work the slider" {
  cook = Player()
  cook.tab.press_in("Angle", "right")
  expect cook.tab.value("Angle") == "1"
}

test "Escape or Undo in the middle of a drag ends it, and letting go then folds nothing" {
  for key in ["escape", "ctrl+z"] {
    cook = Player()
    cook.hold(point(140.0, 0.0), point(-100.0, 0.0))
    cook.tab.press(key)
    cook.tab.pointer_up()
    expect cook.has_folds(0)
  }
}

test "a drag that would fit can't be served before it has been let go" {
  var cook = Player()
  cook.pull(point(140.0, 0.0), point(-140.0, 0.0))
  cook.pull(point(-20.0, 120.0), point(-20.0, -120.0))
  cook.hold(point(-120.0, -20.0), point(-20.0, -120.0))
  cook.tab.press("s")
  expect cook.has_folds(2)
}

test "the keys leave the crepe alone behind a dialog, and once it has been served" {
  cook = Player()
  cook.tab.click("How to play")
  cook.tab.press("h")
  cook.tab.press("escape")
  expect cook.has_folds(0)
  cook.press_times("h", 3)
  cook.tab.press("s")
  cook.tab.press("ctrl+z")
  cook.tab.click("Back to the table")
  expect cook.has_folds(3)
}

test "a key that's held down folds only once" {
  cook = Player()
  cook.tab.key_down("f")
  cook.tab.key_repeat("f")
  cook.tab.key_up("f")
  expect cook.has_folds(1)
}

test "a fold along the cut leaves the pin on both layers" {
  for angle in ["30", "45"] {
    cook = Player()
    cook.tab.type("Angle", angle)
    cook.tab.focus("X-ray")
    cook.press_times("down", 7)
    cook.press_times("left", 8)
    cook.tab.press("f")
    expect cook.under_pin().cut(',').0 == "2 layers"
  }
}
