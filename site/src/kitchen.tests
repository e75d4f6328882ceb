import test_tabs { css, wait }
import ./geometry/plane { Line, point }
import ./player { Player, is_bare, is_batter, is_chocolate, is_cream }
import ./rules/bundle { Bundle }
import ./rules/samples { fold }
import ./table/table

with test_tabs

test "the first crepe has chocolate on the left and cream at the bottom right" {
  cook = Player()
  expect is_chocolate(cook.color_at(-66.0, 20.0)) and is_cream(cook.color_at(50.0, 54.0))
  expect is_bare(cook.color_at(130.0, 130.0))
  expect cook.tab.is_disabled("Undo") and cook.tab.is_disabled("Unfold")
}

test "pulling an edge folds it over, and leaves the rest as it was" {
  var cook = Player()
  cook.tab.click("X-ray")
  cook.pull(point(145.0, 0.0), point(-45.0, 0.0))
  expect cook.has_folds(1)
  expect is_bare(cook.color_at(80.0, 0.0))
  expect is_batter(cook.color_at(-30.0, -20.0)) and cook.sees(-80.0, -20.0, is_chocolate)
}

test "a line drawn across from outside folds the smaller side over" {
  var cook = Player()
  cook.hold(point(-40.0, -170.0), point(-40.0, 170.0))
  cook.tab.pointer_up()
  cook.expected = cook.expected.folded(Line.facing(180.0, 40.0))
  wait(600ms)
  expect is_bare(cook.color_at(-66.0, -20.0)) and cook.sees(85.0, 65.0, is_cream)
}

test "Undo, Redo and Unfold go back and forth, and Unfold can be undone" {
  var cook = Player()
  cook.fold_in_eighths()
  cook.tab.click("Undo")
  expect cook.has_folds(2)
  cook.tab.click("Redo")
  expect cook.has_folds(3) and cook.tab.is_disabled("Redo")
  cook.tab.click("Unfold")
  expect cook.has_folds(0)
  cook.tab.click("Undo")
  wait(600ms)
  expect cook.has_folds(3) and is_bare(cook.color_at(-110.0, -30.0))
}

test "Undo remembers 100 steps, and after a reload it takes back the moves that are left" {
  set_time_limit(240s)
  cook = Player()
  cook.press_times("t", 105)
  cook.press_times("ctrl+z", 99)
  expect cook.listed().size == 6
  cook.tab.click("Undo")
  expect cook.listed() == List.filled(5, Text("Turn")) and cook.tab.is_disabled("Undo")
  cook.tab.reload()
  cook.press_times("ctrl+z", 4)
  expect cook.listed().size == 1
  cook.tab.click("Undo")
  expect cook.listed().is_empty() and cook.tab.is_disabled("Undo")
}

test "Undo empties the list at once, and swings the flap back while the view moves" {
  cook = Player(title: "The Usual", moves: [fold(0, 0)], is_animated: true)
  (from, to) = (table.framing(cook.expected), table.framing(Bundle(cook.expected.crepe)))
  box = cook.tab.bounding_box(css("#table"))
  cook.tab.click("Undo")
  expect cook.listed().is_empty()
  var now = 0
  for (time, has_crepe) in [(100, false), (350, true), (450, true), (1000, true)] {
    wait(Duration.from_ms(time - now))
    now = time

    // The view eases from one framing to the other in half a second.
    share = min(F64(time) / 500.0, 1.0)
    lens = from.toward(to, share * share * (3.0 - 2.0 * share))
    (right, left) = (point(40.0, 0.0), point(-40.0, 0.0))
    colors = [right, left].map(spot => {
      pixel = lens.to_pixel(spot, point(box.width, box.height))
      cook.tab.color_at(css("#table"), pixel.x, pixel.y)
    })

    expect is_bare(colors[0]) != has_crepe and not is_bare(colors[1])
  }

  expect is_bare(cook.tab.color_at(css("#table"), box.width * 0.85, box.height / 2.0))
}

test "turning the crepe over hides its fillings" {
  cook = Player(is_animated: true)
  cook.tab.click("X-ray")
  cook.tab.click("Turn over")
  wait(600ms)
  expect cook.has_folds(0) and is_batter(cook.color_at(66.0, -20.0))
}
