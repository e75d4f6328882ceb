import test_tabs { css, wait }
import ./geometry/plane { point }
import ./player { Player }
import ./rules/samples { eighth, fold }

with test_tabs

test "each order keeps its folds and turns, through another order and a reload" {
  set_time_limit(120s)
  var cook = Player()
  cook.drag_folds([fold(0, 0)])
  cook.tab.click("Turn over")
  cook.expected = cook.expected.turned_over()
  wait(600ms)
  cook.drag_folds([fold(90, 0)])
  (picture_left, ticket_left) = (cook.picture(), cook.goals())

  cook.choose("Bullseye")
  cook.tab.click("Hint")
  cook.tab.reload()
  expect cook.title() == "Bullseye for Amara" and cook.has_folds(1)
  cook.tab.click("Hint")
  expect cook.advice() == "That's 2 of the chef's 4 folds. Can you finish it?"

  cook.choose("The Usual")
  expect cook.has_folds(2) and cook.goals() == ticket_left and cook.picture() == picture_left
  for folds in [1, 1, 0] {
    cook.tab.click("Undo")
    expect cook.has_folds(folds)
  }

  expect cook.tab.is_disabled("Undo") and cook.tab.is_disabled("Unfold")
  cook.tab.reload()
  expect cook.title() == "The Usual for Odile" and cook.tab.is_disabled("Unfold")
}

// Returns the creases that the drags made.
fn fold_cream_tea(edit cook: Player) -> Text {
  cook.choose("Cream Tea")
  cook.expected = cook.kept_work().bundle
  cook.drag_folds(eighth)
  cook.creases()
}

fn expect_three_undos_left(cook: Player) {
  for folds in [2, 1, 0] {
    cook.tab.click("Undo")
    expect cook.has_folds(folds)
  }

  expect cook.tab.is_disabled("Undo")
}

test "Undo brings back the folds that Hint replaced, after a reload or another order" {
  set_time_limit(120s)
  var cook = Player()
  mine = fold_cream_tea(edit cook)
  cook.take_hints(2)
  cook.tab.reload()
  expect cook.has_folds(2) and cook.creases() == "(235, -1) (358, -4)"
  cook.tab.click("Undo")
  expect cook.has_folds(1) and cook.creases() == "(235, -1)"
  cook.tab.click("Undo")
  expect cook.has_folds(3) and cook.creases() == mine

  cook.tab.click("Redo")
  cook.choose("Bullseye")
  cook.choose("Cream Tea")
  cook.tab.click("Undo")
  expect cook.has_folds(3) and cook.creases() == mine
  expect_three_undos_left(cook)
}

test "the folds that Hint replaced aren't kept once it's undone, or the crepe is unfolded" {
  set_time_limit(120s)
  var cook = Player()
  mine = fold_cream_tea(edit cook)
  for tool in ["Hint", "Undo"] { cook.tab.click(tool) }
  cook.tab.reload()
  expect cook.has_folds(3) and cook.creases() == mine
  expect_three_undos_left(cook)

  _ = fold_cream_tea(edit cook)
  for tool in ["Hint", "Unfold"] { cook.tab.click(tool) }
  cook.tab.reload()
  expect cook.has_folds(0) and cook.tab.is_disabled("Undo")
}

test "removing the last fold forgets the bundle that Hint replaced, and Undo brings it back" {
  var cook = Player(title: "Bullseye", moves: [fold(0, 0), fold(90, 0)])
  cook.take_hints(1)
  cook.choose_fold(1)
  cook.tab.click("Remove")
  if each(false, true) {
    cook.tab.click("Undo")
    cook.tab.reload()
    expect cook.has_folds(1) and cook.creases() == "(63, 9)"
    cook.tab.click("Undo")
    expect cook.has_folds(2) and cook.creases() == "(0, 0) (90, 0)"
  } else {
    cook.tab.reload()
    expect cook.has_folds(0) and cook.tab.is_disabled("Undo")
  }
}

test "a drag that wasn't let go isn't kept" {
  cook = Player()
  cook.take_hints(1)
  cook.hold(point(100.0, 40.0), point(-20.0, 40.0))
  expect cook.advice() == "Let go to fold, or drag back to cancel."
  cook.tab.reload()
  expect cook.has_folds(1)
}

test "Undo takes back every move of a bundle that has over a hundred" {
  set_time_limit(120s)
  cook = Player()
  turns = List.filled(101, `"turn_over"`).join(",")
  cook.tab.store(:local, "folds/The Usual", `{"moves":[{"fold":[1,0,0]},` + turns + "]}")
  cook.tab.reload()
  for _ in 0..101 { cook.tab.press("ctrl+z") }
  expect cook.has_folds(1)
  cook.tab.press("ctrl+z")
  expect cook.has_folds(0) and cook.tab.is_disabled("Undo")
}

test "Undo goes on through a replaced bundle, though the two have over a hundred moves" {
  set_time_limit(120s)
  cook = Player()
  turns = List.filled(99, `"turn_over"`).join(",")
  cook.tab.store(:local, "folds/The Usual", `{"moves":[{"fold":[1,0,0]},` + turns + "]}")
  cook.tab.reload()
  cook.take_hints(2)
  cook.tab.reload()
  cook.press_times("ctrl+z", 101)
  expect cook.creases() == "(0, 0)"
  cook.tab.press("ctrl+z")
  expect cook.has_folds(0) and cook.tab.is_disabled("Undo")
}

test "folds that can't be read or made give an open crepe, and harm nothing else" {
  set_time_limit(120s)
  cook = Player()
  cook.take_hints(3)
  cook.tab.click("Serve")
  cook.choose("Bullseye")
  cook.take_hints(2)
  damaged = each(`{"moves":[{"fo`, `{"moves":[{"fold":[1,0,0]},{"fold":[1,0,900]}]}`)
  cook.tab.store(:local, "folds/Bullseye", damaged)
  cook.tab.reload()
  expect cook.title() == "Bullseye for Amara" and cook.has_folds(0) and cook.tab.is_disabled("Undo")
  cook.take_hints(1)
  cook.tab.reload()
  expect cook.has_folds(1)
  cook.choose("The Usual")
  expect cook.has_folds(3) and cook.total() == "3 of 24"
}

test "a kept order that isn't on the menu is passed over" {
  Player().tab.store(:local, "order", "Waffles")
  expect Player().title() == "The Usual for Odile"
}

test "folds that the browser won't save are still there after another order" {
  cook = Player()
  cook.take_hints(1)
  cook.tab.set_storage_full(true)
  cook.take_hints(2)
  cook.choose("Bullseye")
  cook.choose("The Usual")
  expect cook.has_folds(3)

  // Another tab then finds room for a later change.
  cook.choose("Bullseye")
  cook.tab.set_storage_full(false)
  Player().take_hints(1)
  cook.choose("The Usual")
  expect cook.has_folds(2)
}

test "a made-up order is kept with its folds, and Orders offers it" {
  set_time_limit(120s)
  cook = Player()
  cook.make_one_up()
  cook.take_hints(2)
  (picture_left, ticket_left) = (cook.picture(), cook.whole_ticket())
  cook.choose("The Usual")
  cook.tab.reload()
  cook.choose("Cook's Whim")
  expect cook.has_folds(2) and cook.whole_ticket() == ticket_left and cook.picture() == picture_left
  cook.tab.reload()
  expect cook.has_folds(2) and cook.whole_ticket() == ticket_left
  cook.tab.click("Hint")
  expect cook.has_folds(3)
  cook.finish_by_hints()
  cook.serve_and_skip()
  expect cook.stars() == "3 of 3 stars"
}

test "a made-up order outlasts damage to its folds, and a damaged one is passed over" {
  set_time_limit(120s)
  cook = Player()
  cook.make_one_up()
  when_open = cook.whole_ticket()
  cook.take_hints(1)
  cook.tab.store(:local, "folds/Cook's Whim", "[")
  cook.tab.reload()
  expect cook.whole_ticket() == when_open
  cook.tab.store(:local, "made-up", "[")
  cook.tab.reload()
  cook.tab.click("Orders")
  expect cook.title() == "The Usual for Odile" and cook.tab.count(css(".order-card")) == 8
}

test "a made-up order that the browser won't save is still there after another order" {
  cook = Player()
  cook.make_one_up()
  cook.tab.set_storage_full(true)
  cook.make_one_up()
  cook.take_hints(2)
  ticket_left = cook.whole_ticket()
  cook.choose("The Usual")
  cook.choose("Cook's Whim")
  expect cook.has_folds(2) and cook.whole_ticket() == ticket_left
}
