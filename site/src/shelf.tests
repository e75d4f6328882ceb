import test_tabs { TestColor, css, wait }
import ./geometry/plane { point }
import ./player { Player }
import ./rules/samples { eighth, fold }

with test_tabs

// The colors on a grid of spots across the table, once it has come to rest.
fn picture(cook: Player) -> List<TestColor> {
  cook.tab.hover("Orders")
  wait(600ms)
  box = cook.tab.bounding_box(css("#table"))
  List.filled_by(49, i => {
    (across, down) = (F64(i % 7 + 1) / 8.0, F64(i / 7 + 1) / 8.0)
    cook.tab.color_at(css("#table"), box.width * across, box.height * down)
  })
}

test "each order keeps its folds and turns, through another order and a reload" {
  set_time_limit(120s)
  var cook = Player()
  cook.drag_folds([fold(0, 0)])
  cook.tab.click("Turn over")
  cook.expected = cook.expected.turned_over()
  wait(600ms)
  cook.drag_folds([fold(90, 0)])
  (picture_left, ticket_left) = (picture(cook), cook.goals())

  cook.choose("Bullseye")
  cook.tab.click("Hint")
  cook.tab.reload()
  expect cook.title() == "Bullseye for Amara" and cook.has_folds(1)
  cook.tab.click("Hint")
  expect cook.advice() == "That's 2 of the chef's 4 folds. Can you finish it?"

  cook.choose("The Usual")
  expect cook.has_folds(2) and cook.goals() == ticket_left and picture(cook) == picture_left
  for folds in [1, 1, 0] {
    cook.tab.click("Undo")
    expect cook.has_folds(folds)
  }

  expect cook.tab.is_disabled("Undo") and cook.tab.is_disabled("Unfold")
  cook.tab.reload()
  expect cook.title() == "The Usual for Odile" and cook.tab.is_disabled("Unfold")
}

// Returns the creases that the drags made.
fn fold_cream_tea(edit cook: Player) -> Text {
  cook.choose("Cream Tea")
  cook.expected = cook.kept_work().bundle
  cook.drag_folds(eighth)
  cook.creases()
}

fn expect_three_undos_left(cook: Player) {
  for folds in [2, 1, 0] {
    cook.tab.click("Undo")
    expect cook.has_folds(folds)
  }

  expect cook.tab.is_disabled("Undo")
}

test "Undo brings back the folds that Hint replaced, after a reload or another order" {
  set_time_limit(120s)
  var cook = Player()
  mine = fold_cream_tea(edit cook)
  cook.take_hints(2)
  cook.tab.reload()
  expect cook.has_folds(2) and cook.creases() == "(235, -1) (358, -4)"
  cook.tab.click("Undo")
  expect cook.has_folds(1) and cook.creases() == "(235, -1)"
  cook.tab.click("Undo")
  expect cook.has_folds(3) and cook.creases() == mine

  cook.tab.click("Redo")
  cook.choose("Bullseye")
  cook.choose("Cream Tea")
  cook.tab.click("Undo")
  expect cook.has_folds(3) and cook.creases() == mine
  expect_three_undos_left(cook)
}

test "the folds that Hint replaced aren't kept once it's undone, or the crepe is unfolded" {
  set_time_limit(120s)
  var cook = Player()
  mine = fold_cream_tea(edit cook)
  for tool in ["Hint", "Undo"] { cook.tab.click(tool) }
  cook.tab.reload()
  expect cook.has_folds(3) and cook.creases() == mine
  expect_three_undos_left(cook)

  _ = fold_cream_tea(edit cook)
  for tool in ["Hint", "Unfold"] { cook.tab.click(tool) }
  cook.tab.reload()
  expect cook.has_folds(0) and cook.tab.is_disabled("Undo")
}

test "two tabs keep each other's folds, and each reloads its own order" {
  set_time_limit(120s)
  (first, second) = (Player(), Player())
  first.take_hints(1)
  second.choose("Bullseye")
  second.take_hints(2)
  first.take_hints(1)

  third = Player()
  expect third.title() == "The Usual for Odile" and third.has_folds(2)
  second.tab.reload()
  expect second.title() == "Bullseye for Amara"
  third.choose("Bullseye")
  expect third.has_folds(2)
}

test "a reload opens the order that a tab was showing, though nothing was chosen there" {
  (first, second) = (Player(), Player())
  second.choose("Cream Tea")
  first.tab.reload()
  expect first.title() == "The Usual for Odile"
}

test "opening or reloading a tab doesn't change the order that a new one opens" {
  set_time_limit(120s)
  first = Player()
  first.choose("Bullseye")
  first.take_hints(4)
  second = Player()
  expect second.title() == "Bullseye for Amara" and second.has_folds(4)
  first.choose("Cream Tea")
  second.tab.reload()
  expect second.title() == "Bullseye for Amara" and second.has_folds(4)
  expect Player().title() == "Cream Tea for Bastien"
}

test "the later change to an order is kept, and nothing else that a tab does counts as one" {
  set_time_limit(120s)
  (first, second) = (Player(), Player())
  first.take_hints(3)
  second.take_hints(1)

  // None of these changes the first tab's bundle.
  for key in ["h", "ctrl+shift+z", "x", "s"] { first.tab.press(key) }
  first.tab.click("Skip to the end")
  first.choose("The Usual")
  expect first.has_folds(3)
  first.choose("Bullseye")
  first.choose("The Usual")
  expect first.has_folds(1)

  second.take_hints(2)
  first.take_hints(1)
  second.tab.reload()
  expect second.has_folds(2)
}

test "a drag that wasn't let go isn't kept" {
  cook = Player()
  cook.take_hints(1)
  cook.hold(point(100.0, 40.0), point(-20.0, 40.0))
  expect cook.advice() == "Let go to fold, or drag back to cancel."
  cook.tab.reload()
  expect cook.has_folds(1)
}

test "Undo takes back every move of a bundle that has over a hundred" {
  set_time_limit(120s)
  cook = Player()
  turns = List.filled(101, `"turn_over"`).join(",")
  cook.tab.store(:local, "folds/The Usual", `{"moves":[{"fold":[1,0,0]},` + turns + "]}")
  cook.tab.reload()
  for _ in 0..101 { cook.tab.press("ctrl+z") }
  expect cook.has_folds(1)
  cook.tab.press("ctrl+z")
  expect cook.has_folds(0) and cook.tab.is_disabled("Undo")
}

test "Undo goes on through a replaced bundle, though the two have over a hundred moves" {
  set_time_limit(120s)
  cook = Player()
  turns = List.filled(99, `"turn_over"`).join(",")
  cook.tab.store(:local, "folds/The Usual", `{"moves":[{"fold":[1,0,0]},` + turns + "]}")
  cook.tab.reload()
  cook.take_hints(2)
  cook.tab.reload()
  cook.press_times("ctrl+z", 101)
  expect cook.creases() == "(0, 0)"
  cook.tab.press("ctrl+z")
  expect cook.has_folds(0) and cook.tab.is_disabled("Undo")
}

test "folds that can't be read or made give an open crepe, and harm nothing else" {
  set_time_limit(120s)
  cook = Player()
  cook.take_hints(3)
  cook.tab.click("Serve")
  cook.choose("Bullseye")
  cook.take_hints(2)
  damaged = each(`{"moves":[{"fo`, `{"moves":[{"fold":[1,0,0]},{"fold":[1,0,900]}]}`)
  cook.tab.store(:local, "folds/Bullseye", damaged)
  cook.tab.reload()
  expect cook.title() == "Bullseye for Amara" and cook.has_folds(0) and cook.tab.is_disabled("Undo")
  cook.take_hints(1)
  cook.tab.reload()
  expect cook.has_folds(1)
  cook.choose("The Usual")
  expect cook.has_folds(3) and cook.total() == "3 of 24"
}

test "a kept order that isn't on the menu is passed over" {
  Player().tab.store(:local, "order", "Waffles")
  expect Player().title() == "The Usual for Odile"
}

test "folds that the browser won't save are still there after another order" {
  cook = Player()
  cook.take_hints(1)
  cook.tab.set_storage_full(true)
  cook.take_hints(2)
  cook.choose("Bullseye")
  cook.choose("The Usual")
  expect cook.has_folds(3)

  // Another tab then finds room for a later change.
  cook.choose("Bullseye")
  cook.tab.set_storage_full(false)
  Player().take_hints(1)
  cook.choose("The Usual")
  expect cook.has_folds(2)
}

// The customer, the cone, the fillings and how the folds are doing.
fn whole_ticket(cook: Player) -> List<Text> { cook.tab.texts(css(".ticket")) }

test "a made-up order is kept with its folds, and Orders offers it" {
  set_time_limit(120s)
  cook = Player()
  cook.make_one_up()
  cook.take_hints(2)
  (picture_left, ticket_left) = (picture(cook), whole_ticket(cook))
  cook.choose("The Usual")
  cook.tab.reload()
  cook.choose("Cook's Whim")
  expect cook.has_folds(2) and whole_ticket(cook) == ticket_left and picture(cook) == picture_left
  cook.tab.reload()
  expect cook.has_folds(2) and whole_ticket(cook) == ticket_left
  cook.tab.click("Hint")
  expect cook.has_folds(3)
  cook.finish_by_hints()
  cook.serve_and_skip()
  expect cook.stars() == "3 of 3 stars"
}

test "making up another replaces it, with an open crepe and none of its stars" {
  set_time_limit(120s)
  cook = Player()
  cook.make_one_up()
  cook.finish_by_hints()
  cook.tab.click("Serve")
  cook.make_one_up()
  picture_left = picture(cook)
  cook.tab.reload()
  expect cook.has_folds(0) and picture(cook) == picture_left
  cook.tab.click("Orders")
  expect cook.tab.count(css(".order-card")) == 9 and cook.tab.count(css(".order-card .earned")) == 0
}

test "folding a made-up order that another tab has replaced leaves the new one alone" {
  set_time_limit(120s)
  (first, second) = (Player(), Player())
  first.make_one_up()
  second.make_one_up()
  second.take_hints(2)
  first.take_hints(1)
  expect first.has_folds(1) and whole_ticket(first) != whole_ticket(second)
  first.choose("Cook's Whim")
  expect first.has_folds(2) and whole_ticket(first) == whole_ticket(second)
}

fn made_up_seed(cook: Player) -> Text? { cook.tab.stored(:local, "made-up") }

test "after the menu, Next order opens the kept made-up order, until that one is served" {
  set_time_limit(120s)
  cook = Player()
  cook.make_one_up()
  cook.take_hints(2)
  (seed, ticket_left) = (made_up_seed(cook), whole_ticket(cook))
  cook.choose("The Critic")
  cook.take_hints(4)
  cook.serve_and_move_on()
  expect cook.has_folds(2) and whole_ticket(cook) == ticket_left and made_up_seed(cook) == seed

  cook.finish_by_hints()
  cook.serve_and_move_on()
  expect cook.title().starts_with("Cook's Whim")
    and cook.has_folds(0)
    and made_up_seed(cook) != seed
}

test "after the menu, Next order makes one up if none is kept" {
  set_time_limit(120s)
  cook = Player()
  cook.choose("The Critic")
  cook.take_hints(4)
  cook.serve_and_move_on()
  expect cook.title().starts_with("Cook's Whim") and cook.has_folds(0)
}

test "Next order opens the order that another tab has made up, with its folds" {
  set_time_limit(120s)
  (first, second) = (Player(), Player())
  first.make_one_up()
  first.finish_by_hints()
  second.make_one_up()
  second.take_hints(1)
  first.serve_and_move_on()
  expect first.has_folds(1) and whole_ticket(first) == whole_ticket(second)
}

test "Next order doesn't replace a made-up order that this tab hasn't heard of" {
  set_time_limit(120s)
  cook = Player()
  cook.choose("The Critic")
  cook.take_hints(4)
  cook.tab.store(:local, "made-up", "3", is_heard: false)
  cook.serve_and_move_on()
  expect cook.title() == "Cook's Whim for Amara" and made_up_seed(cook) == "3"
}

test "a made-up order outlasts damage to its folds, and a damaged one is passed over" {
  set_time_limit(120s)
  cook = Player()
  cook.make_one_up()
  when_open = whole_ticket(cook)
  cook.take_hints(1)
  cook.tab.store(:local, "folds/Cook's Whim", "[")
  cook.tab.reload()
  expect whole_ticket(cook) == when_open
  cook.tab.store(:local, "made-up", "[")
  cook.tab.reload()
  cook.tab.click("Orders")
  expect cook.title() == "The Usual for Odile" and cook.tab.count(css(".order-card")) == 8
}

test "a made-up order that the browser won't save is still there after another order" {
  cook = Player()
  cook.make_one_up()
  cook.tab.set_storage_full(true)
  cook.make_one_up()
  cook.take_hints(2)
  ticket_left = whole_ticket(cook)
  cook.choose("The Usual")
  cook.choose("Cook's Whim")
  expect cook.has_folds(2) and whole_ticket(cook) == ticket_left
}
