// Goes from order to order in one tab. tabs.tests does that in several.
import test_tabs { css }
import ./player { Player }

with test_tabs

test "the next order starts with an open crepe, and nothing to undo" {
  var cook = Player()
  cook.fold_in_eighths()
  cook.serve_and_skip()
  cook.tab.click("Next order")
  expect cook.title() == "Four Corners for Tomás"
    and cook.has_folds(0)
    and cook.tab.is_disabled("Undo")
}

test "choosing the order that's on the table keeps its folds" {
  var cook = Player()
  cook.fold_in_eighths()
  cook.choose("The Usual")
  expect cook.has_folds(3)
}

test "a new made-up order replaces the old one, with an open crepe and none of its stars" {
  set_time_limit(120s)
  cook = Player()
  cook.make_one_up()
  cook.finish_by_hints()
  cook.tab.click("Serve")
  cook.make_one_up()
  picture_left = cook.picture()
  cook.tab.reload()
  expect cook.has_folds(0) and cook.picture() == picture_left
  cook.tab.click("Orders")
  expect cook.tab.count(css(".order-card")) == 9 and cook.tab.count(css(".order-card .earned")) == 0
}

test "after the menu, Next order opens the kept made-up order, until that one is served" {
  set_time_limit(120s)
  cook = Player()
  cook.make_one_up()
  cook.take_hints(2)
  (seed, ticket_left) = (cook.made_up_seed(), cook.whole_ticket())
  cook.choose("The Critic")
  cook.take_hints(4)
  cook.serve_and_move_on()
  expect cook.has_folds(2) and cook.whole_ticket() == ticket_left and cook.made_up_seed() == seed

  cook.finish_by_hints()
  cook.serve_and_move_on()
  expect cook.title().starts_with("Cook's Whim")
    and cook.has_folds(0)
    and cook.made_up_seed() != seed
}

test "after the menu, Next order makes one up if none is kept" {
  set_time_limit(120s)
  cook = Player()
  cook.choose("The Critic")
  cook.take_hints(4)
  cook.serve_and_move_on()
  expect cook.title().starts_with("Cook's Whim") and cook.has_folds(0)
}
