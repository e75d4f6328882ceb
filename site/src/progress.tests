import test_tabs { css, wait }
import ./player { Player }

with test_tabs

test "three stars are kept, and a reload opens the order that earned them" {
  var cook = Player()
  expect cook.total() == "0 of 24"
  cook.fold_like_the_chef(menu.orders[0])
  cook.serve_and_skip()
  cook.tab.reload()
  expect cook.total() == "3 of 24" and cook.title() == "The Usual for Odile" and cook.has_folds(3)
  cook.tab.click("Orders")
  expect cook.tab.texts(css(".order-card small"))[..2] == ["in 3 folds", "for Tomás"]
  expect cook.tab.count(css(".order-card .earned")) == 3
}

test "with only scores saved, the first order that lacks three stars is waiting" {
  Player().tab.store(:local, "scores", `{"best":{"The Usual":{"stars":3,"folds":3}}}`)
  cook = Player()
  expect cook.total() == "3 of 24" and cook.title() == "Four Corners for Tomás"
}

test "serving the same order twice doesn't add its stars twice" {
  var cook = Player()
  cook.fold_in_eighths()
  cook.serve_and_skip()
  cook.tab.click("Back to the table")
  cook.serve_and_skip()
  expect cook.total() == "2 of 24"
}

test "a crepe that was eaten earns its stars, though the player left just before the verdict" {
  var cook = Player()
  cook.fold_in_eighths()
  cook.tab.click("Serve")
  wait(13s)
  expect cook.tab.count(css(".bites li")) == 6 and cook.tab.is_visible("Skip to the end")
  cook.tab.click("Back to the table")
  expect cook.total() == "2 of 24"
}

// The stars on each card in the list of orders.
fn stars_listed(cook: Player) -> List<Int> {
  cook.tab.click("Orders")
  stars = List.filled_by(8, i => cook.tab.count(css(".orders li:nth-child({i + 1}) .earned")))
  cook.tab.click("Close")
  stars
}

test "choosing another order before the first bite leaves the stars with the one that was served" {
  cook = Player()
  cook.take_hints(3)
  cook.tab.click("Serve")
  cook.choose("Bullseye")
  wait(30s)
  expect cook.title() == "Bullseye for Amara" and cook.total() == "3 of 24"
  cook.tab.reload()
  expect cook.total() == "3 of 24" and stars_listed(cook) == [3, 0, 0, 0, 0, 0, 0, 0]
  cook.choose("The Usual")
  expect cook.has_folds(3) and cook.tab.is_enabled("Serve")
}

type Exit = back | another_order | made_up_order | reload | skip | stay

test "however and whenever a meal is left, its order has its score, and no other does" {
  set_time_limit(120s)
  cook = Player()
  cook.choose("Four Corners")
  cook.press_times("h", 3)
  cook.tab.press("s")
  wait(each(600ms, 13s))
  match each(Exit.all) {
    :back => cook.tab.click("Back to the table")
    :another_order => cook.choose("Bullseye")
    :made_up_order => cook.make_one_up()
    :reload => cook.tab.reload()
    :skip => cook.tab.click("Skip to the end")
    :stay => {}
  }

  wait(20s)
  expect cook.tab.stored(:local, "scores") == `{"best":{"Four Corners":{"stars":3,"folds":3}}}`
}

test "scores that can't be read are treated as none" {
  Player().tab.store(:local, "scores", `{"best":{"The Usual":{"stars":9,"folds":1}}}`)
  cook = Player()
  expect cook.total() == "0 of 24" and cook.title() == "The Usual for Odile"
}

test "an order that the cook makes up can be solved, and adds nothing to the total" {
  cook = Player()
  cook.make_one_up()
  expect cook.title().starts_with("Cook's Whim")
  cook.finish_by_hints()
  cook.serve_and_skip()
  expect cook.stars() == "3 of 3 stars" and cook.total() == "0 of 24"
  cook.tab.click("Next order")
  expect cook.title().starts_with("Cook's Whim") and cook.has_folds(0)
}

test "the verdict is still given when the score can't be saved" {
  var cook = Player()
  cook.fold_in_eighths()
  cook.tab.set_storage_full(true)
  cook.serve_and_skip()
  expect cook.stars() == "2 of 3 stars"
}

test "turning over doesn't count as a fold in the score" {
  var cook = Player()
  for _ in 0..2 { cook.tab.press("t") }
  cook.fold_in_eighths()
  cook.serve_and_skip()
  cook.tab.click("Orders")
  expect cook.tab.texts(css(".order-card small"))[0] == "in 3 folds"
}
