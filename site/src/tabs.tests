// Plays in several tabs at once, first in written cases, and then at random beside a plain model.
import random { Rng }
import test_tabs { css, wait }
import ./player { Player }
import ./rules/folding { Folding, Move }
import ./rules/made_up
import ./rules/menu
import ./rules/order { Order }
import ./words

with test_tabs

test "two tabs keep each other's folds, and each reloads its own order" {
  set_time_limit(120s)
  (first, second) = (Player(), Player())
  first.take_hints(1)
  second.choose("Bullseye")
  second.take_hints(2)
  first.take_hints(1)

  third = Player()
  expect third.title() == "The Usual for Odile" and third.has_folds(2)
  second.tab.reload()
  expect second.title() == "Bullseye for Amara"
  third.choose("Bullseye")
  expect third.has_folds(2)
}

test "a reload opens the order that a tab was showing, though nothing was chosen there" {
  (first, second) = (Player(), Player())
  second.choose("Cream Tea")
  first.tab.reload()
  expect first.title() == "The Usual for Odile"
}

test "opening or reloading a tab doesn't change the order that a new one opens" {
  set_time_limit(120s)
  first = Player()
  first.choose("Bullseye")
  first.take_hints(4)
  second = Player()
  expect second.title() == "Bullseye for Amara" and second.has_folds(4)
  first.choose("Cream Tea")
  second.tab.reload()
  expect second.title() == "Bullseye for Amara" and second.has_folds(4)
  expect Player().title() == "Cream Tea for Bastien"
}

test "the later change to an order is kept, and nothing else that a tab does counts as one" {
  set_time_limit(120s)
  (first, second) = (Player(), Player())
  first.take_hints(3)
  second.take_hints(1)

  // None of these changes the first tab's bundle.
  for key in ["h", "ctrl+shift+z", "x", "s"] { first.tab.press(key) }
  first.tab.click("Skip to the end")
  first.choose("The Usual")
  expect first.has_folds(3)
  first.choose("Bullseye")
  first.choose("The Usual")
  expect first.has_folds(1)

  second.take_hints(2)
  first.take_hints(1)
  second.tab.reload()
  expect second.has_folds(2)
}

test "folding a made-up order that another tab has replaced leaves the new one alone" {
  set_time_limit(120s)
  (first, second) = (Player(), Player())
  first.make_one_up()
  second.make_one_up()
  second.take_hints(2)
  first.take_hints(1)
  expect first.has_folds(1) and first.whole_ticket() != second.whole_ticket()
  first.choose("Cook's Whim")
  expect first.has_folds(2) and first.whole_ticket() == second.whole_ticket()
}

test "Orders marks the order on the table, and not a made-up one that has replaced it" {
  set_time_limit(120s)
  (first, second) = (Player(), Player())
  for cook in [first, second] { cook.make_one_up() }
  for cook in [first, second] { cook.tab.click("Orders") }
  marked = css(".order-card[aria-current=true] b")
  expect first.tab.texts(marked).is_empty() and second.tab.texts(marked) == ["Cook's Whim"]
}

test "Next order opens the order that another tab has made up, with its folds" {
  set_time_limit(120s)
  (first, second) = (Player(), Player())
  first.make_one_up()
  first.finish_by_hints()
  second.make_one_up()
  second.take_hints(1)
  first.serve_and_move_on()
  expect first.has_folds(1) and first.whole_ticket() == second.whole_ticket()
}

test "Next order doesn't replace a made-up order that this tab hasn't heard of" {
  set_time_limit(120s)
  cook = Player()
  cook.choose("The Critic")
  cook.take_hints(4)
  cook.tab.store(:local, "made-up", "3", is_heard: false)
  cook.serve_and_move_on()
  expect cook.title() == "Cook's Whim for Amara" and cook.made_up_seed() == "3"
}

test "two tabs that serve their meals at the same time keep both scores" {
  (first, second) = (Player(), Player())
  second.choose("Four Corners")
  for cook in [first, second] { cook.finish_by_hints() }
  for cook in [first, second] { cook.tab.click("Serve") }
  wait(30s)
  expect first.total() == "6 of 24" and second.total() == "6 of 24"
}

test "a worse try doesn't replace another tab's score that this one hasn't heard of" {
  var cook = Player()
  cook.fold_in_eighths()
  cook.tab.store(:local, "scores", `{"best":{"The Usual":{"stars":3,"folds":5}}}`, is_heard: false)
  cook.serve_and_skip()
  cook.tab.reload()
  expect cook.total() == "3 of 24"
}

// The rest of this file goes from order to order at random. No press may lose an order or its
// folds, or put the wrong one on a table.
type Dish = on_menu(position: Int) | made_up(seed: Int)
type Press = choose(Dish) | make_one_up | hint | serve_and_move_on | reload

// All the folds here are the chef's, so a count says which they are.
data Table { dish: Dish, folds: Int = 0 }

// `latest` is the order that was last chosen or changed in any tab.
data Model {
  tables: List<Table> = [],
  kept: Map<Dish, Int> = Map(),
  made_up: Dish? = none,
  latest: Dish = :on_menu(0),
}

fn order_of(dish: Dish) -> Order {
  match dish {
    :on_menu(position) => menu.orders[position]
    :made_up(seed) => made_up.from_seed(seed) else panic("the cook made this one up")
  }
}

// What a tab shows when it loads. A made-up order that has been replaced gives way to the new one.
fn Model.loaded(self, last: Dish) -> Table {
  dish = if last is :made_up(_) and @made_up is some(newest) { newest } else { last }
  Table { dish, folds: @kept.get(dish) else 0 }
}

fn Model.choose(edit self, tab: Int, dish: Dish) {
  @latest = dish
  if dish != @tables[tab].dish { @tables[tab] = Table { dish, folds: @kept.get(dish) else 0 } }
}

fn Model.hint(edit self, tab: Int) {
  Table { dish, folds } = @tables[tab]
  if folds == order_of(dish).chef_folds.size { return }
  @tables[tab].folds = folds + 1
  @kept[dish] = folds + 1
  @latest = dish
}

fn kept_made_up(cook: Player) -> Dish? { Dish.made_up(try (try cook.made_up_seed()).to_int()) }

// Only the page knows which order the cook has just made up.
fn Model.take_new_order(edit self, tab: Int, cook: Player) {
  dish = kept_made_up(cook) else panic("no order was made up")
  expect dish != @made_up
  @made_up = dish
  _ = @kept.swap_remove(dish)
  @choose(tab, dish)
}

fn Model.move_on(edit self, tab: Int, cook: Player) {
  served = copy @tables[tab].dish
  if served is :on_menu(position) and position + 1 < menu.orders.size {
    @choose(tab, :on_menu(position + 1))
  } else if @made_up is some(waiting) and waiting != served {
    @choose(tab, waiting)
  } else {
    @take_new_order(tab, cook)
  }
}

fn Model.play(edit self, tab: Int, cook: Player, press: Press) {
  match press {
    :choose(dish) => {
      cook.choose(order_of(dish).title)
      @choose(tab, dish)
    }
    :make_one_up => {
      cook.make_one_up()
      @take_new_order(tab, cook)
    }
    :hint => {
      cook.tab.press("h")
      @hint(tab)
    }
    :serve_and_move_on => {
      while cook.tab.is_enabled("Hint") { @play(tab, cook, :hint) }
      cook.serve_and_move_on()
      @move_on(tab, cook)
    }
    :reload => {
      cook.tab.reload()
      @tables[tab] = @loaded(@tables[tab].dish)
    }
  }
}

fn Model.check(self, tab: Int, cook: Player) {
  Table { dish, folds } = @tables[tab]
  asked = order_of(dish)
  moves = asked.chef_folds[..folds].map(crease => Move.fold(crease))
  work = Folding.replay(asked.crepe, moves) else panic("the chef's folds can be made")
  expect cook.title() == "{asked.title} for {asked.customer.label}"
  expect cook.has_folds(folds)
  expect cook.goals() == words.goals(asked, asked.review(work.bundle)).map(goal => goal.detail)
  expect kept_made_up(cook) == @made_up
}

// The orders are near the end of the menu, so that it often runs out.
fn Model.draw(self, edit rng: Rng) -> Press {
  match rng.below(11) {
    0 => :choose(:on_menu(6))
    1 => :choose(:on_menu(7))
    2 => :choose(@made_up else Dish.on_menu(7))
    3 => :make_one_up
    4 | 5 => :hint
    6 | 7 => :serve_and_move_on
    else => :reload
  }
}

test "each tab has the right order with its folds, whatever the others do" {
  set_time_limit(360s)
  var cooks = List<Player>(), model = Model {}, rng = random.new(each(0..3))
  for step in 0..40 {
    // Two tabs are open from the start, and others join them.
    while cooks.size < 2 + step / 10 {
      cooks.push(Player())
      model.tables.push(model.loaded(model.latest))
      model.check(cooks.size - 1, cooks[cooks.size - 1])
    }

    tab = rng.below(cooks.size)
    model.play(tab, cooks[tab], model.draw(edit rng))
    model.check(tab, cooks[tab])
  }
}
