// Goes from order to order at random, in several tabs and in a plain model of them. No press may
// lose an order or its folds, or put the wrong one on a table.
import random { Rng }
import test_tabs { css }
import ./player { Player }
import ./rules/folding { Folding, Move }
import ./rules/menu
import ./rules/order { Order }
import ./rules/special
import ./words

with test_tabs

type Dish = on_menu(position: Int) | made_up(seed: Int)
type Press = choose(Dish) | make_one_up | hint | serve_and_move_on | reload

// All the folds here are the chef's, so a count says which they are.
data Table { dish: Dish, folds: Int = 0 }

// `latest` is the order that was last chosen or changed in any tab.
data Model {
  tables: List<Table> = [],
  kept: Map<Dish, Int> = Map(),
  made_up: Dish? = none,
  latest: Dish = :on_menu(0),
}

fn order_of(dish: Dish) -> Order {
  match dish {
    :on_menu(position) => menu.orders[position]
    :made_up(seed) => special.invent(seed) else panic("the cook made this one up")
  }
}

// What a tab shows when it loads. A made-up order that has been replaced gives way to the new one.
fn Model.loaded(self, last: Dish) -> Table {
  dish = if last is :made_up(_) and @made_up is some(newest) { newest } else { last }
  Table { dish, folds: @kept.get(dish) else 0 }
}

fn Model.choose(edit self, tab: Int, dish: Dish) {
  @latest = dish
  if dish != @tables[tab].dish { @tables[tab] = Table { dish, folds: @kept.get(dish) else 0 } }
}

fn Model.hint(edit self, tab: Int) {
  Table { dish, folds } = @tables[tab]
  if folds == order_of(dish).chef_folds.size { return }
  @tables[tab].folds = folds + 1
  @kept[dish] = folds + 1
  @latest = dish
}

fn kept_made_up(cook: Player) -> Dish? {
  Dish.made_up(try (try cook.tab.stored(:local, "made-up")).to_int())
}

// Only the page knows which order the cook has just made up.
fn Model.take_new_order(edit self, tab: Int, cook: Player) {
  dish = kept_made_up(cook) else panic("no order was made up")
  expect dish != @made_up
  @made_up = dish
  _ = @kept.swap_remove(dish)
  @choose(tab, dish)
}

fn Model.move_on(edit self, tab: Int, cook: Player) {
  served = copy @tables[tab].dish
  if served is :on_menu(position) and position + 1 < menu.orders.size {
    @choose(tab, :on_menu(position + 1))
  } else if @made_up is some(waiting) and waiting != served {
    @choose(tab, waiting)
  } else {
    @take_new_order(tab, cook)
  }
}

fn Model.play(edit self, tab: Int, cook: Player, press: Press) {
  match press {
    :choose(dish) => {
      cook.choose(order_of(dish).title)
      @choose(tab, dish)
    }
    :make_one_up => {
      cook.make_one_up()
      @take_new_order(tab, cook)
    }
    :hint => {
      cook.tab.press("h")
      @hint(tab)
    }
    :serve_and_move_on => {
      while cook.tab.is_enabled("Hint") { @play(tab, cook, :hint) }
      cook.serve_and_move_on()
      @move_on(tab, cook)
    }
    :reload => {
      cook.tab.reload()
      @tables[tab] = @loaded(@tables[tab].dish)
    }
  }
}

fn Model.check(self, tab: Int, cook: Player) {
  Table { dish, folds } = @tables[tab]
  asked = order_of(dish)
  moves = asked.chef_folds[..folds].map(crease => Move.fold(crease))
  work = Folding.replay(asked.crepe, moves) else panic("the chef's folds can be made")
  expect cook.title() == "{asked.title} for {asked.customer.label}"
  expect cook.has_folds(folds)
  expect cook.goals() == words.goals(asked, asked.review(work.bundle)).map(goal => goal.detail)
  expect kept_made_up(cook) == @made_up
}

// The orders are near the end of the menu, so that it often runs out.
fn Model.draw(self, edit rng: Rng) -> Press {
  match rng.below(11) {
    0 => :choose(:on_menu(6))
    1 => :choose(:on_menu(7))
    2 => :choose(@made_up else Dish.on_menu(7))
    3 => :make_one_up
    4 | 5 => :hint
    6 | 7 => :serve_and_move_on
    else => :reload
  }
}

test "each tab has the right order with its folds, whatever the others do" {
  set_time_limit(360s)
  var cooks = List<Player>(), model = Model {}, rng = random.new(each(0..3))
  for step in 0..40 {
    // Two tabs are open from the start, and others join them.
    while cooks.size < 2 + step / 10 {
      cooks.push(Player())
      model.tables.push(model.loaded(model.latest))
      model.check(cooks.size - 1, cooks[cooks.size - 1])
    }

    tab = rng.below(cooks.size)
    model.play(tab, cooks[tab], model.draw(edit rng))
    model.check(tab, cooks[tab])
  }
}
