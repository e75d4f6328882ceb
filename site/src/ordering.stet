// Going from order to order.
import ./counter/serving
import ./hands
import ./kitchen
import ./rules/made_up
import ./rules/menu
import ./rules/order { Order }
import ./shelf

// This ends any meal, and whatever was under way at the table.
pub fn switch_to(next: Order) {
  serving.back_to_table()
  hands.leave()
  kitchen.take_order(next)
}

// Once the menu has run out, the cook makes them up, but not while one is still waiting.
pub fn next_order() {
  position = menu.orders.find_where(each => each.id() == kitchen.order.id()) else menu.orders.size
  waiting = menu.orders.get(position + 1) else shelf.made_up_besides(kitchen.order)
  if waiting is some(next) { switch_to(next) } else { make_one_up() }
}

pub fn make_one_up() {
  next = made_up.from_seed(Random.below(1_000_000_000)) else panic("the cook ran out of ideas")
  shelf.replace_made_up(next)
  switch_to(next)
}
