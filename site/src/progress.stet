// The player's scores, which are kept in the browser.
import storage
import ./rules/menu
import ./rules/order { Order }
import ./rules/scores { Score, Scores }

live saved = storage.slot("scores", Scores {})

pub live total_stars = menu.orders.sum(each => @saved.value.stars_for(each.title))

pub fn best_for(asked: Order) -> Score? { @saved.value.best.get(asked.title) }

pub fn record(title: Str, score: Score) { @saved.change(it => it.record(title, score)) }

// The first order that doesn't have three stars yet.
pub fn first_unfinished() -> Order {
  menu.orders.first_where(each => @saved.value.stars_for(each.title) < 3) else menu.orders[0]
}
