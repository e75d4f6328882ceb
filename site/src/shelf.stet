// The player's unfinished work, which is kept in the browser. Each order has a key of its own, so a
// save in one tab, or a text that's damaged, can't touch another order.
import page
import storage
import ./rules/attempt { Attempt }
import ./rules/folding { Folding }
import ./rules/kept
import ./rules/menu
import ./rules/order { Order }
import ./rules/special

live latest_seed = storage.slot<Int?>("made-up", none)

// The latest order that the cook made up, in any tab.
pub live made_up: Order? = special.invent(try @latest_seed.value)

// The made-up order that's kept, unless it's this very one. Another tab may have replaced it
// unheard.
pub fn made_up_besides(asked: Order) -> Order? {
  @latest_seed.read_again()
  if @latest_seed.value == asked.seed { none } else { @made_up }
}

pub fn replace_made_up(next: Order) { @latest_seed.set(next.seed) }

// A text that the browser wouldn't save, and the one that it was to replace.
data Unsaved { text: Text, replaces: Text? }

var unsaved = Map<Text, Unsaved>()

fn key_of(asked: Order) -> Text { "folds/{asked.title}" }

// What was left on an order, or else its open crepe.
pub fn attempt_at(asked: Order) -> Attempt {
  text = latest_text(key_of(asked)) else return Attempt(Folding(asked.crepe))
  kept.attempt_of(asked, text) else Attempt(Folding(asked.crepe))
}

// A change that wasn't saved stands until another tab saves a later one.
fn latest_text(key: Str) -> Text? {
  stored = Storage.get(:local, key)
  if @unsaved.get(key) is some(held) and held.replaces == stored { held.text } else { stored }
}

// Call this only for a change, or it could undo a later one that another tab has made.
pub fn keep(asked: Order, left: Attempt) {
  if is_replaced(asked) { return }
  (key, text) = (key_of(asked), kept.text_of(asked, left))
  if Storage.set(:local, key, text) {
    _ = @unsaved.swap_remove(key)
  } else {
    @unsaved[key] = Unsaved { text, replaces: Storage.get(:local, key) }
  }
}

// A made-up order stays on its table when another tab replaces it, but has to leave its key alone.
fn is_replaced(asked: Order) -> Bool {
  if asked.seed is none { return false }
  @latest_seed.read_again()
  asked.seed != @latest_seed.value
}

// A reload goes by this tab's own order, and a new tab by the latest of any.
const order_areas: List<page.StorageArea> = [:session, :local]

// If the browser won't save this, a reload just opens another order.
pub fn note_in_this_tab(asked: Order) { _ = Storage.set(:session, "order", asked.title) }

// This is for an order that has just been chosen or changed.
pub fn note_on_table(asked: Order) {
  for area in order_areas { _ = Storage.set(area, "order", asked.title) }
}

pub fn last_on_table() -> Order? {
  title = try order_areas.filter_map(area => Storage.get(area, "order")).first()
  if title == special.title { return @made_up }
  menu.orders.first_where(each => each.title == title)
}
