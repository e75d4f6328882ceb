// The player's unfinished work, which is kept in the browser. Each order has a key of its own, so a
// save in one tab, or a text that's damaged, can't touch another order.
import page
import storage
import ./rules/attempt { Attempt }
import ./rules/folding { Folding }
import ./rules/kept
import ./rules/made_up
import ./rules/menu
import ./rules/order { Order }

live latest_seed = storage.slot<Int?>("made-up", none)

// The latest order that the cook made up, in any tab.
pub live latest_made_up: Order? = made_up.from_seed(try @latest_seed.value)

// Another tab may have replaced it unheard. This only needs its seed, and making it up is slow.
fn is_latest_made_up(asked: Order) -> Bool {
  @latest_seed.read_again()
  @latest_seed.value is some(seed) and asked.id() == :made_up(seed)
}

// The latest made-up order, unless it's this very one.
pub fn made_up_besides(asked: Order) -> Order? {
  if is_latest_made_up(asked) { none } else { @latest_made_up }
}

pub fn replace_made_up(next: Order) { @latest_seed.set(next.seed) }

// A text that the browser wouldn't save, and the one that it was to replace.
data Unsaved { text: Text, replaces: Text? }

var unsaved = Map<Text, Unsaved>()

fn key_of(asked: Order) -> Text { "folds/{asked.title}" }

// What was left on an order, or else its open crepe.
pub fn attempt_at(asked: Order) -> Attempt {
  text = latest_text(key_of(asked)) else return Attempt(Folding(asked.crepe))
  kept.attempt_of(asked, text) else Attempt(Folding(asked.crepe))
}

// A change that wasn't saved stands until another tab saves a later one.
fn latest_text(key: Str) -> Text? {
  stored = Storage.get(:local, key)
  if @unsaved.get(key) is some(held) and held.replaces == stored { held.text } else { stored }
}

// Call this only for a change, or it could undo a later one that another tab has made.
pub fn keep(asked: Order, left: Attempt) {
  // A made-up order that another tab has replaced can still be folded, but its key is taken.
  if asked.is_made_up() and not is_latest_made_up(asked) { return }
  (key, text) = (key_of(asked), kept.text_of(asked, left))
  if Storage.set(:local, key, text) {
    _ = @unsaved.swap_remove(key)
  } else {
    @unsaved[key] = Unsaved { text, replaces: Storage.get(:local, key) }
  }
}

// A reload goes by this tab's own order, and a new tab by the latest of any.
const order_areas: List<page.StorageArea> = [:session, :local]

// If the browser won't save this, a reload just opens another order.
pub fn note_for_reloads(asked: Order) { _ = Storage.set(:session, "order", asked.title) }

// This is for an order that has just been chosen or changed.
pub fn note_for_reloads_and_new_tabs(asked: Order) {
  for area in order_areas { _ = Storage.set(area, "order", asked.title) }
}

// The order that this tab should open, if one was noted and still exists.
pub fn noted_order() -> Order? {
  title = try order_areas.filter_map(area => Storage.get(area, "order")).first()
  if title == made_up.title { return @latest_made_up }
  menu.orders.first_where(each => each.title == title)
}
