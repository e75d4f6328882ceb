// The order that's being made, and each step of the work on it. Every change is saved at once.
import extra/undo
import ./paint/layers { Skin }
import ./progress
import ./rules/attempt { Attempt }
import ./rules/folding { Folding }
import ./rules/order { Order }
import ./screen
import ./shelf

// What Undo and Redo go between. If sliding or swinging a fold led here, `adjusted` is its
// position.
pub data Version { attempt: Attempt, adjusted: Size? = none }

pub var order = shelf.noted_order() else progress.first_unfinished()
pub var version = Version { attempt: shelf.attempt_at(@order) }
pub var history = history_of(@version.attempt)

// This is always the finished bundle, whichever fold is chosen.
pub live work = @version.attempt.work

pub live skin = Skin { batter: screen.batter, crepe: @order.crepe }
pub live chef_progress = @work.progress_along(@order.chef_folds)

// A reload comes back to the order that the tab opened with, even if nothing is done to it.
task note_first_order { shelf.note_for_reloads(@order) }

// Choosing the order that's already on the table keeps its Undo and Redo too.
pub fn take_order(next: Order) {
  shelf.note_for_reloads_and_new_tabs(next)
  if next.id() == @order.id() { return }
  @order = next
  @version = Version { attempt: shelf.attempt_at(next) }
  @history = history_of(@version.attempt)
}

// A history in which Undo takes back each of an attempt's steps, however many it has.
fn history_of(left: Attempt) -> undo.History<Version> {
  var earlier = left.steps()
  _ = earlier.pop()
  var steps = undo.History<Version>.new(max_steps: max(earlier.size, 100))
  for step in take earlier { steps.record(Version { attempt: step }) }

  steps
}

// `adjusted` is the position of the fold that was slid or swung, if one was. A change that
// `extends_step` is undone together with the one before it.
pub fn change_to(take next: Folding, adjusted: Size? = none, extends_step: Bool = false) {
  step_to(Version { attempt: @version.attempt.changed_to(next), adjusted }, extends_step)
}

// This is Hint's fresh start, which puts the present bundle aside.
pub fn restart_as(take next: Folding) {
  step_to(Version { attempt: @version.attempt.restarted_as(next) }, false)
}

fn step_to(take next: Version, extends_step: Bool) {
  before = replace(edit @version, next)
  if not extends_step { @history.record(before) }
  keep_work()
}

// Undo goes back through the history, and Redo goes forward.
pub type Way = back | forward

// Returns false if there's no step that way.
pub fn travel(way: Way) -> Bool {
  has_moved = match way {
    :back => @history.undo(edit @version)
    :forward => @history.redo(edit @version)
  }

  if has_moved { keep_work() }
  has_moved
}

fn keep_work() {
  shelf.keep(@order, @version.attempt)
  shelf.note_for_reloads_and_new_tabs(@order)
}
