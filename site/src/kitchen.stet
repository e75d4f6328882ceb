// The order that's being made, and the folds that have been made in it.
import extra/undo
import ./geometry/plane { Line, Point }
import ./paint/layers { Skin }
import ./progress
import ./rules/attempt { Attempt }
import ./rules/bundle { Bundle }
import ./rules/choice { Choice, Obstacle, Outcome }
import ./rules/folding { Folding, Move }
import ./rules/order { Order }
import ./screen
import ./shelf
import ./table/flap
import ./table/gesture { Drag }
import ./table/handles { Handles, Hold }

// What Undo and Redo go between. If sliding or swinging a fold led here, `adjusted` is its
// position.
pub data Version { attempt: Attempt, adjusted: Size? = none }

pub var order = shelf.last_on_table() else progress.first_unfinished()
var version = Version { attempt: shelf.attempt_at(@order) }
pub live work = @version.attempt.work
pub var history = history_of(@version.attempt)
pub var drag: Drag? = none

// The position among the moves of the fold that's being adjusted. `work` stays the finished bundle.
pub var chosen: Size? = none
pub live choice: Choice? = Choice(@work, try @chosen)

// Whether nothing has happened since the latest adjustment.
var has_just_adjusted = false

// Why the latest fold, or the latest change to the chosen one, wasn't made.
var last_obstacle: Obstacle? = none

pub live skin = Skin { batter: screen.batter, crepe: @order.crepe }

pub live chef_progress = @work.progress_along(@order.chef_folds)

// The bundle that a drag starts from.
pub live on_table = @choice?.before.bundle else @work.bundle

// The crease that would be made if the drag ended now, and the finished bundle that it would give.
pub live crease: Line? = (try @drag).crease(@on_table)
live adjustment: Outcome? = (try @choice).moved_to(try @crease)

pub live preview: Bundle? = match @adjustment {
  some(:made(next)) => next.bundle
  some(:refused(_)) => none
  none => @work.bundle.folded(try @crease) catch _ { none }
}

// A drag is told what's in its way before it's let go.
pub live obstacle: Obstacle? = if @adjustment is some(:refused(found)) {
  found
} else {
  @last_obstacle
}

// All the panels describe this bundle, so they all follow a drag.
pub live shown = @preview else @work.bundle
pub live review = @order.review(@shown)

// A reload comes back to the order that the tab opened with, even if nothing is done to it.
task note_first_order { shelf.note_in_this_tab(@order) }

// Choosing the order that's already on the table keeps its Undo and Redo too.
pub fn take_order(next: Order) {
  leave()
  shelf.note_on_table(next)
  if next == @order { return }
  @order = next
  @version = Version { attempt: shelf.attempt_at(next) }
  @history = history_of(@version.attempt)
}

// A history in which Undo takes back each of an attempt's steps, however many it has.
fn history_of(left: Attempt) -> undo.History<Version> {
  var earlier = left.steps()
  _ = earlier.pop()
  var steps = undo.History<Version>.new(max_steps: max(earlier.size, 100))
  for step in take earlier { steps.record(Version { attempt: step }) }

  steps
}

fn keep_work() {
  shelf.keep(@order, @version.attempt)
  shelf.note_on_table(@order)
}

// A second finger is ignored. If the same pointer is pressed again, its release was never reported.
// `pixel` is the size of one on the table.
pub fn begin_drag(pointer: Int, spot: Point, pixel: F64) {
  if @drag is some(held) and held.pointer != pointer { return }
  settle()
  if @choice is some(fold) {
    hold = Hold(spot, fold.crease, fold.before.bundle, pixel) else return
    @drag = Drag { pointer, grip: :adjust(hold), start: spot, end: spot }
  } else {
    @drag = Drag(pointer, spot, @work.bundle)
  }
}

pub fn move_drag(pointer: Int, spot: Point) {
  if edit @drag is some(held) and held.pointer == pointer { held.move_to(spot) }
}

pub fn end_drag(pointer: Int, spot: Point) {
  if @drag?.pointer != pointer { return }
  move_drag(pointer, spot)
  if @adjustment is some(outcome) {
    adjust(outcome, @chosen)
  } else if @crease is some(line) {
    // The preview has already shown the flap in place.
    make(:fold(line), is_animated: false)
  }

  @drag = none
}

pub fn cancel_drag() { @drag = none }

pub fn choose(at: Size) {
  settle()
  @chosen = at
}

// Shows the finished bundle again.
pub fn leave() {
  settle()
  @chosen = none
}

pub fn make(move: Move, is_animated: Bool = true) {
  leave()
  next = @work.after(move) catch reason {
    @last_obstacle = Obstacle { fold_number: @work.fold_count() + 1, reason }
    return
  }

  if is_animated { flap.show_move(@work.bundle, move) }
  change_to(next)
}

// `adjusted` is the position of the fold that was slid or swung, if one was. A change that
// `extends_step` is undone together with the one before it.
fn change_to(take next: Folding, adjusted: Size? = none, extends_step: Bool = false) {
  step_to(Version { attempt: @version.attempt.changed_to(next), adjusted }, extends_step)
}

// This is Hint's fresh start, which puts the present bundle aside.
fn restart_as(take next: Folding) {
  step_to(Version { attempt: @version.attempt.restarted_as(next) }, false)
}

fn step_to(take next: Version, extends_step: Bool) {
  before = replace(edit @version, next)
  if not extends_step { @history.record(before) }
  keep_work()
}

// A distance that's positive goes toward the side that lifts.
pub fn slide_chosen(distance: F64, is_repeat: Bool) {
  fold = @choice else return
  adjust(fold.moved_to(fold.crease.slid(distance)), @chosen, is_repeat: is_repeat)
}

pub fn swing_chosen(degrees: F64, is_repeat: Bool) {
  fold = @choice else return
  pivot = Handles(fold.crease, fold.before.bundle).middle()
  adjust(fold.moved_to(fold.crease.swung(pivot, degrees)), @chosen, is_repeat: is_repeat)
}

pub fn remove_chosen() {
  fold = @choice else return
  adjust(fold.removed(), none)
}

// `adjusted` is the fold that has been slid or swung, which stays chosen. A key that's held down
// makes one step, as a drag does, or a few seconds of it would push out all the others.
fn adjust(take outcome: Outcome, adjusted: Size?, is_repeat: Bool = false) {
  is_same_step = is_repeat and @has_just_adjusted
  settle()
  match take outcome {
    :made(work) => {
      change_to(work, adjusted: adjusted, extends_step: is_same_step)
      @chosen = adjusted
      @has_just_adjusted = true
    }
    :refused(found) => @last_obstacle = found
  }
}

// Makes the chef's next fold. If the player has gone another way, it starts from the open crepe.
pub fn follow_chef() {
  move = Move.fold(@order.chef_folds.get(@chef_progress else 0) else return)
  if @chef_progress is not none {
    make(move)
    return
  }

  leave()
  open = Folding(@order.crepe)
  flap.show_move(open.bundle, move)
  restart_as(open.after(move) catch _ { panic("the chef's folds can be made") })
}

// Undo goes back through the history, and Redo goes forward.
pub type Way = back | forward

// A chosen fold stays chosen only if the step was one of its own slides or swings.
pub fn travel(way: Way) {
  settle()
  before = copy @version
  has_moved = match way {
    :back => @history.undo(edit @version)
    :forward => @history.redo(edit @version)
  }

  if not has_moved { return }
  keep_work()
  adjusted = if way == :back { before.adjusted } else { @version.adjusted }
  if adjusted != @chosen { leave() }
  flap.show_change(before.attempt.work, @work)
}

// This is a step of its own, so Undo brings the folds back.
pub fn unfold() {
  leave()
  if not @work.moves.is_empty() { change_to(Folding(@order.crepe)) }
}

// Ends whatever was under way, since it was about the bundle as it has been until now.
fn settle() {
  flap.stop()
  @drag = none
  @last_obstacle = none
  @has_just_adjusted = false
}
