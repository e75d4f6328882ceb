// Each way in which the player can change the work, by a button, a key or a drag. These end what's
// under way in hands.stet, and have kitchen.stet take the step.
import ./geometry/plane { Point }
import ./hands
import ./kitchen { Way }
import ./rules/choice { Obstacle, Outcome }
import ./rules/folding { Folding, Move }
import ./table/flap
import ./table/handles { Handles }

pub fn make(move: Move, is_animated: Bool = true) {
  hands.leave()
  next = kitchen.work.after(move) catch reason {
    hands.refuse(Obstacle { fold_number: kitchen.work.fold_count() + 1, reason })
    return
  }

  if is_animated { flap.show_move(kitchen.work.bundle, move) }
  kitchen.change_to(next)
}

// Makes the chef's next fold. If the player has gone another way, it starts from the open crepe.
pub fn follow_chef() {
  move = Move.fold(kitchen.order.chef_folds.get(kitchen.chef_progress else 0) else return)
  if kitchen.chef_progress is not none {
    make(move)
    return
  }

  hands.leave()
  open = Folding(kitchen.order.crepe)
  flap.show_move(open.bundle, move)
  kitchen.restart_as(open.after(move) catch _ { panic("the chef's folds can be made") })
}

// This is a step of its own, so Undo brings the folds back.
pub fn unfold() {
  hands.leave()
  if not kitchen.work.moves.is_empty() { kitchen.change_to(Folding(kitchen.order.crepe)) }
}

pub fn undo() { travel(:back) }
pub fn redo() { travel(:forward) }

// A chosen fold stays chosen only if the step was one of its own slides or swings.
fn travel(way: Way) {
  hands.settle()
  before = copy kitchen.version
  if not kitchen.travel(way) { return }
  adjusted = if way == :back { before.adjusted } else { kitchen.version.adjusted }
  if adjusted != hands.chosen { hands.leave() }
  flap.show_change(before.attempt.work, kitchen.work)
}

pub fn end_drag(pointer: Int, spot: Point) {
  if hands.drag?.pointer != pointer { return }
  hands.move_drag(pointer, spot)
  if hands.adjustment is some(outcome) {
    adjust(outcome, hands.chosen)
  } else if hands.crease is some(line) {
    // The preview has already shown the flap in place.
    make(:fold(line), is_animated: false)
  } else {
    hands.cancel_drag()
  }
}

// A distance that's positive goes toward the side that lifts.
pub fn slide_chosen(distance: F64, is_repeat: Bool) {
  fold = hands.choice else return
  adjust(fold.moved_to(fold.crease.slid(distance)), hands.chosen, is_repeat: is_repeat)
}

pub fn swing_chosen(degrees: F64, is_repeat: Bool) {
  fold = hands.choice else return
  pivot = Handles(fold.crease, fold.before.bundle).middle()
  adjust(fold.moved_to(fold.crease.swung(pivot, degrees)), hands.chosen, is_repeat: is_repeat)
}

pub fn remove_chosen() {
  fold = hands.choice else return
  adjust(fold.removed(), none)
}

// A key that's held down makes one step, as a drag does, or a few seconds of it would push out all
// the others.
fn adjust(take outcome: Outcome, adjusted: Size?, is_repeat: Bool = false) {
  match take outcome {
    :made(next) => {
      extends_step = is_repeat and hands.has_just_adjusted
      kitchen.change_to(next, adjusted: adjusted, extends_step: extends_step)
      hands.finish_adjustment(adjusted)
    }
    :refused(found) => hands.refuse(found)
  }
}
