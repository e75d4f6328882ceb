// A move takes effect at once. This only shows its flap on the way over, or back.
import ../paint/swing { Swing }
import ../rules/bundle { Bundle }
import ../rules/folding { Folding, Move }
import ../screen

pub var moving: Swing? = none

// This is 0 where the flap lay before the move, and 1 where the move put it.
pub var progress = 0.0

pub fn show_move(before: Bundle, move: Move) { swing_over(Swing(before, move), 0.0, 1.0) }

// Shows nothing unless the two differ by one move, in either direction.
pub fn show_change(before: Folding, after: Folding) {
  if after.moves.last() is some(move) and after.moves == before.moves + [move] {
    show_move(before.bundle, move)
  } else if before.moves.last() is some(move) and before.moves == after.moves + [move] {
    swing_over(Swing(after.bundle, move), 1.0, 0.0)
  }
}

pub fn stop() {
  swing_over.stop()
  @moving = none
}

action swing_over(next: Swing, from: F64, to: F64) {
  restart if running

  @moving = next
  @progress = from
  await screen.animate(420ms, share => @progress = from + (to - from) * share)
  @moving = none
}
