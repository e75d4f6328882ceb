// What the player is in the middle of: a chosen fold, a drag, or something that was just refused.
// None of it changes the work, which is what tools.stet does.
import ./geometry/plane { Line, Point }
import ./kitchen
import ./rules/bundle { Bundle }
import ./rules/choice { Choice, Obstacle, Outcome }
import ./table/flap
import ./table/gesture { Drag }
import ./table/handles { Hold }

// The position among the moves of the fold that's being adjusted.
pub var chosen: Size? = none
pub var drag: Drag? = none

// Why the latest fold, or the latest change to the chosen one, wasn't made.
var last_obstacle: Obstacle? = none

// Whether nothing has happened since the latest adjustment.
pub var has_just_adjusted = false

pub live choice: Choice? = Choice(kitchen.work, try @chosen)

// The bundle that a drag starts from.
pub live on_table = @choice?.before.bundle else kitchen.work.bundle

// The crease that would be made if the drag ended now, and the finished bundle that it would give.
pub live crease: Line? = (try @drag).crease(@on_table)
pub live adjustment: Outcome? = (try @choice).moved_to(try @crease)

pub live preview: Bundle? = match @adjustment {
  some(:made(next)) => next.bundle
  some(:refused(_)) => none
  none => kitchen.work.bundle.folded(try @crease) catch _ { none }
}

// A drag is told what's in its way before it's let go.
pub live obstacle: Obstacle? = if @adjustment is some(:refused(found)) {
  found
} else {
  @last_obstacle
}

// All the panels describe this bundle, so they all follow a drag.
pub live shown = @preview else kitchen.work.bundle
pub live review = kitchen.order.review(@shown)

// Ends whatever was under way, since it was about the bundle as it has been until now. A chosen
// fold stays chosen.
pub fn settle() {
  flap.stop()
  @drag = none
  @last_obstacle = none
  @has_just_adjusted = false
}

pub fn choose(at: Size) {
  settle()
  @chosen = at
}

// Shows the finished bundle again.
pub fn leave() {
  settle()
  @chosen = none
}

// `adjusted` is the fold that has been slid or swung, which stays chosen. It's none for a removal.
pub fn finish_adjustment(adjusted: Size?) {
  settle()
  @chosen = adjusted
  @has_just_adjusted = true
}

pub fn refuse(found: Obstacle) {
  settle()
  @last_obstacle = found
}

// A second finger is ignored. If the same pointer is pressed again, its release was never reported.
// `pixel` is the size of one on the table.
pub fn begin_drag(pointer: Int, spot: Point, pixel: F64) {
  if @drag is some(held) and held.pointer != pointer { return }
  settle()
  if @choice is some(fold) {
    hold = Hold(spot, fold.crease, fold.before.bundle, pixel) else return
    @drag = Drag { pointer, grip: :adjust(hold), start: spot, end: spot }
  } else {
    @drag = Drag(pointer, spot, kitchen.work.bundle)
  }
}

pub fn move_drag(pointer: Int, spot: Point) {
  if edit @drag is some(held) and held.pointer == pointer { held.move_to(spot) }
}

pub fn cancel_drag() { @drag = none }
