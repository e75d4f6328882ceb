// Where the cut is. It follows the pointer over the crepe, and otherwise stays where it was pinned.
import ./geometry/plane { Line, Point, Pose }
import ./geometry/polygon
import ./hands
import ./kitchen
import ./rules/cut { Cut, shows_crepe_at }
import ./rules/pin { stepped }
import ./table/gesture
import ./tools

var pinned: Point? = none
var hovered: Point? = none

// This is clockwise from level.
pub var degrees = 0

live spot = on_crepe(@hovered) else on_crepe(@pinned) else middle()
pub live blade = Pose(origin: @spot, degrees: F64(@degrees))
pub live section = Cut(hands.shown, @blade)

// A fold can take the crepe out from under the pin.
fn on_crepe(candidate: Point?) -> Point? {
  found = try candidate
  if shows_crepe_at(hands.shown, found) { found } else { none }
}

// The middle of the largest layer is always on the crepe, since a layer is convex.
fn middle() -> Point {
  largest = hands.shown.layers.max_by(layer => polygon.area(layer.outline)) else return Point {}
  polygon.centroid(largest.outline)
}

pub fn hover(over: Point?) { @hovered = over }
pub fn turn_to(angle: Int) { @degrees = (angle + 90).floor_mod(180) - 90 }

// A spot that isn't on the crepe leaves the pin where it was.
pub fn pin(chosen: Point) {
  if on_crepe(chosen) is none { return }
  @pinned = chosen
  @hovered = none
}

pub fn nudge(step: Point) { pin(stepped(hands.shown, @spot, step) else return) }

// This is how someone with only a keyboard folds.
pub fn fold_along() {
  hands.cancel_drag()
  line = Line.through(@spot, @spot + @blade.x_axis) else panic("an axis has length 1")
  tools.make(:fold(gesture.lifting_less(line, kitchen.work.bundle)))
}
