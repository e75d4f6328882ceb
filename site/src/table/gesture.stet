// Turns a drag into a crease. All points are in the table's coordinates.
import ../geometry/plane { Line, Point }
import ../geometry/polygon
import ../rules/bundle { Bundle }
import ./handles { Hold }

// A drag that's shorter than this is a click.
const least_length = 8.0

// A press that's this close to the edge takes hold of it.
const grab_margin = 7.0

// A drag that starts on the crepe pulls that spot along. One that starts beside it scores a line.
// While a fold is chosen, a drag can only adjust its crease.
pub type Grip = pull | score | adjust(Hold)

pub data Drag { pointer: Int, grip: Grip, start: Point, end: Point, has_moved: Bool = false }

pub fn Drag.new(pointer: Int, spot: Point, folded: Bundle) -> Drag {
  is_near = folded.layers.any(layer => polygon.distance(layer.outline, spot) <= grab_margin)
  grip = if is_near { Grip.pull } else { Grip.score }
  Drag { pointer, grip, start: spot, end: spot }
}

pub fn Drag.move_to(edit self, spot: Point) {
  @end = spot
  if @is_long() { @has_moved = true }
}

pub fn Drag.step(self) -> Point { @end - @start }

fn Drag.is_long(self) -> Bool {
  @step().length() >= if @grip is :adjust(hold) { hold.least_length } else { least_length }
}

// It's none until the drag is long enough, and a scored line has reached the crepe.
pub fn Drag.crease(self, folded: Bundle) -> Line? {
  // Once an adjustment is under way, it can come back as near to where it began as it likes.
  if @grip is :adjust(hold) {
    return if @has_moved { hold.crease_after(@step(), folded) } else { none }
  }

  if not @is_long() { return none }
  if @grip == :pull { return Line.between(@start, @end) }
  line = try Line.through(@start, @end)
  axis = line.axis(0.0)
  (from, to) = (axis.to_own(@start).x, axis.to_own(@end).x)
  crossed = folded.layers.flat_map(layer => polygon.spans_along(layer.outline, axis))
  if not crossed.any(span => span.from <= to and from <= span.to) { return none }
  lifting_less(line, folded)
}

// Faces the line toward whichever side has less crepe, so that the smaller side is folded over.
pub fn lifting_less(line: Line, folded: Bundle) -> Line {
  if area_in_front(line, folded) <= area_in_front(line.reversed(), folded) {
    line
  } else {
    line.reversed()
  }
}

fn area_in_front(line: Line, folded: Bundle) -> F64 {
  folded.layers.sum(layer => polygon.area(polygon.part_in_front(layer.outline, line)))
}
