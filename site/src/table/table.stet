// The table on which the crepe is folded.
import browser
import ../geometry/camera { Camera }
import ../geometry/plane { Point, point }
import ../hands
import ../kitchen
import ../knife
import ../paint/canvas
import ../paint/cone
import ../paint/guides
import ../paint/mess
import ../paint/swing { Swing }
import ../progress
import ../rules/bundle { Bundle }
import ../rules/choice { Choice }
import ../screen
import ../tools
import ./advice
import ./flap
import ./handles { Handles }
import ./move_list { MoveList }
import ./toolbar { Toolbar }

// The cone is drawn once the bundle sticks out of it by less than this.
const nearly_fits = 70.0

pub fn framing(folded: Bundle) -> Camera { Camera.framing(folded.corners(), 30.0, 260.0) }

// Someone who hasn't earned a star or touched this crepe is shown how to begin.
live is_new = progress.total_stars == 0 and kitchen.work.moves.is_empty() and hands.drag is none

// An open crepe is all mess, and stripes would only hide what's on it.
live marks_mess = hands.shown.layers.size > 1

live description = if hands.choice is some(chosen) {
  "The crepe, before fold {chosen.number()} of {kitchen.work.fold_count()}"
} else {
  "The crepe, with {kitchen.work.fold_count().with_noun("fold", "folds")}"
}

var lens = framing(hands.on_table)

// The view holds still during a drag, so that the crepe stays under the pointer.
task follow_bundle {
  run while hands.drag is none
  restart on hands.on_table

  (from, to) = (copy @lens, framing(hands.on_table))
  if from != to {
    await screen.animate(500ms, share => @lens = from.toward(to, share))
  }
}

// A button that's let go in another window is never reported.
task drop_on_blur {
  loop {
    await Window.wait_for(["blur"])
    hands.cancel_drag()
  }
}

fn spot_of(event: PointerEvent) -> Point {
  @lens.to_world(point(event.x, event.y), point(event.width, event.height))
}

// The table has captured any pointer that's still down on it. So one that it no longer has is gone,
// even if its release was never reported, and mustn't keep this one out.
fn take_hold(event: PointerEvent) {
  board = document.element("canvas#table")
  if hands.drag is some(held) and not board.has_pointer_capture(held.pointer) {
    hands.cancel_drag()
  }

  hands.begin_drag(event.id, spot_of(event), @lens.pixel(point(event.width, event.height)))
}

fn follow(event: PointerEvent) {
  hands.move_drag(event.id, spot_of(event))

  // The cut goes through the finished bundle, which isn't on the table while a fold is chosen.
  knife.hover(if hands.drag is none and hands.chosen is none { spot_of(event) } else { none })
}

fn let_go(event: PointerEvent) {
  is_click = hands.drag is some(drag) and drag.pointer == event.id and not drag.has_moved
  tools.end_drag(event.id, spot_of(event))
  if is_click and hands.chosen is none { knife.pin(spot_of(event)) }
}

fn paint() {
  sheet = canvas.wipe(document.element("canvas#table")) else return
  sheet.look_through(@lens)
  pen = sheet.pen
  if flap.moving is some(moving) {
    moving.paint(pen, kitchen.skin, flap.progress)
    return
  }

  if hands.choice is some(chosen) {
    paint_choice(pen, chosen, @lens.pixel(sheet.size))
    return
  }

  if hands.preview is not none and hands.crease is some(crease) {
    guides.footprint(pen, Swing(kitchen.work.bundle, :fold(crease)).lifted)
  }

  kitchen.skin.paint_stack(pen, hands.shown.layers)
  if screen.sees_inside {
    if @marks_mess { mess.wash_underside(pen, hands.review.smears) }
    kitchen.skin.paint_hidden(pen, hands.shown.layers)
  }

  paint_review(pen)
  paint_tools(pen)
}

fn paint_choice(pen: CanvasRenderingContext2D, chosen: Choice, pixel: F64) {
  (stage, crease) = (chosen.before.bundle, hands.crease else chosen.crease)
  ends = if hands.drag is some(drag) and drag.grip is :adjust(hold) and drag.has_moved {
    hold.handles_after(drag.step())
  } else {
    Handles(crease, stage)
  }

  guides.lifting_side(pen, stage.layers, crease, pixel)
  kitchen.skin.paint_stack(pen, stage.layers)
  if screen.sees_inside { kitchen.skin.paint_hidden(pen, stage.layers) }
  guides.held_crease(pen, crease, ends.start, ends.end, pixel)
}

fn paint_review(pen: CanvasRenderingContext2D) {
  if @marks_mess { mess.paint(pen, hands.review.smears) }
  if hands.review.fit.overhang() < nearly_fits { guides.cone_outline(pen, hands.review.fit) }
  if hands.review.fit.is_inside() { mark_faults(pen) }
}

fn paint_tools(pen: CanvasRenderingContext2D) {
  if hands.crease is some(crease) {
    guides.dashed_line(pen, crease)
  } else {
    guides.knife(pen, knife.blade, knife.section)
  }

  if @is_new { guides.first_pull(pen) }
  if hands.drag is some(drag) and drag.has_moved { guides.fingertip(pen, drag.end) }
}

fn mark_faults(pen: CanvasRenderingContext2D) {
  for i, taste in hands.review.tastes {
    if taste.is_perfect() { continue }
    middle = hands.review.fit.pose.to_world(taste.bite.middle())
    cone.badge(pen, middle, 4.5, i + 1, false)
  }
}

pub view Table() {
  task repaint {
    restart on hands.shown,
      hands.chosen,
      hands.drag,
      screen.sees_inside,
      flap.moving,
      flap.progress,
      knife.blade,
      @lens,
      screen.size

    await next_draw()
    paint()
  }

  // On a phone, its scroll margin brings the goals into view too.
  task keep_in_view {
    run while hands.chosen is not none
    restart on hands.chosen

    Window.scroll_into_view("worktop")
  }

  <section id="worktop" class="table" aria-label="The table">
    <MoveList/>
    <p class="advice" role="status">{advice.text}</p>
    <div class="board">
      <canvas
        id="table"
        role="img"
        aria-label={@description}
        class.holding={hands.drag is not none}
        on.pointerdown={if event.button == 0 { take_hold(event) }}
        on.pointermove={follow(event)}
        on.pointerup={let_go(event)}
        on.pointerleave={knife.hover(none)}
        on.pointercancel={if hands.drag?.pointer == event.id { hands.cancel_drag() }}
      ></canvas>
    </div>
    <Toolbar/>
  </section>
}
