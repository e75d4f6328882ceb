// A flap that's partway over.
import browser
import math { pi }
import ../geometry/plane { Line, point }
import ../rules/bundle { Bundle }
import ../rules/folding { Move }
import ../rules/layer { Layer }
import ./canvas
import ./layers { Skin }

// `lifted` is where the flap lay before the move.
pub data Swing { resting: List<Layer>, lifted: List<Layer>, hinge: Line }

pub fn Swing.new(before: Bundle, move: Move) -> Swing {
  match move {
    :fold(hinge) => {
      (resting, lifted) = bundle.split(before.layers, hinge)
      Swing { resting, lifted, hinge }
    }
    :turn_over => Swing { resting: [], lifted: before.layers, hinge: before.spine() }
  }
}

// `progress` is 0 while the flap is still flat, 0.5 when it's upright, and 1 when it has landed.
pub fn Swing.paint(self, pen: CanvasRenderingContext2D, skin: Skin, progress: F64) {
  skin.paint_stack(pen, @resting)
  canvas.apart(pen, () => {
    if progress < 0.5 {
      tilt(pen, @hinge, progress * pi)
      skin.paint_stack(pen, @lifted)
    } else {
      tilt(pen, @hinge.reversed(), (1.0 - progress) * pi)
      skin.paint_stack(pen, bundle.flipped(@lifted, @hinge))
    }
  })
}

// What's raised is foreshortened toward the hinge, and moves a little up the screen.
fn tilt(pen: CanvasRenderingContext2D, hinge: Line, radians: F64) {
  normal = hinge.normal
  shift = normal * (radians.cos() - 1.0) + point(0.0, -0.22 * radians.sin())
  pen.transform(
    1.0 + shift.x * normal.x,
    shift.y * normal.x,
    shift.x * normal.y,
    1.0 + shift.y * normal.y,
    -shift.x * hinge.offset,
    -shift.y * hinge.offset,
  )
}
