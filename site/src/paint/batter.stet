// The two faces of a plain crepe. They have thousands of marks, so they're painted once and kept.
import browser
import random
import ../geometry/plane { point, polar }
import ../rules/crepe
import ./canvas

const pixels = 1024

// The pictures reach a little past the rim, so that there's no seam at the edge.
const reach = crepe.radius + 2.0

pub data Batter { filled_face: HTMLCanvasElement, browned_face: HTMLCanvasElement }

pub fn Batter.new() -> Batter {
  Batter {
    filled_face: face("#fbe9b9", "#f1cf8a", marks: 700),
    browned_face: face("#f3cf87", "#e2a958", marks: 4200),
  }
}

// The pen has to be in the flat crepe's coordinates.
pub fn Batter.paint(self, pen: CanvasRenderingContext2D, is_face_up: Bool) {
  picture = if is_face_up { @filled_face } else { @browned_face }
  pen.draw_image(picture, -reach, -reach, 2.0 * reach, 2.0 * reach)
}

fn face(middle_color: Str, edge_color: Str, marks: Int = 0) -> HTMLCanvasElement {
  picture = document.create_element("canvas")
  picture.width = pixels
  picture.height = pixels
  pen = picture.get_context("2d") else return picture
  scale = F64(pixels) / (2.0 * reach)
  pen.scale(scale, scale)
  pen.translate(reach, reach)

  glow = pen.create_radial_gradient(0, 0, 0, 0, 0, reach)
  glow.add_color_stop(0, middle_color)
  glow.add_color_stop(0.86, middle_color)
  glow.add_color_stop(0.97, edge_color)
  glow.add_color_stop(1, "#c98a3f")
  pen.fill_style = glow
  pen.fill_rect(-reach, -reach, 2.0 * reach, 2.0 * reach)
  brown(pen, marks)
  picture
}

// The pan leaves its marks in rings, where the spreader went round.
fn brown(pen: CanvasRenderingContext2D, marks: Int) {
  var rng = random.new(marks)
  for _ in 0..marks {
    (distance, degrees) = (crepe.radius * rng.float().sqrt(), 360.0 * rng.float())
    heat = 0.55 + 0.45 * (distance / 5.5 + degrees.to_radians()).sin()
    size = 0.4 + 2.0 * rng.float().powi(3)
    color = "rgb(166 92 28 / {(0.03 + 0.15 * rng.float()) * heat})"
    for blur in [0.8, 1.3, 1.9] {
      radii = point(size * 1.6, size) * blur
      canvas.oval(pen, polar(distance, degrees), radii, degrees + 90.0, color)
    }
  }
}
