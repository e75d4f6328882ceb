// Maps millimeters to the pixels of a canvas of any shape.
import ./plane { Point }
import ./polygon

// `span` is how many millimeters fit across the canvas's shorter side.
pub data Camera { center: Point, span: F64 }

// Shows all the points with room round them, and doesn't zoom in further than `least_span`.
pub fn Camera.framing(points: [Point], margin: F64, least_span: F64) -> Camera {
  box = polygon.bounds(points)
  Camera {
    center: box.center(),
    span: max(max(box.size().x, box.size().y) + 2.0 * margin, least_span),
  }
}

pub fn Camera.scale(self, size: Point) -> F64 { max(min(size.x, size.y), 1.0) / @span }

// How many millimeters one pixel stands for.
pub fn Camera.pixel(self, size: Point) -> F64 { 1.0 / @scale(size) }

pub fn Camera.to_world(self, pixel: Point, size: Point) -> Point {
  @center + (pixel - size / 2.0) / @scale(size)
}

pub fn Camera.to_pixel(self, spot: Point, size: Point) -> Point {
  size / 2.0 + (spot - @center) * @scale(size)
}

pub fn Camera.toward(self, other: Camera, share: F64) -> Camera {
  Camera { center: @center.toward(other.center, share), span: @span + (other.span - @span) * share }
}

test "the shorter side of the canvas has the span, and a pixel maps back to its spot" {
  camera = Camera.framing([plane.point(0.0, 0.0), plane.point(180.0, 60.0)], 10.0, 50.0)
  size = plane.point(800.0, 400.0)
  expect camera.to_pixel(plane.point(90.0, 130.0), size) == plane.point(400.0, 400.0)
  expect camera.to_world(plane.point(0.0, 0.0), size) == plane.point(-110.0, -70.0)
}
