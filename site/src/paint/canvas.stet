// What all the pictures share.
import browser
import math { tau }
import ../geometry/camera { Camera }
import ../geometry/plane { Point, Pose, point }

// A canvas that has been wiped. Its pen and its size are in CSS pixels.
pub data Sheet { pen: CanvasRenderingContext2D, size: Point }

// Gives a canvas one pixel for each of the screen's. It's none if the canvas isn't on the page.
pub fn wipe(found: HTMLCanvasElement?) -> Sheet? {
  canvas = try found
  pen = try canvas.get_context("2d")
  size = point(F64(canvas.client_width), F64(canvas.client_height))
  density = window.device_pixel_ratio
  width = (size.x * density).round().to_int_clamped(1, 8192)
  height = (size.y * density).round().to_int_clamped(1, 8192)
  if canvas.width != width or canvas.height != height {
    canvas.width = width
    canvas.height = height
  }

  pen.reset()
  pen.scale(density, density)
  pen.line_join = :round
  pen.line_cap = :round
  Sheet { pen, size }
}

// Undoes whatever `paint` does to the pen's transform, clip and styles.
pub fn apart(pen: CanvasRenderingContext2D, paint: fn()) {
  pen.save()
  paint()
  pen.restore()
}

// After this, the pen draws in the posed thing's own coordinates.
pub fn enter(pen: CanvasRenderingContext2D, pose: Pose) {
  (across, down, origin) = (pose.x_axis, pose.y_axis, pose.origin)
  pen.transform(across.x, across.y, down.x, down.y, origin.x, origin.y)
}

// Adds a polygon to the path that's being made.
pub fn add_outline(pen: CanvasRenderingContext2D, corners: [Point]) {
  for i, corner in corners {
    if i == 0 { pen.move_to(corner.x, corner.y) } else { pen.line_to(corner.x, corner.y) }
  }

  pen.close_path()
}

pub fn trace_outline(pen: CanvasRenderingContext2D, corners: [Point]) {
  pen.begin_path()
  add_outline(pen, corners)
}

pub fn trace_circle(pen: CanvasRenderingContext2D, center: Point, radius: F64) {
  pen.begin_path()
  pen.arc(center.x, center.y, radius, 0, tau)
}

pub fn trace_segment(pen: CanvasRenderingContext2D, start: Point, end: Point) {
  pen.begin_path()
  pen.move_to(start.x, start.y)
  pen.line_to(end.x, end.y)
}

pub fn fill(pen: CanvasRenderingContext2D, color: Str) {
  pen.fill_style = color
  pen.fill()
}

pub fn stroke(pen: CanvasRenderingContext2D, color: Str, width: F64) {
  pen.stroke_style = color
  pen.line_width = width
  pen.stroke()
}

pub fn disc(pen: CanvasRenderingContext2D, center: Point, radius: F64, color: Str) {
  trace_circle(pen, center, radius)
  fill(pen, color)
}

pub fn oval(pen: CanvasRenderingContext2D, center: Point, radii: Point, degrees: F64, color: Str) {
  pen.begin_path()
  pen.ellipse(center.x, center.y, radii.x, radii.y, degrees.to_radians(), 0, tau)
  fill(pen, color)
}

// After this, the pen draws in millimeters.
pub fn Sheet.look_through(self, camera: Camera) {
  origin = camera.to_pixel(Point {}, @size)
  @pen.translate(origin.x, origin.y)
  @pen.scale(camera.scale(@size), camera.scale(@size))
}
