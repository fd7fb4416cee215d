// Small helpers for drawing on a canvas.
import browser
import math { tau }
import ../rules/vector { Vector }

pub type Pen = CanvasRenderingContext2D

// Gives a canvas a pixel for each of the screen's, wipes it, and scales its pen so that it's
// `width` by `height` units.
pub fn fresh_pen(canvas: HTMLCanvasElement, width: F64, height: F64) -> Pen? {
  scale = F64(canvas.client_width) * min(window.device_pixel_ratio, 2.0) / width
  pixels_across = (width * scale).round().to_int_clamped(1, 4096)
  pixels_down = (height * scale).round().to_int_clamped(1, 4096)
  if (canvas.width, canvas.height) != (pixels_across, pixels_down) {
    canvas.width = pixels_across
    canvas.height = pixels_down
  }

  pen = try canvas.get_context("2d")
  pen.set_transform(F64(canvas.width) / width, 0, 0, F64(canvas.height) / height, 0, 0)
  pen.clear_rect(0, 0, width, height)
  pen.line_cap = :round
  pen.line_join = :round
  pen
}

// Paints a canvas afresh for every frame.
pub fn keep_painting(canvas: HTMLCanvasElement, width: F64, height: F64, paint: fn(Pen)) {
  loop {
    paint(fresh_pen(canvas, width, height) else return)
    _ = await Window.next_frame()
  }
}

pub fn at(x: F64, y: F64) -> Vector { Vector { x, y } }

pub fn hsl(hue: Int, saturation: Int, lightness: Int, opacity: F64 = 1.0) -> Text {
  "hsl({hue} {saturation}% {lightness}% / {opacity})"
}

// These begin a path, for `fill` and `stroke` to paint.
pub fn circle(pen: Pen, center: Vector, radius: F64) {
  pen.begin_path()
  pen.arc(center.x, center.y, radius, 0, tau)
}

pub fn oval(pen: Pen, center: Vector, length: F64, width: F64, angle: F64 = 0.0) {
  pen.begin_path()
  pen.ellipse(center.x, center.y, length, width, angle, 0, tau)
}

pub fn line(pen: Pen, points: [Vector]) {
  pen.begin_path()
  for point in points { pen.line_to(point.x, point.y) }
}

pub fn polygon(pen: Pen, points: [Vector]) {
  line(pen, points)
  pen.close_path()
}

// Adds a separate straight piece to the path.
pub fn segment(pen: Pen, from: Vector, to: Vector) {
  pen.move_to(from.x, from.y)
  pen.line_to(to.x, to.y)
}

pub fn fill(pen: Pen, color: Str) {
  pen.fill_style = color
  pen.fill()
}

pub fn stroke(pen: Pen, color: Str, width: F64) {
  pen.stroke_style = color
  pen.line_width = width
  pen.stroke()
}
