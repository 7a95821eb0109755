// Small helpers for drawing in the tree's world.
import browser
import math { tau }
import ../rules/point { Point }
import ./camera { Camera }

pub type Pen = CanvasRenderingContext2D

// A browser that restarts its graphics gives each canvas back blank. It then counts as another, so
// a task that paints it starts over.
pub data Canvas { element: HTMLCanvasElement, restorations: Int = 0 }

// Wipes a canvas, and returns a pen that draws on it in the tree's world, as `camera` sees that.
pub fn fresh_pen(canvas: Canvas, camera: Camera) -> Pen? {
  density = min(window.device_pixel_ratio, 2.0)
  width = (camera.width * density).round().to_int_clamped(1, 8192)
  height = (camera.height * density).round().to_int_clamped(1, 8192)
  element = canvas.element
  if element.width != width { element.width = width }
  if element.height != height { element.height = height }
  pen = try element.get_context("2d")
  pen.reset_transform()
  pen.clear_rect(0, 0, width, height)
  scale = camera.scale * density
  pen.set_transform(scale, 0, 0, -scale, camera.soil.x * density, camera.soil.y * density)
  pen.line_cap = :round
  pen.line_join = :round
  pen
}

// These two add to the pen's path, so that many can be drawn at once.
pub fn trace_line(pen: Pen, from: Point, to: Point) {
  pen.move_to(from.x, from.y)
  pen.line_to(to.x, to.y)
}

pub fn trace_circle(pen: Pen, center: Point, radius: F64) {
  pen.move_to(center.x + radius, center.y)
  pen.arc(center.x, center.y, radius, 0, tau)
}

pub fn line(pen: Pen, from: Point, to: Point, width: F64) {
  pen.line_width = width
  pen.begin_path()
  trace_line(pen, from, to)
  pen.stroke()
}

pub fn oval(pen: Pen, center: Point, width: F64, height: F64, turn: F64 = 0.0) {
  pen.begin_path()
  pen.ellipse(center.x, center.y, width / 2.0, height / 2.0, turn, 0, tau)
  pen.fill()
}

// A gradient through evenly spaced colors.
pub fn fade(pen: Pen, from: Point, to: Point, colors: [Text]) -> CanvasGradient {
  gradient = pen.create_linear_gradient(from.x, from.y, to.x, to.y)
  for i, color in colors {
    gradient.add_color_stop(F64(i) / F64(colors.size - 1), color)
  }

  gradient
}
