// The few strokes that all the drawings are made of.
import browser
import math { tau }
import ../layout { Point }

pub type Pen = CanvasRenderingContext2D

// A number from 0 to 1 that looks random, but is the same in every frame.
pub fn noise(seed: F64) -> F64 {
  scrambled = (seed * 12.9898 + 4.1).sin() * 43758.5453
  scrambled - scrambled.floor()
}

// Wipes the canvas, and makes one unit `scale` pixels, with the origin `offset` pixels in.
pub fn start(pen: Pen, scale: F64, offset: F64) {
  pen.reset_transform()
  pen.clear_rect(0, 0, pen.canvas.width, pen.canvas.height)
  pen.translate(offset, offset)
  pen.scale(scale, scale)
  pen.line_cap = :round
  pen.line_join = :round
}

// Runs `draw` with the origin moved to `at`, and the x axis turned to `angle`.
pub fn placed(pen: Pen, at: Point, angle: F64, draw: fn()) {
  pen.save()
  pen.translate(at.x, at.y)
  pen.rotate(angle)
  draw()
  pen.restore()
}

pub fn faded(pen: Pen, opacity: F64, draw: fn()) {
  pen.save()
  pen.global_alpha = pen.global_alpha * opacity.clamp(0.0, 1.0)
  draw()
  pen.restore()
}

pub fn fill(pen: Pen, color: Str) {
  pen.fill_style = color
  pen.fill()
}

pub fn stroke(pen: Pen, width: F64, color: Str) {
  pen.line_width = width
  pen.stroke_style = color
  pen.stroke()
}

pub fn oval(pen: Pen, at: Point, long: F64, wide: F64, color: Str, angle: F64 = 0.0) {
  pen.begin_path()
  pen.ellipse(at.x, at.y, long, wide, angle, 0, tau)
  fill(pen, color)
}

pub fn dot(pen: Pen, at: Point, radius: F64, color: Str) { oval(pen, at, radius, radius, color) }

pub fn ring(pen: Pen, at: Point, radius: F64, width: F64, color: Str) {
  pen.begin_path()
  pen.arc(at.x, at.y, radius, 0, tau)
  stroke(pen, width, color)
}

// Starts a path through the points, for `fill` or `stroke` to finish.
pub fn trace_path(pen: Pen, points: [Point]) {
  pen.begin_path()
  for point in points { pen.line_to(point.x, point.y) }
}

pub fn line(pen: Pen, points: [Point], width: F64, color: Str) {
  trace_path(pen, points)
  stroke(pen, width, color)
}

// A shape that's pointed at both ends: a leaf, a petal or a feather.
pub fn blade(pen: Pen, root: Point, tip: Point, width: F64, color: Str) {
  belly = root + (tip - root) * 0.45
  across = Point.toward((tip - root).angle() + tau / 4.0) * width
  pen.begin_path()
  pen.move_to(root.x, root.y)
  pen.quadratic_curve_to(belly.x + across.x, belly.y + across.y, tip.x, tip.y)
  pen.quadratic_curve_to(belly.x - across.x, belly.y - across.y, root.x, root.y)
  fill(pen, color)
}

pub fn label(pen: Pen, text: Str, at: Point, height: F64, color: Str) {
  placed(pen, at, 0.0, () => {
    // Browsers round tiny fonts, so this draws a large one and scales it down.
    pen.scale(height / 40.0, height / 40.0)
    pen.font = "700 40px ui-rounded, 'Trebuchet MS', system-ui, sans-serif"
    pen.text_align = :center
    pen.fill_style = color
    pen.fill_text(text, 0, 14)
  })
}
