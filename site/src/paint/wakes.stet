// The V of ripples behind a duck. Each arm's length comes from the rules, so it stops where they
// do.
import browser
import ./brush { Pen, faded, fill, line, placed, stroke, trace_path }
import ../grid { Cell, Diagonal, Duck }
import ../layout { Point, along, center }
import ../pond { Pond }

const ripple_gap = 0.17
const cells_per_second = 9.0

// An arm ends at the far corner of the last cell that it crosses.
fn arm_span(pond: Pond, from: Cell, diagonal: Diagonal) -> Point {
  along(diagonal) * (F64(pond.arm(from, diagonal).size) + 0.5)
}

// A wake that has been spreading for `age` seconds.
pub fn draw(pen: Pen, pond: Pond, duck: Duck, age: F64, seconds: F64) {
  for diagonal in [duck.heading.left, duck.heading.right] {
    span = arm_span(pond, duck.cell, diagonal)
    length = min(span.length(), age * cells_per_second)
    placed(pen, center(duck.cell), span.angle(), () => draw_arm(pen, length, seconds))
  }
}

// A dotted line along the wake that a duck would have.
pub fn outline(pen: Pen, pond: Pond, duck: Duck, color: Str) {
  from = center(duck.cell)
  pen.set_line_dash([0.001, 0.12])
  for diagonal in [duck.heading.left, duck.heading.right] {
    line(pen, [from, from + arm_span(pond, duck.cell, diagonal)], 0.05, color)
  }

  pen.set_line_dash(List<F64>())
}

fn half_width(distance: F64) -> F64 { 0.02 + 0.085 * distance.sqrt() }

fn draw_arm(pen: Pen, length: F64, seconds: F64) {
  line(pen, [Point {}, Point(max(length - 0.1, 0.0), 0.0)], 0.14, "rgb(190 245 255 / 0.2)")
  drift = seconds * 1.2
  var distance = (drift - drift.floor()) * ripple_gap
  while distance < length {
    spread = half_width(distance)
    pen.begin_path()
    pen.move_to(distance - spread * 0.5, -spread)
    pen.quadratic_curve_to(distance + spread * 0.5, 0, distance - spread * 0.5, spread)
    swell = 0.62 + 0.25 * (distance * 3.5 - seconds * 2.6).sin()
    faded(pen, min(swell, (length - distance) * 5.0), () => stroke(pen, 0.028, "#e2fbff"))
    distance += ripple_gap
  }
}
