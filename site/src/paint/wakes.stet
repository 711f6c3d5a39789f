// The V of ripples behind a duck. Each arm's length comes from the rules, so it stops where they
// do.
import browser
import ../grid { Cell, Diagonal, Duck, max_size }
import ../layout { Point, along, center }
import ../pond { Pond }
import ../swim { Ripple, Swim, ripple_half_arc, ripple_life }
import ./brush { Pen, faded, line, placed, stroke }

const foam = "#e2fbff"
const ripple_gap = 0.17
const cells_per_second = 9.0

// An arm ends at the far corner of the last cell that it crosses.
fn arm_span(pond: Pond, from: Cell, diagonal: Diagonal) -> Point {
  claim result.x * F64(diagonal.dx) > 0.0
    and result.x * F64(diagonal.dx) == result.y * F64(diagonal.dy)

  // It passes the middle of just the cells where a pad would count it.
  claim every cell: Cell {
    (0.0 < F64(from.steps_to(cell, diagonal)) < result.x.abs())
      == pond.arm_reaches(from, diagonal, cell)
  }

  // It gets no further than the near corner of any reeds in its way.
  claim every reed in pond.reeds {
    from.steps_to(reed, diagonal) == 0 or result.x.abs() <= F64(from.steps_to(reed, diagonal)) - 0.5
  }

  crossed = pond.arm(from, diagonal).size
  span = along(diagonal) * (F64(crossed) + 0.5)
  prove crossed < max_size
  prove span.x.abs() == F64(crossed) + 0.5
  prove every steps in 0..max_size {
    (0.0 < F64(steps) < span.x.abs()) == (0 < steps <= crossed)
      and (span.x.abs() <= F64(steps) - 0.5) == (steps > crossed)
  }

  span
}

// The span of a duck's left arm, which is arm 0, or of its right.
spec fn span_of(pond: Pond, duck: Duck, arm: Int) -> Point {
  arm_span(pond, duck.cell, if arm == 0 { duck.heading.left } else { duck.heading.right })
}

// A wake that has been spreading for `age` seconds.
pub fn draw(pen: Pen, pond: Pond, duck: Duck, age: F64, seconds: F64) {
  claim draw_arm.calls.size == 2
  claim before draw_arm(_, length, _) {
    identical(
      length,
      min(span_of(pond, duck, draw_arm.calls.size).length(), age * cells_per_second),
    )
  }

  for diagonal in [duck.heading.left, duck.heading.right] {
    span = arm_span(pond, duck.cell, diagonal)
    length = min(span.length(), age * cells_per_second)
    placed(pen, center(duck.cell), span.angle(), () => draw_arm(pen, length, seconds))
  }
}

// A dotted line along the wake that a duck would have.
pub fn outline(pen: Pen, pond: Pond, duck: Duck, color: Str) {
  claim line.calls.size == 2
  claim before line(_, points, _, _) {
    points.size == 2
      and identical(points[0], center(duck.cell))
      and identical(points[1], center(duck.cell) + span_of(pond, duck, line.calls.size))
  }

  from = center(duck.cell)
  pen.set_line_dash([0.001, 0.12])
  for diagonal in [duck.heading.left, duck.heading.right] {
    line(pen, [from, from + arm_span(pond, duck.cell, diagonal)], 0.05, color)
  }

  pen.set_line_dash(List<F64>())
}

// The wakes of the swimming flock, clipped so that they stay off the bank.
pub fn draw_trails(pen: Pen, swim: Swim) {
  // The swim keeps its ripples out of the reeds, so each has to be passed on once, unchanged.
  claim draw_trailing.calls.size == swim.ripples.size
  claim before draw_trailing(_, ripple) {
    swim.ripples.get(draw_trailing.calls.size) is some(next) and identical(ripple, next)
  }

  size = F64(swim.pond.size)
  pen.save()
  pen.begin_path()
  pen.rect(-0.03 * size, -0.03 * size, 1.06 * size, 1.06 * size)
  pen.clip()
  for ripple in swim.ripples { draw_trailing(pen, ripple) }
  pen.restore()
}

fn draw_trailing(pen: Pen, ripple: Ripple) {
  (from, to) = (ripple.angle - ripple_half_arc, ripple.angle + ripple_half_arc)
  pen.begin_path()
  pen.arc(ripple.at.x, ripple.at.y, ripple.radius(), from, to)
  faded(pen, 0.5 * (1.0 - ripple.age / ripple_life), () => stroke(pen, 0.026, foam))
}

fn half_width(distance: F64) -> F64 { 0.02 + 0.085 * distance.sqrt() }

fn draw_arm(pen: Pen, length: F64, seconds: F64) {
  line(pen, [Point {}, Point(max(length - 0.1, 0.0), 0.0)], 0.14, "rgb(190 245 255 / 0.2)")
  drift = seconds * 1.2
  var distance = (drift - drift.floor()) * ripple_gap
  while distance < length {
    spread = half_width(distance)
    pen.begin_path()
    pen.move_to(distance - spread * 0.5, -spread)
    pen.quadratic_curve_to(distance + spread * 0.5, 0, distance - spread * 0.5, spread)
    swell = 0.62 + 0.25 * (distance * 3.5 - seconds * 2.6).sin()
    faded(pen, min(swell, (length - distance) * 5.0), () => stroke(pen, 0.028, foam))
    distance += ripple_gap
  }
}
