// The water and its bank, which never move. They're drawn in a square that's 100 units wide.
import browser
import math { tau }
import ../layout { Point }
import ./brush { Pen, blade, dot, fill, noise, oval, stroke, trace_path }

const middle = Point { x: 50.0, y: 50.0 }
const shore_points = 240

pub fn draw(pen: Pen) {
  trace_shore(pen, 2.6)
  fill(pen, "#a9c47f")
  trace_shore(pen, 1.2)
  fill(pen, "#e6d9a8")
  draw_water(pen)
  for tuft in 0..70 { draw_tuft(pen, F64(tuft)) }
  for pile in 0..9 { draw_stones(pen, F64(pile)) }
  for daisy in 0..22 { draw_daisy(pen, F64(daisy)) }
}

// A point that's `inland` from the water's edge, which is a wobbly square with round corners.
fn shore(angle: F64, inland: F64) -> Point {
  way = Point.toward(angle)
  squareness = (way.x.abs().pow(12.0) + way.y.abs().pow(12.0)).pow(-1.0 / 12.0)
  wobble = 0.35 * (7.0 * angle + 1.0).sin() + 0.22 * (17.0 * angle).sin()
  middle + way * ((45.8 + wobble + inland) * squareness)
}

fn trace_shore(pen: Pen, inland: F64) {
  trace_path(
    pen,
    List.filled_by(shore_points, i => shore(tau * F64(i) / F64(shore_points), inland)),
  )
  pen.close_path()
}

fn draw_water(pen: Pen) {
  depths = pen.create_radial_gradient(54, 56, 4, 50, 50, 66)
  depths.add_color_stop(0, "#14566b")
  depths.add_color_stop(0.6, "#186a79")
  depths.add_color_stop(1, "#258688")
  trace_shore(pen, 0.0)
  pen.fill_style = depths
  pen.fill()

  pen.save()
  pen.clip()
  for shallows in [6.0, 3.6, 1.6, 0.6] { stroke(pen, shallows, "rgb(170 235 210 / 0.12)") }
  pen.restore()
}

fn draw_tuft(pen: Pen, seed: F64) {
  root = shore(tau * noise(seed), 1.3 + 0.6 * noise(seed + 0.3))
  for leaf in 0..5 {
    angle = -tau / 4.0 + (F64(leaf) - 2.0) * 0.45
    tip = root + Point.toward(angle) * (1.1 + 0.9 * noise(seed + F64(leaf) * 0.17))
    blade(pen, root, tip, 0.35, if leaf % 2 == 0 { "#6a9a4c" } else { "#86b25c" })
  }
}

fn draw_stones(pen: Pen, seed: F64) {
  for stone in 0..3 {
    at = shore(tau * (seed + noise(seed + 7.0) * 0.6) / 9.0 + F64(stone) * 0.035, 1.2)
    size = 1.5 - 0.35 * F64(stone)
    angle = tau * noise(seed + F64(stone) * 0.4)
    oval(pen, at + Point(0.15, 0.3), size, size * 0.75, "rgb(30 50 40 / 0.3)", angle: angle)
    oval(pen, at, size, size * 0.75, if stone == 1 { "#bdb5a3" } else { "#9fa6a0" }, angle: angle)
    oval(
      pen,
      at - Point(0.2, 0.25),
      size * 0.6,
      size * 0.4,
      "rgb(255 255 255 / 0.25)",
      angle: angle,
    )
  }
}

fn draw_daisy(pen: Pen, seed: F64) {
  at = shore(tau * noise(seed + 90.0), 2.0 + 0.8 * noise(seed + 0.6))
  for petal in 0..5 {
    dot(pen, at + Point.toward(seed + tau * F64(petal) / 5.0) * 0.42, 0.3, "#fffdf3")
  }

  dot(pen, at, 0.24, "#f2b631")
}
