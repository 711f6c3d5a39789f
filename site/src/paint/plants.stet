// Lily pads and reeds. Each is drawn around the origin, and fills about one cell.
import browser
import math { tau }
import ../layout { Point }
import ./brush { Pen, blade, dot, fill, label, line, noise, oval, placed, ring, stroke }

const pad_radius = 0.39

table PadLook | leaf: Str | rim: Str  | ink: Str {
  waiting     | "#b9dd7c" | "#dcf0a8" | "#1c4526"
  full        | "#3c8f55" | "#62b06e" | "#f2fbe4"
  flooded     | "#c8502e" | "#ee8a5c" | "#fff6ea"
}

pub fn draw_pad(pen: Pen, number: Int, arms: Int, seed: F64, seconds: F64) {
  claim label.calls.size == 1
  claim before label(_, text, _, _, _) { text == "{number}" }

  look: PadLook = if arms < number { :waiting } else if arms == number { :full } else { :flooded }

  // The notch stays in the upper left, clear of the beads and the flower.
  notch = -2.0 - noise(seed) * 1.1 + 0.06 * (seconds * 0.8 + seed).sin()
  dot(pen, Point(0.025, 0.05), pad_radius, "rgb(4 36 46 / 0.35)")
  placed(pen, Point {}, notch, () => draw_leaf(pen, look))
  label(
    pen,
    "{number}",
    Point(0.0, if max(number, arms) > 0 { -0.025 } else { 0.0 }),
    0.38,
    look.ink,
  )
  draw_beads(pen, number, arms, look.ink)
}

fn draw_leaf(pen: Pen, look: PadLook) {
  pen.begin_path()
  pen.move_to(0.22, 0)
  pen.arc(0, 0, pad_radius, 0.2, tau - 0.2)
  pen.close_path()
  fill(pen, look.leaf)
  stroke(pen, 0.022, look.rim)
  for vein in 1..9 {
    way = Point.toward(tau * F64(vein) / 9.0)
    line(pen, [way * 0.3, way * pad_radius], 0.012, look.rim)
  }
}

// A bead for each arm that the pad wants, which fills when that arm arrives.
fn draw_beads(pen: Pen, number: Int, arms: Int, ink: Str) {
  beads = max(number, arms)
  for bead in 0..beads {
    at = Point.toward(tau / 4.0 + (F64(beads - 1) / 2.0 - F64(bead)) * 0.43) * 0.245
    ring(pen, at, 0.034, 0.016, ink)
    if bead < arms { dot(pen, at, 0.034, ink) }
  }
}

// The flower on a pad that has just the arms that it wants. It's fully open at 1.
pub fn draw_flower(pen: Pen, openness: F64, seed: F64) {
  heart = Point(0.25, -0.25)
  for (length, turn, color) in [(0.2, 0.0, "#f58fb4"), (0.14, 0.5, "#ffe3ee")] {
    for petal in 0..8 {
      tip = heart
        + Point.toward(seed + openness + tau * (F64(petal) + turn) / 8.0) * (length * openness)
      blade(pen, heart, tip, 0.5 * length * openness, color)
    }
  }

  dot(pen, heart, 0.04 * max(openness, 0.0), "#ffc933")
}

pub fn draw_reeds(pen: Pen, seed: F64, seconds: F64) {
  oval(pen, Point(0.0, 0.24), 0.45, 0.22, "rgb(190 240 225 / 0.16)")
  oval(pen, Point(0.0, 0.24), 0.38, 0.16, "#274c36")
  for leaf in 0..11 {
    spread = F64(leaf) / 5.0 - 1.0
    height = 0.45 + 0.25 * noise(seed + F64(leaf)) - 0.12 * spread.abs()
    root = Point(spread * 0.24, 0.32 - 0.05 * spread.abs())
    tip = root + Point(spread * 0.2 + sway(seed + spread, seconds), -height)
    blade(pen, root, tip, 0.07, ["#7f9c3e", "#c0c465", "#a0b34e"][leaf % 3])
  }

  for spread in [-1.0, 0.1, 1.0] {
    root = Point(spread * 0.1, 0.3)
    stem = Point(spread * 0.11 + sway(seed + spread, seconds), -0.64 - 0.12 * noise(seed + spread))
    line(pen, [root, root + stem], 0.022, "#e2d58c")
    line(pen, [root + stem * 0.64, root + stem * 0.88], 0.092, "#5e3419")
    line(pen, [root + stem * 0.65, root + stem * 0.88], 0.06, "#96582c")
  }
}

fn sway(seed: F64, seconds: F64) -> F64 { 0.022 * (seconds * 1.3 + seed).sin() }
