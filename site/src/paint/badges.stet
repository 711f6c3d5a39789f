// A trial's marks on its ducks, and on the pad that fails. Each has a shape of its own.
import browser
import math { tau }
import ../grid { Cell }
import ../layout { Point, center }
import ../trials { Role }
import ./arrows { coral }
import ./brush { Pen, dot, fill, label, line, placed, ring }

const lilac = "#dccdff"
const ink = "#153c46"

const ring_radius = 0.46
const dashes = 10.0

pub fn mark_duck(pen: Pen, cell: Cell, role: Role) {
  match role {
    :earlier => draw_badge(pen, cell, "#cfe3e0", () => draw_padlock(pen))
    :supposed => {
      ring(pen, center(cell), ring_radius, 0.06, lilac)
      draw_badge(pen, cell, lilac, () => label(pen, "?", Point {}, 0.32, ink))
    }
    :tried => {
      stretch = tau * ring_radius / dashes
      pen.set_line_dash([0.4 * stretch, 0.6 * stretch])
      ring(pen, center(cell), ring_radius, 0.05, lilac)
      pen.set_line_dash(List<F64>())
    }
  }
}

pub fn mark_dead_end(pen: Pen, pad: Cell) {
  ring(pen, center(pad), ring_radius, 0.07, coral)
  draw_badge(pen, pad, coral, () => {
    for tip in [Point(0.07, 0.07), Point(0.07, -0.07)] { line(pen, [tip * -1.0, tip], 0.045, ink) }
  })
}

// A disk in the cell's top right corner, with a symbol that's drawn around the origin.
fn draw_badge(pen: Pen, cell: Cell, color: Str, draw_symbol: fn()) {
  placed(pen, center(cell) + Point(0.32, -0.32), 0.0, () => {
    dot(pen, Point {}, 0.17, color)
    draw_symbol()
  })
}

fn draw_padlock(pen: Pen) {
  ring(pen, Point(0.0, -0.04), 0.052, 0.03, ink)
  pen.begin_path()
  pen.round_rect(-0.09, -0.025, 0.18, 0.125, [0.025])
  fill(pen, ink)
}
