// The four pencil arrows in each open cell.
import browser
import ../grid { Duck }
import ../layout { Point, ahead, center }
import ../moves { Move }
import ../notes { Notes }
import ../pond { Pad, Pond }
import ./brush { Pen, dot, line, placed, ring }
import ./wakes

const pencil = "rgb(214 244 246 / 0.5)"
const faint = "rgb(214 244 246 / 0.24)"

// Gold marks arrows that could supply a pad, and coral those that can be rubbed out.
pub const gold = "#ffd95a"
pub const coral = "#ff9b85"

pub fn draw_all(pen: Pen, pond: Pond, notes: Notes, aim: Move?) {
  for arrow in notes.showing_arrows() { draw(pen, arrow, 0.028, pencil) }
  match aim {
    some(:toggle_arrow(arrow)) => {
      wakes.outline(pen, pond, arrow, pencil)
      ring(pen, spot(arrow), 0.15, 0.02, "white")
    }
    some(:tidy(pad)) => light_sources(pen, pond, notes, pad)
    else => {}
  }
}

pub fn draw_trace(pen: Pen, arrow: Duck) { draw(pen, arrow, 0.022, faint) }

fn light_sources(pen: Pen, pond: Pond, notes: Notes, pad: Pad) {
  color = if notes.missing(pond, pad) > 0 { gold } else { coral }
  ring(pen, center(pad.cell), 0.45, 0.035, color)
  for arrow in moves.arrows_toward(pond, notes, pad.cell) { light(pen, arrow, color) }
}

pub fn light(pen: Pen, arrow: Duck, color: Str) {
  dot(pen, spot(arrow), 0.145, color)
  draw(pen, arrow, 0.036, "#153c46")
}

pub fn cross_out(pen: Pen, arrow: Duck) {
  dot(pen, spot(arrow), 0.125, "rgb(12 52 64 / 0.8)")
  for stroke in [Point(0.06, 0.06), Point(0.06, -0.06)] {
    line(pen, [spot(arrow) - stroke, spot(arrow) + stroke], 0.03, coral)
  }
}

fn spot(arrow: Duck) -> Point { center(arrow.cell) + ahead(arrow.heading) * 0.26 }

fn draw(pen: Pen, arrow: Duck, width: F64, color: Str) {
  placed(pen, spot(arrow), ahead(arrow.heading).angle(), () => {
    tip = Point(0.075, 0.0)
    line(pen, [Point(-0.075, 0.0), tip, Point(0.01, -0.062), tip, Point(0.01, 0.062)], width, color)
  })
}
