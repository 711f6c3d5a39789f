// A hint's marks on the pond.
import browser
import ../grid { Cell }
import ../layout { center }
import ../lesson { Lesson }
import ../pond { Pond }
import ./arrows { coral, gold }
import ./brush { Pen, faded, ring }
import ./wakes

pub fn draw_nudge(pen: Pen, lesson: Lesson, seconds: F64) {
  for pad in lesson.pads { draw_halo(pen, pad, gold, seconds) }
}

pub fn draw_reason(pen: Pen, pond: Pond, lesson: Lesson, seconds: F64) {
  for duck in lesson.wakes {
    wakes.outline(pen, pond, duck, if lesson.rejects.has(duck) { coral } else { gold })
  }

  for arrow in lesson.blocked { arrows.cross_out(pen, arrow) }
  for arrow in lesson.sources { arrows.light(pen, arrow, gold) }
  for arrow in lesson.rejects { arrows.light(pen, arrow, coral) }
  if lesson.mistake is some(cell) { draw_halo(pen, cell, coral, seconds) }
}

fn draw_halo(pen: Pen, cell: Cell, color: Str, seconds: F64) {
  pulse = seconds * 0.7 - (seconds * 0.7).floor()
  ring(pen, center(cell), 0.45, 0.05, color)
  faded(pen, 0.6 * (1.0 - pulse), () => ring(pen, center(cell), 0.45 + 0.16 * pulse, 0.03, color))
}
