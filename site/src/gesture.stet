// Turns a tap or a drag on the pond into a move.
import ./grid { Cell, Duck, Heading }
import ./layout { Point, center }
import ./moves { Move }
import ./notes { Notes }
import ./pond { Pond }

// A pointer that travels less than this share of a cell has only tapped.
const least_drag = 0.35

pub type Tool = duck | pencil | what_if

// What choosing an arrow does with this tool.
pub fn Tool.move(self, arrow: Duck) -> Move {
  match self {
    :duck => :place(arrow)
    :pencil => :toggle_arrow(arrow)
    :what_if => :suppose(arrow)
  }
}

// A pointer that's only hovering makes a gesture too, whose move is shown but not played.
pub data Gesture { tool: Tool, from: Point, to: Point }

// A tap picks the arrow that it's nearest to, and a drag picks the one that it goes along.
pub fn Gesture.move(self, pond: Pond, notes: Notes) -> Move? {
  cell = try cell_under(pond, @from)
  is_drag = (@to - @from).length() >= least_drag
  if pond.pad_at(cell) is some(pad) and not is_drag { return :tidy(pad) }
  if not pond.is_open(cell) { return none }
  if @tool == :duck and not is_drag and notes.duck_at(cell) is not none { return :lift(cell) }

  way = if is_drag { @to - @from } else { @from - center(cell) }
  @tool.move(Duck { cell, heading: nearest_heading(way) })
}

fn cell_under(pond: Pond, point: Point) -> Cell? {
  cell = try Cell.at(try point.x.floor().to_int(), try point.y.floor().to_int())
  if pond.contains(cell) { cell } else { none }
}

fn nearest_heading(way: Point) -> Heading {
  if way.x.abs() > way.y.abs() {
    if way.x > 0.0 { :east } else { :west }
  } else {
    if way.y > 0.0 { :south } else { :north }
  }
}
