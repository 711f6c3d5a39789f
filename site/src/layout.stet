// Where things are in the picture. Points are measured in cells, from the grid's top left corner.
import ./grid { Cell, Diagonal, Heading }
import ./pond { Pond }

// The share of the picture's width that lies outside the grid, on each side.
pub const margin = 0.08

pub data Point { x: F64 = 0.0, y: F64 = 0.0 }
pub Point is vector

pub fn Point.new(x: F64, y: F64) -> Point { Point { x, y } }
pub fn Point.toward(angle: F64) -> Point { Point(angle.cos(), angle.sin()) }
pub fn Point.length(self) -> F64 { (@x * @x + @y * @y).sqrt() }
pub fn Point.angle(self) -> F64 { @y.atan2(@x) }

pub fn center(cell: Cell) -> Point { Point(F64(cell.column) + 0.5, F64(cell.row) + 0.5) }
pub fn ahead(heading: Heading) -> Point { Point(F64(heading.dx), F64(heading.dy)) }
pub fn along(diagonal: Diagonal) -> Point { Point(F64(diagonal.dx), F64(diagonal.dy)) }

// How wide a cell is, in a picture of this width.
pub fn cell_width(pond: Pond, width: F64) -> F64 { width * (1.0 - 2.0 * margin) / F64(pond.size) }
