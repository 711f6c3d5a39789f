// Cells, the directions between them, and ducks. Rows are counted downward, so north is up.

pub const max_size = 9

pub type Coordinate = Int where 0 <= it < max_size
pub data Cell { column: Coordinate, row: Coordinate }

pub table Diagonal | dx: Int | dy: Int {
  north_east       | 1       | -1
  south_east       | 1       | 1
  south_west       | -1      | 1
  north_west       | -1      | -1
}

// `left` and `right` are the two diagonals behind a duck, along which its wake spreads.
pub table Heading | dx: Int | dy: Int | left: Diagonal | right: Diagonal {
  north           | 0       | -1      | :south_west    | :south_east
  east            | 1       | 0       | :north_west    | :south_west
  south           | 0       | 1       | :north_east    | :north_west
  west            | -1      | 0       | :south_east    | :north_east
}

// Each arm runs one step back and one step sideways, and they go to opposite sides.
claim every heading: Heading {
  heading.left.dx == heading.dy - heading.dx
    and heading.left.dy == -heading.dx - heading.dy
    and heading.right.dx == -heading.dy - heading.dx
    and heading.right.dy == heading.dx - heading.dy
}

// A pencil arrow stands for a duck that might be there, so it's a Duck too.
pub data Duck { cell: Cell, heading: Heading }

pub fn Cell.at(column: Int, row: Int) -> Cell? {
  Cell { column: try Coordinate.of(column), row: try Coordinate.of(row) }
}

// How many steps along the diagonal lead to `other`. It's 0 if that isn't the way there.
pub fn Cell.steps_to(self, other: Cell, diagonal: Diagonal) -> Int {
  claim 0 <= result < max_size
  claim every steps in 1..max_size {
    (result == steps)
      == (other.column == @column + steps * diagonal.dx and other.row == @row + steps * diagonal.dy)
  }

  across = if diagonal.dx > 0 { other.column - @column } else { @column - other.column }
  down = if diagonal.dy > 0 { other.row - @row } else { @row - other.row }
  if across == down and across > 0 { across } else { 0 }
}

// The four ways that a duck could sit in this cell.
pub fn Cell.ducks(self) -> [Duck; 4] {
  claim every duck: Duck { result.has(duck) == (duck.cell == self) }

  [
    Duck { cell: self, heading: :north },
    Duck { cell: self, heading: :east },
    Duck { cell: self, heading: :south },
    Duck { cell: self, heading: :west },
  ]
}

pub fn column_name(column: Coordinate) -> Str { "ABCDEFGHI"[column..column + 1] }

// A name such as "C4", as on a map.
pub fn Cell.name(self) -> Text {
  claim result.size == 2 and result[0] - 'A' == @column and result[1] - '1' == @row

  "{column_name(@column)}{@row + 1}"
}

expect Cell { column: 2, row: 3 }.name() == "C4"
