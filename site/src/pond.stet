// The rules of the puzzle: where a wake goes, what a pad counts, and what an answer is.
import ./grid { Cell, Diagonal, Duck, Heading, max_size }

pub type PondSize = Int where 1 <= it <= max_size
pub data Pad { cell: Cell, number: Size }

// All that the player is shown. The pond is `size` cells each way.
pub data Pond { size: PondSize, reeds: List<Cell>, pads: List<Pad>, duck_count: Size }

pub fn Pond.contains(self, cell: Cell) -> Bool { cell.column < @size and cell.row < @size }

pub fn Pond.pad_at(self, cell: Cell) -> Pad? { @pads.first_where(pad => pad.cell == cell) }

// A duck can only sit on open water.
pub fn Pond.is_open(self, cell: Cell) -> Bool {
  @contains(cell) and not @reeds.has(cell) and not @pads.any(pad => pad.cell == cell)
}

pub fn Pond.cells(self) -> List<Cell> {
  claim every cell: Cell { result.has(cell) == @contains(cell) }

  var cells = List<Cell>()
  for row in 0..@size {
    for column in 0..@size { cells.push(Cell { column, row }) }
  }

  cells
}

// Every way that one duck could sit on the pond.
pub fn Pond.possible_ducks(self) -> List<Duck> {
  claim every duck: Duck { result.has(duck) == @is_open(duck.cell) }

  var ducks = List<Duck>()
  cells = @cells()
  for done, cell in cells {
    invariant every duck: Duck {
      ducks.has(duck) == (cells[..done].has(duck.cell) and @is_open(duck.cell))
    }

    if @is_open(cell) { ducks.extend(cell.ducks()) }
  }

  ducks
}

// Whether an arm that starts at `from` gets to `cell`. It passes under pads and other ducks, and
// only reeds or the bank can stop it.
pub fn Pond.arm_reaches(self, from: Cell, diagonal: Diagonal, cell: Cell) -> Bool {
  steps = from.steps_to(cell, diagonal)
  steps > 0
    and @contains(cell)
    and not @reeds.any(reed => 0 < from.steps_to(reed, diagonal) <= steps)
}

// The cells that an arm crosses, nearest first. This is the arm that's drawn.
pub fn Pond.arm(self, from: Cell, diagonal: Diagonal) -> List<Cell> {
  require @contains(from)

  // The arm skips no cell and has none with reeds, so it never passes through them.
  claim every i, cell in result {
    from.steps_to(cell, diagonal) == i + 1 and not @reeds.has(cell)
  }

  claim every cell: Cell { result.has(cell) == @arm_reaches(from, diagonal, cell) }
  claim every cell: Cell {
    result.has(cell) == (0 < from.steps_to(cell, diagonal) <= result.size)
  }

  var cells = List<Cell>(), tip = from
  loop {
    invariant if cells.is_empty() {
      tip == from
    } else {
      from.steps_to(tip, diagonal) == cells.size
    }

    invariant every i, cell in cells { from.steps_to(cell, diagonal) == i + 1 and @contains(cell) }

    // No reeds lie in the stretch that the arm has covered.
    invariant every reed in @reeds { not (0 < from.steps_to(reed, diagonal) <= cells.size) }
    invariant every cell: Cell {
      cells.has(cell) == (0 < from.steps_to(cell, diagonal) <= cells.size)
    }

    tip = Cell.at(tip.column + diagonal.dx, tip.row + diagonal.dy) else return cells
    if not @contains(tip) or @reeds.has(tip) { return cells }
    cells.push(tip)
  }
}

pub fn Pond.wake(self, duck: Duck) -> [List<Cell>; 2] {
  [@arm(duck.cell, duck.heading.left), @arm(duck.cell, duck.heading.right)]
}

pub fn Pond.wake_reaches(self, duck: Duck, cell: Cell) -> Bool {
  @arm_reaches(duck.cell, duck.heading.left, cell)
    or @arm_reaches(duck.cell, duck.heading.right, cell)
}

// Whether two different arrows reach exactly the same pads, and at least one.
pub fn Pond.are_twins(self, first: Duck, second: Duck) -> Bool {
  first != second
    and @pads.all(pad => @wake_reaches(first, pad.cell) == @wake_reaches(second, pad.cell))
    and @pads.any(pad => @wake_reaches(first, pad.cell))
}

// How many arms reach a cell. A duck's two arms never meet, so it's enough to count wakes.
pub fn Pond.arms_at(self, flock: [Duck], cell: Cell) -> Size {
  claim result
    == flock.count(duck => @arm_reaches(duck.cell, duck.heading.left, cell))
      + flock.count(duck => @arm_reaches(duck.cell, duck.heading.right, cell))

  flock.count(duck => @wake_reaches(duck, cell))
}

// No two ducks share a cell.
pub spec fn are_apart(flock: [Duck]) -> Bool { flock.all_distinct(duck => duck.cell) }

// What it means to solve a pond. The claims in other files rest on this definition.
pub spec fn is_answer(pond: Pond, flock: [Duck]) -> Bool {
  flock.size == pond.duck_count
    and are_apart(flock)
    and (every duck in flock { pond.is_open(duck.cell) })
    and (every pad in pond.pads { pond.arms_at(flock, pad.cell) == pad.number })
}

pub fn Pond.is_solved_by(self, flock: [Duck]) -> Bool {
  proved require are_apart(flock)
  claim result == is_answer(self, flock)

  flock.size == @duck_count
    and flock.all(duck => @is_open(duck.cell))
    and @pads.all(pad => @arms_at(flock, pad.cell) == pad.number)
}
