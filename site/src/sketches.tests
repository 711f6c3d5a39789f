// Short ways for tests to write ponds, cells and ducks.
import ./grid { Cell, Duck, Heading }
import ./moves { Move }
import ./notes { Notes }
import ./pond { Pad, Pond }
import ./work { Work }

// Reads rows such as "1.#", where a digit is a pad, "#" is reeds and "." is open water.
pub fn sketch(duck_count: Size, rows: [Str]) -> Pond {
  var drawn = Pond { size: rows.size, reeds: [], pads: [], duck_count }
  for row, line in rows {
    for column, symbol in line.bytes {
      cell = Cell { column, row }
      if symbol == '#' { drawn.reeds.push(cell) }
      if symbol.to_digit(10) is some(number) { drawn.pads.push(Pad { cell, number }) }
    }
  }

  drawn
}

// Puddle 1, which the page opens on. Its ducks are at B2 facing north, D3 east and B4 west.
//
//       A B C D E
//     1 0 1 0 . .
//     2 . . . # #
//     3 1 0 2 . .
//     4 . . 1 1 0
//     5 0 1 1 . 1
pub const puddle = sketch(3, ["010..", "...##", "102..", "..110", "011.1"])

// The work on Puddle 1 once these moves have been played.
pub fn after(played: [Move]) -> Work {
  var work = Work(Notes(puddle))
  for move in played { work.play(puddle, move) }
  work
}

// The rows that `sketch` would read as this pond, with a space between them.
pub fn rows_of(pond: Pond) -> Text {
  symbols = pond.cells().map(cell => {
    if pond.pad_at(cell) is some(pad) { return "{pad.number}" }
    if pond.reeds.has(cell) { "#" } else { "." }
  })

  symbols.chunks(pond.size).map(row => row.join("")).join(" ")
}

// Reads a name such as "C4".
pub fn cell_at(name: Str) -> Cell { Cell { column: name[0] - 'A', row: name[1] - '1' } }

pub fn duck_at(name: Str, heading: Heading) -> Duck { Duck { cell: cell_at(name), heading } }

pub fn names(ducks: [Duck]) -> List<Text> {
  ducks.map(duck => "{duck.cell.name()} {duck.heading.name}").sorted()
}

// All that has been done to a fresh pond: its ducks, as in "duck B2 north", and then the arrows
// that are rubbed out, as in "E1 south".
pub fn marks(pond: Pond, notes: Notes) -> List<Text> {
  rubbed_out = pond.possible_ducks().filter(arrow => not notes.arrows.has(arrow))
  names(notes.ducks).map(duck => "duck {duck}") + names(rubbed_out)
}
