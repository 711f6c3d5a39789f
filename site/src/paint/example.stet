// A small pond that shows the rules: one arm crosses two pads, and reeds stop the other.
import browser
import ../grid { Cell, Duck }
import ../layout { ahead, center }
import ../pond { Pad, Pond }
import ./brush { Pen, placed }
import ./ducks
import ./plants
import ./wakes

const duck = Duck { cell: Cell { column: 3, row: 0 }, heading: :north }
const reeds = Cell { column: 5, row: 2 }

const sample = Pond {
  size: 7,
  reeds: [reeds],
  pads: [
    Pad { cell: Cell { column: 1, row: 2 }, number: 1 },
    Pad { cell: Cell { column: 0, row: 3 }, number: 1 },
    Pad { cell: Cell { column: 6, row: 3 }, number: 0 },
  ],
  duck_count: 1,
}

expect sample.is_solved_by([duck])

pub fn draw(pen: Pen, width: F64) {
  cell_width = width / 7.4
  brush.start(pen, cell_width, cell_width * 0.2)
  wakes.draw(pen, sample, duck, 1.0, 0.0)
  for i, pad in sample.pads {
    placed(pen, center(pad.cell), 0.0, () => {
      plants.draw_pad(pen, pad.number, pad.number, F64(i), 0.0)
      if pad.number > 0 { plants.draw_flower(pen, 1.0, F64(i)) }
    })
  }

  placed(pen, center(reeds), 0.0, () => plants.draw_reeds(pen, 1.0, 0.0))
  placed(pen, center(duck.cell), ahead(duck.heading).angle(), () => ducks.draw(pen, :duckling, 0.0))
}
