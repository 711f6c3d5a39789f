// Reads a whole canvas back from its pixels, as rows of symbols.
import test_tabs { BrowserTab, TestColor, css }
import ./grid { Cell }
import ./playing { Player }

// A grid of cells on a canvas. `bank` and `cell_width` are in pixels.
pub data Reader { tab: BrowserTab, canvas: Text, columns: Int, rows: Int, bank: F64, cell_width: F64 }

pub fn Reader.new(player: Player) -> Reader {
  width = player.tab.bounding_box(css("#pond")).width
  Reader {
    tab: player.tab,
    canvas: css("#pond"),
    columns: player.size,
    rows: player.size,
    bank: 0.08 * width,
    cell_width: 0.84 * width / F64(player.size),
  }
}

// The color that's `right` and `down` from the middle of a cell, where 1 is the cell's width.
fn Reader.color(self, cell: Cell, right: F64, down: F64) -> TestColor {
  x = @bank + @cell_width * (F64(cell.column) + 0.5 + right)
  y = @bank + @cell_width * (F64(cell.row) + 0.5 + down)
  @tab.color_at(@canvas, x, y)
}

fn Reader.symbols(self, symbol: fn(Cell) -> Text) -> List<Text> {
  List.filled_by(@rows, row => List.filled_by(@columns, column => symbol(Cell { column, row })).join(""))
}

// The wakes of the placed ducks. A passing arm's ripples can stray into a corner, but they're too
// thin to cover three points across it.
pub fn Reader.wakes(self) -> List<Text> {
  @by_corners((cell, right, down) => {
    [-0.03, 0.0, 0.03].all(side => @color(cell, right * (0.41 + side), down * (0.41 - side)).a > 45)
  })
}

// The dotted wakes of some color. The stretch that's read is longer than a gap between dots.
pub fn Reader.dotted_wakes(self, is_dot: fn(TestColor) -> Bool) -> List<Text> {
  @by_corners((cell, right, down) => {
    [0.4, 0.42, 0.44, 0.46].any(far => is_dot(@color(cell, right * far, down * far)))
  })
}

// Only wakes are drawn in the corners of a cell, so nothing hides one there.
fn Reader.by_corners(self, has_arm: fn(Cell, F64, F64) -> Bool) -> List<Text> {
  @symbols(cell => wake_symbol(
    has_arm(cell, -1.0, -1.0),
    has_arm(cell, 1.0, -1.0),
    has_arm(cell, -1.0, 1.0),
    has_arm(cell, 1.0, 1.0),
  ))
}

// A letter is the start of a wake, and gives its duck's heading. "?" is an arm that ends midway.
table wake_symbol(top_left: Bool, top_right: Bool, low_left: Bool, low_right: Bool) -> Str {
  false | false | false | false => "."
  true  | false | false | true  => `\`
  false | true  | true  | false => "/"
  true  | true  | true  | true  => "X"
  false | false | true  | true  => "n"
  true  | false | true  | false => "e"
  true  | true  | false | false => "s"
  false | true  | false | true  => "w"
  _     | _     | _     | _     => "?"
}

