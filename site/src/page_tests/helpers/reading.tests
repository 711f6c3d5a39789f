// Reads a canvas back from its pixels: one cell, or all of them as rows of symbols.
import math { pi }
import test_tabs { BrowserTab, TestColor, css }
import ../../grid { Cell, Duck, Heading }
import ../../layout { Point }
import ../../sketches { names }

const mud = TestColor { r: 39, g: 76, b: 54, a: 255 }

fn leaf_state(leaf: TestColor) -> Text? {
  if leaf == (TestColor { r: 185, g: 221, b: 124, a: 255 }) { return "waiting" }
  if leaf == (TestColor { r: 60, g: 143, b: 85, a: 255 }) { return "full" }
  if leaf == (TestColor { r: 200, g: 80, b: 46, a: 255 }) { return "flooded" }
  none
}

pub fn is_gold(color: TestColor) -> Bool { color == (TestColor { r: 255, g: 217, b: 90, a: 255 }) }

pub fn is_coral(color: TestColor) -> Bool {
  color == (TestColor { r: 255, g: 155, b: 133, a: 255 })
}

// A grid of cells on a canvas. `bank` and `cell_width` are in pixels.
pub data Reader {
  tab: BrowserTab,
  canvas: Text,
  columns: Int,
  rows: Int,
  bank: F64,
  cell_width: F64,
}

pub fn Reader.of_pond(tab: BrowserTab, size: Int) -> Reader {
  canvas = css("#pond")
  width = tab.bounding_box(canvas).width
  cell_width = 0.84 * width / F64(size)
  Reader { tab, canvas, columns: size, rows: size, bank: 0.08 * width, cell_width }
}

// The cells, in reading order.
pub fn Reader.cells(self) -> List<Cell> {
  List.filled_by(@rows * @columns, at => Cell { column: at % @columns, row: at / @columns })
}

// The pixel that's `right` and `down` from the middle of a cell, where 1 is the cell's width.
pub fn Reader.pixel(self, cell: Cell, right: F64, down: F64) -> (F64, F64) {
  x = @bank + @cell_width * (F64(cell.column) + 0.5 + right)
  y = @bank + @cell_width * (F64(cell.row) + 0.5 + down)
  (x, y)
}

pub fn Reader.color(self, cell: Cell, right: F64, down: F64) -> TestColor {
  (x, y) = @pixel(cell, right, down)
  @tab.color_at(@canvas, x, y)
}

// What grows in a cell, going by the color of its leaf or its mud.
pub fn Reader.plant(self, cell: Cell) -> Text {
  if leaf_state(@color(cell, 0.27, 0.05)) is some(state) { return state }
  if @color(cell, 0.0, 0.37) == mud { "reeds" } else { "nothing" }
}

// Which way the duck in a cell is drawn, going by where its orange or yellow bill is.
pub fn Reader.bill(self, cell: Cell) -> Heading? {
  @arrows_where(cell, 0.38, color => color.a == 255 and color.r > 230 and color.b < 70)
    .first()?.heading
}

// How much of the badge in a cell's corner is dark, in hundredths. It's none if there's no badge.
pub fn Reader.badge_ink(self, cell: Cell) -> Int? {
  colors = List.filled_by(100, at => {
    @color(cell, 0.23 + 0.02 * F64(at % 10), -0.41 + 0.02 * F64(at / 10))
  })

  if colors.all(color => color.a == 255) { colors.count(color => color.g < 128) } else { none }
}

// Whether there's a ripple of the swimming flock's trails at a point. A glint is fainter and
// whiter, and the water around a duck is greener.
pub fn Reader.has_foam(self, at: Point) -> Bool {
  color = @color(Cell { column: 0, row: 0 }, at.x - 0.5, at.y - 0.5)
  color.a > 35 and 220 < color.r < 236 and color.b > 252
}

fn Reader.symbols(self, symbol: fn(Cell) -> Text) -> List<Text> {
  @cells().map(symbol).chunks(@columns).map(row => row.join(""))
}

// The wakes of the placed ducks. A passing arm's ripples can stray into a corner, but they're too
// thin to cover three points across it.
pub fn Reader.wakes(self) -> List<Text> {
  @by_corners((cell, right, down) => {
    [-0.03, 0.0, 0.03].all(side => @color(cell, right * (0.41 + side), down * (0.41 - side)).a > 45)
  })
}

// The dotted wakes of some color. The stretch that's read is longer than a gap between dots.
pub fn Reader.dotted_wakes(self, is_dot: fn(TestColor) -> Bool) -> List<Text> {
  @by_corners((cell, right, down) => {
    [0.4, 0.42, 0.44, 0.46].any(far => is_dot(@color(cell, right * far, down * far)))
  })
}

// Only wakes are drawn in the corners of a cell, so nothing hides one there.
fn Reader.by_corners(self, has_arm: fn(Cell, F64, F64) -> Bool) -> List<Text> {
  @symbols(
    cell => wake_symbol(
      has_arm(cell, -1.0, -1.0),
      has_arm(cell, 1.0, -1.0),
      has_arm(cell, -1.0, 1.0),
      has_arm(cell, 1.0, 1.0),
    )
  )
}

// A letter is the start of a wake, and gives its duck's heading. "?" is an arm that ends midway.
table wake_symbol(top_left: Bool, top_right: Bool, low_left: Bool, low_right: Bool) -> Str {
  false | false | false | false => "."
  true  | false | false | true  => `\`
  false | true  | true  | false => "/"
  true  | true  | true  | true  => "X"
  false | false | true  | true  => "n"
  true  | false | true  | false => "e"
  true  | true  | false | false => "s"
  false | true  | false | true  => "w"
  _     | _     | _     | _     => "?"
}

// The arrows that are drawn in a cell, and those that have only left a faint trace.
pub fn Reader.arrows(self, cell: Cell) -> List<Duck> {
  @arrows_where(cell, 0.26, color => color.a > 115)
}

pub fn Reader.traces(self, cell: Cell) -> List<Duck> {
  @arrows_where(cell, 0.26, color => 50 < color.a <= 115)
}

// The arrows that are lit in some color, in a cell or anywhere.
pub fn Reader.lit_in(self, cell: Cell, is_lit: fn(TestColor) -> Bool) -> List<Duck> {
  @arrows_where(cell, 0.38, is_lit)
}

pub fn Reader.lit(self, is_lit: fn(TestColor) -> Bool) -> List<Text> {
  names(@cells().flat_map(cell => @lit_in(cell, is_lit)))
}

pub fn Reader.crossed(self) -> List<Text> {
  names(@cells().flat_map(cell => @arrows_where(cell, 0.26, is_coral)))
}

// Goes by the color that's `distance` from the cell's middle, along each heading.
fn Reader.arrows_where(
  self,
  cell: Cell,
  distance: F64,
  passes: fn(TestColor) -> Bool,
) -> List<Duck> {
  cell.ducks().filter(arrow => {
    passes(@color(cell, distance * F64(arrow.heading.dx), distance * F64(arrow.heading.dy)))
  })
}

// The pond as `sketch` would take it: a digit for a pad, "#" for reeds and "." for open water.
pub fn Reader.clues(self) -> List<Text> { @by_pads(cell => @digit(cell)) }

// The same, but with how many beads each pad has, or how many of those are filled.
pub fn Reader.beads(self) -> List<Text> { @ink_on_arc(0.279) }
pub fn Reader.filled_beads(self) -> List<Text> { @ink_on_arc(0.245) }

// Beads are 0.43 radians apart, and an even number of them lie halfway between an odd number's.
fn Reader.ink_on_arc(self, radius: F64) -> List<Text> {
  angles = List.filled_by(11, i => pi / 2.0 + F64(i - 5) * 0.215)
  @by_pads(cell => {
    leaf = @leaf(cell)
    angles.count(angle => is_ink(@color(cell, radius * angle.cos(), radius * angle.sin()), leaf))
  })
}

fn Reader.by_pads(self, number: fn(Cell) -> Int) -> List<Text> {
  @symbols(cell => {
    if @color(cell, 0.0, 0.37) == mud { return "#" }
    if leaf_state(@leaf(cell)) is none { "." } else { "{number(cell)}" }
  })
}

fn Reader.leaf(self, cell: Cell) -> TestColor { @color(cell, 0.27, 0.0) }
fn is_ink(color: TestColor, leaf: TestColor) -> Bool { (color.g - leaf.g).abs() > 60 }

// The digits from 0 to 5, side by side.
const digit_shapes = [
  ".###. ###.. ####. ####. ..##. ####.",
  "##.## ..#.. ...## ...## .###. ##...",
  "##.## ..#.. ...#. .###. .#.#. ####.",
  "##.## ..#.. ..#.. ...## ##.#. ...##",
  "##.## ..#.. ##... ...## ##### ...##",
  ".###. ##### ##### ####. ...#. ####.",
]

// Fonts differ, so this stretches each shape over the ink, and picks the one that fits best.
pub fn Reader.digit(self, cell: Cell) -> Int {
  leaf = @leaf(cell)
  var ink = List<(Int, Int)>()
  for down in -7..=5 {
    for right in -5..=5 {
      if is_ink(@color(cell, 0.025 * F64(right), 0.025 * F64(down)), leaf) {
        ink.push((right, down))
      }
    }
  }

  (left, width) = extent(ink.map(dot => dot.0))
  (top, height) = extent(ink.map(dot => dot.1))
  var misses = [0; 6]
  for digit, edit missed in misses {
    for y in 0..height {
      for x in 0..width {
        (column, row) = ((5 * x + 2) / width, (6 * y + 3) / height)
        is_inked = digit_shapes[row][6 * digit + column] == '#'
        if ink.has((left + x, top + y)) != is_inked { missed += 1 }
      }
    }
  }

  [0, 1, 2, 3, 4, 5].min_by(digit => misses[digit]) else panic("there are six shapes")
}

// Where the places begin, and how far they stretch.
fn extent(places: [Int]) -> (Int, Int) {
  (some(least), some(most)) = (places.min(), places.max()) else panic("the pad has no digit")
  (least, most - least + 1)
}
