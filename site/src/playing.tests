// Helpers for page tests, which point at the canvas and read it as a person would.
import test_tabs { BrowserTab, TestColor, css }
import ./sketches { cell_at }

// A tab, and how many cells wide its pond is.
pub data Player { tab: BrowserTab, size: Int = 5 }

// The pixel that's `right` and `down` from the middle of a cell, where 1 is the cell's width.
pub fn Player.pixel(self, name: Str, right: F64, down: F64) -> (F64, F64) {
  cell = cell_at(name)
  width = @tab.bounding_box(css("#pond")).width
  across = (F64(cell.column) + 0.5 + right) / F64(@size)
  below = (F64(cell.row) + 0.5 + down) / F64(@size)
  (width * (0.08 + 0.84 * across), width * (0.08 + 0.84 * below))
}

pub fn Player.color(self, name: Str, right: F64, down: F64) -> TestColor {
  (x, y) = @pixel(name, right, down)
  @tab.color_at(css("#pond"), x, y)
}

// What grows in a cell, going by the color of its leaf or its mud.
pub fn Player.plant(self, name: Str) -> Str {
  leaf = @color(name, 0.27, 0.05)
  if leaf == (TestColor { r: 185, g: 221, b: 124, a: 255 }) { return "waiting" }
  if leaf == (TestColor { r: 60, g: 143, b: 85, a: 255 }) { return "full" }
  if leaf == (TestColor { r: 200, g: 80, b: 46, a: 255 }) { return "flooded" }
  if @color(name, 0.0, 0.37) == (TestColor { r: 39, g: 76, b: 54, a: 255 }) { return "reeds" }
  "nothing"
}
