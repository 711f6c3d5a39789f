// Helpers for page tests, which point at the canvas and read it as a person would.
import test_tabs { BrowserTab, TestColor, css, open_blank_tab, open_tab, wait }
import ./grid { Heading }
import ./sketches { cell_at }

// A tab, and how many cells wide its pond is.
pub data Player { tab: BrowserTab, size: Int = 5 }

// Drawing is slow in a test, so the tab is small and has few frames.
pub fn Player.new(address: Str = "/", size: Int = 5) -> Player {
  tab = open_tab(address)
  tab.set_frame_rate(10)
  tab.resize(1000, 600)
  Player { tab, size }
}

// Opens the page in a browser that already has this text for its journal.
pub fn Player.with_journal(text: Str, size: Int = 5) -> Player {
  tab = open_blank_tab()
  tab.store(:local, "journal", text)
  tab.set_frame_rate(10)
  tab.resize(1000, 600)
  tab.visit("/")
  Player { tab, size }
}

// Nothing sways, pulses or has to be waited for, and the pond is large enough to read finely.
pub fn Player.without_motion(address: Str, size: Int) -> Player {
  tab = open_blank_tab()
  tab.set_reduced_motion(true)
  tab.set_frame_rate(10)
  tab.resize(1280, 900, pixel_ratio: 2.0)
  tab.visit(address)
  Player { tab, size }
}

pub fn Player.on_touch_screen(width: Int, height: Int) -> Player {
  tab = open_blank_tab()
  tab.add_touch_screen()
  tab.set_frame_rate(2)
  tab.resize(width, height)
  tab.visit("/")
  Player { tab }
}

// The pixel that's `right` and `down` from the middle of a cell, where 1 is the cell's width.
pub fn Player.pixel(self, name: Str, right: F64, down: F64) -> (F64, F64) {
  cell = cell_at(name)
  width = @tab.bounding_box(css("#pond")).width
  across = (F64(cell.column) + 0.5 + right) / F64(@size)
  below = (F64(cell.row) + 0.5 + down) / F64(@size)
  (width * (0.08 + 0.84 * across), width * (0.08 + 0.84 * below))
}

pub fn Player.color(self, name: Str, right: F64, down: F64) -> TestColor {
  (x, y) = @pixel(name, right, down)
  @tab.color_at(css("#pond"), x, y)
}

pub const mud = TestColor { r: 39, g: 76, b: 54, a: 255 }

pub fn leaf_state(leaf: TestColor) -> Text? {
  if leaf == (TestColor { r: 185, g: 221, b: 124, a: 255 }) { return "waiting" }
  if leaf == (TestColor { r: 60, g: 143, b: 85, a: 255 }) { return "full" }
  if leaf == (TestColor { r: 200, g: 80, b: 46, a: 255 }) { return "flooded" }
  none
}

// What grows in a cell, going by the color of its leaf or its mud.
pub fn Player.plant(self, name: Str) -> Text {
  if leaf_state(@color(name, 0.27, 0.05)) is some(state) { return state }
  if @color(name, 0.0, 0.37) == mud { "reeds" } else { "nothing" }
}

// Points at one of a cell's four arrows.
pub fn Player.point(self, name: Str, heading: Heading) {
  (x, y) = @pixel(name, 0.27 * F64(heading.dx), 0.27 * F64(heading.dy))
  @tab.point_at(css("#pond"), x, y)
}

pub fn Player.tap(self, name: Str, heading: Heading) {
  @point(name, heading)
  @tab.pointer_down()
  @tab.pointer_up()
}

// Leaves time for wakes to spread and flowers to open.
pub fn settle() { wait(1s) }

// Leaves time for the next frame.
pub fn redraw() { wait(200ms) }

// The cells that pass a test, in reading order.
pub fn Player.cells_where(self, passes: fn(Str) -> Bool) -> Text {
  var found = List<Text>()
  for row in 1..=@size {
    for column in "ABCDEFGHI"[..@size].chars {
      if passes("{column}{row}") { found.push("{column}{row}") }
    }
  }

  found.join(" ")
}

// Which way the duck in a cell is drawn, going by where its orange or yellow bill is.
pub fn Player.bill(self, name: Str) -> Heading? {
  Heading.all.first_where(heading => {
    color = @color(name, 0.38 * F64(heading.dx), 0.38 * F64(heading.dy))
    color.a == 255 and color.r > 230 and color.b < 70
  })
}

pub fn Player.tally(self) -> Text { @tab.texts(css(".tally p")).join("") }
pub fn Player.message(self) -> Text { @tab.texts(css(".message :is(h2, p)")).join(" ") }

pub const unsaved_warning = "Your changes couldn't be saved on this device."

pub fn Player.is_told_of_failed_save(self) -> Bool { @tab.screen().contains(unsaved_warning) }

pub fn press_all(player: Player, keys: Str) {
  for key in keys.words() { player.tab.press(key) }
}

pub fn spoken(player: Player) -> Text { player.tab.texts(css("#cursor")).join("") }

pub fn Player.suppose(self, name: Str, heading: Heading) {
  @tab.click("What if")
  @tap(name, heading)
}

pub fn Player.is_in_trial(self) -> Bool { @tab.is_visible("Take back") }

pub fn Player.solve_first_puddle(self) {
  @tap("B2", :north)
  @tap("D3", :east)
  @tap("B4", :west)
}

// The first letters of the headings whose arrows are drawn in a cell.
pub fn Player.arrows(self, name: Str) -> Text { @arrows_where(name, 0.26, color => color.a > 115) }

// And of those that have only left a faint trace.
pub fn Player.traces(self, name: Str) -> Text {
  @arrows_where(name, 0.26, color => 50 < color.a <= 115)
}

pub fn is_gold(color: TestColor) -> Bool { color == (TestColor { r: 255, g: 217, b: 90, a: 255 }) }

pub fn is_coral(color: TestColor) -> Bool {
  color == (TestColor { r: 255, g: 155, b: 133, a: 255 })
}

// The arrows that are lit in gold, and in coral.
pub fn Player.gold(self, name: Str) -> Text { @arrows_where(name, 0.38, is_gold) }
pub fn Player.coral(self, name: Str) -> Text { @arrows_where(name, 0.38, is_coral) }

fn Player.arrows_where(self, name: Str, distance: F64, passes: fn(TestColor) -> Bool) -> Text {
  Heading.all
    .filter(heading => passes(@color(name, distance * F64(heading.dx), distance * F64(heading.dy))))
    .map(heading => heading.name[..1])
    .join("")
}
