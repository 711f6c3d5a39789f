// Helpers for page tests, which point at the canvas and read it as a person would.
import test_tabs { BrowserTab, TestColor, css, open_blank_tab, open_tab, wait }
import ../../grid { Duck, Heading }
import ../../sketches { cell_at }
import ./reading { Reader, is_coral, is_gold }

// A tab, and how many cells wide its pond is.
pub data Player { tab: BrowserTab, size: Int = 5 }

// Drawing is slow in a test, so the tab is small and has few frames.
pub fn Player.new(address: Str = "/", size: Int = 5) -> Player {
  tab = open_tab(address)
  tab.set_frame_rate(10)
  tab.resize(1000, 600)
  Player { tab, size }
}

// Opens the page in a browser that already has this text for its journal.
pub fn Player.with_journal(text: Str, size: Int = 5) -> Player {
  tab = open_blank_tab()
  tab.store(:local, "journal", text)
  tab.set_frame_rate(10)
  tab.resize(1000, 600)
  tab.visit("/")
  Player { tab, size }
}

// Nothing sways, pulses or has to be waited for, and the pond is large enough to read finely.
pub fn Player.without_motion(address: Str, size: Int) -> Player {
  tab = open_blank_tab()
  tab.set_reduced_motion(true)
  tab.set_frame_rate(10)
  tab.resize(1280, 900, pixel_ratio: 2.0)
  tab.visit(address)
  Player { tab, size }
}

pub fn Player.on_touch_screen(width: Int, height: Int) -> Player {
  tab = open_blank_tab()
  tab.add_touch_screen()
  tab.set_frame_rate(2)
  tab.resize(width, height)
  tab.visit("/")
  Player { tab }
}

pub fn Player.reader(self) -> Reader { Reader.of_pond(@tab, @size) }

pub fn Player.pixel(self, name: Str, right: F64, down: F64) -> (F64, F64) {
  @reader().pixel(cell_at(name), right, down)
}

// Points at one of a cell's four arrows.
pub fn Player.point(self, name: Str, heading: Heading) {
  (x, y) = @pixel(name, 0.27 * F64(heading.dx), 0.27 * F64(heading.dy))
  @tab.point_at(css("#pond"), x, y)
}

pub fn Player.tap(self, name: Str, heading: Heading) {
  @point(name, heading)
  @tab.pointer_down()
  @tab.pointer_up()
}

// Leaves time for wakes to spread and flowers to open.
pub fn settle() { wait(1s) }

// Leaves time for the next frame.
pub fn redraw() { wait(200ms) }

pub fn Player.tally(self) -> Text { @tab.texts(css(".tally p")).join("") }
pub fn Player.message(self) -> Text { @tab.texts(css(".message :is(h2, p)")).join(" ") }

pub const unsaved_warning = "Your changes couldn't be saved on this device."

pub fn Player.is_told_of_failed_save(self) -> Bool { @tab.screen().contains(unsaved_warning) }

pub fn Player.is_told_of_lost_work(self) -> Bool {
  @message().contains("Some saved work couldn't be read")
}

pub fn press_all(player: Player, keys: Str) {
  for key in keys.words() { player.tab.press(key) }
}

pub fn spoken(player: Player) -> Text { player.tab.texts(css("#cursor")).join("") }

pub fn Player.has_chosen(self, tool: Str) -> Bool { @tab.attribute(tool, "aria-pressed") == "true" }

pub fn Player.suppose(self, name: Str, heading: Heading) {
  @tab.click("What if")
  @tap(name, heading)
}

pub fn Player.is_in_trial(self) -> Bool { @tab.is_visible("Take back") }

// How Rule out's verdict ends when there are earlier notes.
pub const proviso = ", but only if the earlier notes are right."

// The pond, a trial's buttons and the message all show on a screen of 390 by 800.
pub fn expect_to_fit_a_phone(player: Player) {
  for part in ["#pond", ".endings", ".message"] {
    box = player.tab.bounding_box(css(part))
    expect box.y >= 0.0 and box.y + box.height <= 800.0
  }

  expect not player.tab.overflows_horizontally(css("html"))
}

pub fn Player.solve_first_puddle(self) {
  @tap("B2", :north)
  @tap("D3", :east)
  @tap("B4", :west)
}

// The rest read one cell of the canvas, by its name.
pub fn Player.color(self, name: Str, right: F64, down: F64) -> TestColor {
  @reader().color(cell_at(name), right, down)
}

pub fn Player.plant(self, name: Str) -> Text { @reader().plant(cell_at(name)) }
pub fn Player.digit(self, name: Str) -> Int { @reader().digit(cell_at(name)) }
pub fn Player.badge_ink(self, name: Str) -> Int? { @reader().badge_ink(cell_at(name)) }
pub fn Player.bill(self, name: Str) -> Heading? { @reader().bill(cell_at(name)) }

// The arrows that are drawn, those that have only left a faint trace, and those that are lit.
pub fn Player.arrows(self, name: Str) -> Text { initials(@reader().arrows(cell_at(name))) }
pub fn Player.traces(self, name: Str) -> Text { initials(@reader().traces(cell_at(name))) }
pub fn Player.gold(self, name: Str) -> Text { initials(@reader().lit_in(cell_at(name), is_gold)) }
pub fn Player.coral(self, name: Str) -> Text { initials(@reader().lit_in(cell_at(name), is_coral)) }

fn initials(arrows: [Duck]) -> Text { arrows.map(arrow => arrow.heading.name[..1]).join("") }

// The cells that pass a test, in reading order.
pub fn Player.cells_where(self, passes: fn(Str) -> Bool) -> Text {
  @reader().cells().map(cell => cell.name()).filter(name => passes(name)).join(" ")
}

// What's drawn in each of Puddle 1's open cells that isn't fresh: a duck, or its remaining arrows.
pub fn Player.changes(self) -> Text {
  settle()
  "D1 E1 A2 B2 C2 D3 E3 A4 B4 D5".words()
    .list()
    .filter_map(cell => {
      if @bill(cell) is some(heading) { return some("{cell} duck {heading.name}") }
      arrows = @arrows(cell)
      if arrows == "nesw" { none } else { some("{cell} {arrows}") }
    })
    .join(", ")
}
