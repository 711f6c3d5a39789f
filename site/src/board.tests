// Reads the whole canvas back, and compares it with the pond.
import math { tau }
import test_tabs { TestColor, css, wait }
import ./layout { Point, center }
import ./page_tests/helpers/playing { Player, redraw, settle }

with test_tabs

// How much of a circle around a cell's middle is lilac, in tenths.
fn ringed_tenths(player: Player, cell: Str) -> Int {
  ways = List.filled_by(70, turn => Point.toward(tau * F64(turn) / 70.0) * 0.46)
  lilac = TestColor { r: 220, g: 205, b: 255, a: 255 }
  (ways.count(way => player.color(cell, way.x, way.y) == lilac) + 3) / 7
}

test "a trial's three kinds of duck differ in shape, until it's kept" {
  set_time_limit(120s)
  player = Player.without_motion("/#pond-1", 6)
  cells = ["B5", "E4", "D6"]
  player.tap("B5", :south)
  player.suppose("E4", :east)
  player.tap("D6", :east)
  redraw()
  expect cells.map(cell => ringed_tenths(player, cell)) == [0, 10, 6]

  // A padlock is mostly ink, and a question mark mostly isn't.
  expect cells.map(cell => player.badge_ink(cell)) is [some(50..=80), some(15..=45), none]
  player.tab.click("Keep")
  redraw()
  expect cells.all(cell => ringed_tenths(player, cell) == 0 and player.badge_ink(cell) is none)
}

test "arrows that a trial rubs out leave a trace, and those that went earlier don't" {
  set_time_limit(120s)
  player = Player.without_motion("/#puddle-1", 5)
  player.tab.click("Pencil")
  player.tap("E1", :south)
  player.suppose("B2", :north)
  player.tab.click("Pencil")
  player.tap("E1", :west)
  redraw()
  expect player.arrows("E1") == "ne" and player.traces("E1") == "w"
  player.tab.click("Keep")
  redraw()
  expect player.arrows("E1") == "ne" and player.traces("E1") == ""
}
