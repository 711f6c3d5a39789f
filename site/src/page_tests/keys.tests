// Playing by keys. test/layouts.py has the other keyboard layouts.
import random
import test_tabs { TestColor, css, wait }
import ../grid { Heading }
import ../sketches { cell_at }
import ./helpers/playing { Player, press_all, redraw, settle, spoken }

with test_tabs

test "a pond can be solved by keys alone" {
  player = Player()
  press_all(player, "w")
  expect spoken(player) == "The pad at C3 wants 2 arms and has 0."
  press_all(player, "right d")
  expect spoken(player) == "D3 has a duck facing east."
  press_all(player, "x")
  expect player.tally() == "0 of 3 ducks"
  press_all(player, "ctrl+z left left up w down down a")
  expect player.tab.is_visible("You found the flock!")
}

test "the keys work the pencil, and the cursor stops at the bank" {
  player = Player()
  press_all(player, "up down right right right x up left p s")
  expect spoken(player) == "D3 has arrows: east."
  press_all(player, "d")
  expect spoken(player) == "D3 has no arrows."
  settle()
  expect player.cells_where(cell => player.color(cell, 0.47, 0.0).r == 255) == "D3"
  press_all(player, "h")
  expect player.message().starts_with("Somewhere in row 3")
  press_all(player, "h h")
  expect spoken(player) == "D3 has arrows: north, east, south, west."
}

test "holding H down asks for a hint just once" {
  player = Player()
  player.tab.key_down("h")
  for _ in 0..5 {
    player.tab.key_repeat("h")
    expect player.message()
      == "One duck sends an arm to B1 and its other arm to C4. Follow the diagonals back to find it."
    expect player.tab.texts(css(".hint")) == ["Why?"] and player.tally() == "0 of 3 ducks"
  }
}

test "the cursor can be walked anywhere, and shows, whatever state the pond is in" {
  set_time_limit(120s)
  player = Player()

  // These many hints leave it untouched, with a hint explained, partly done, and won.
  hint_count = each(0, 2, 6, 9)
  for _ in 0..hint_count { player.tab.press("h") }
  expect player.tab.is_visible("You found the flock!") == (hint_count == 9)
  wait(3s)
  var cell = cell_at("C3"), rng = random.new(hint_count)
  player.tab.press("up")
  for _ in 0..12 {
    way = Heading.all[rng.below(4)]
    player.tab.press(["up", "right", "down", "left"][Int(way)])
    cell.column = (cell.column + way.dx).clamp(0, 4)
    cell.row = (cell.row + way.dy).clamp(0, 4)
    redraw()

    // A swimming duck may cover a side of the cursor's frame.
    sides =
      Heading.all.map(side => player.color(cell.name(), 0.48 * F64(side.dx), 0.48 * F64(side.dy)))
    expect sides.has(TestColor { r: 255, g: 255, b: 255, a: 255 })
    expect spoken(player).contains(cell.name())
  }
}

test "after a click on a level, the arrow keys go on moving the cursor" {
  player = Player()
  player.tab.click("Puddle")
  press_all(player, "up right up")
  expect player.tab.is_visible("Puddle 1") and spoken(player) == "D2 has reeds."
}

test "Left and Right still belong to the levels while those have the focus" {
  player = Player()
  player.tab.focus("Puddle")
  press_all(player, "right right")
  expect player.tab.is_visible("Lake 1") and spoken(player) == ""
}
