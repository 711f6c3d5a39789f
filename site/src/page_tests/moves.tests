// Placing ducks and rubbing out arrows, by mouse and by touch.
import test_tabs { css }
import ../grid { Heading }
import ./helpers/playing { Player, press_all, settle }

with test_tabs

test "a drag turns a duck" {
  player = Player()
  player.tap("B2", :east)
  player.tab.pointer_down()
  player.point("B4", :east)
  player.tab.pointer_up()
  settle()
  expect player.bill("B2") == :south and player.tally() == "1 of 3 ducks"
}

test "there are no more ducks than the pond hides" {
  player = Player()
  for cell in ["D1", "E1"] { player.tap(cell, :south) }
  expect player.tab.count(css(".tally .placed")) == 2 and player.tab.count(css(".tally span")) == 3
  player.tap("B2", :north)
  expect player.message()
    == "That's every duck, but not every ripple. The pad at B1 wants 1 arm and has 0."
  player.tap("B4", :west)
  expect player.tally() == "3 of 3 ducks" and player.message().starts_with("Every duck is already")
}

test "a touch that's interrupted places nothing, and a second finger is ignored" {
  player = Player()
  (x, y) = player.pixel("B2", 0.0, -0.3)
  player.tab.finger_down(css("#pond"), x, y)
  player.tab.cancel_touch()
  expect player.tally() == "0 of 3 ducks"

  (other_x, other_y) = player.pixel("B4", 0.3, 0.0)
  player.tab.finger_down(css("#pond"), x, y)
  player.tab.finger_down(css("#pond"), other_x, other_y, finger: 2)
  player.tab.finger_up(finger: 2)
  player.tab.finger_up()
  settle()
  expect player.tally() == "1 of 3 ducks" and player.bill("B2") == :north
}

test "a press that began on one pond does nothing to the next" {
  player = Player()
  player.tab.click("Next pond")
  player.point("B2", :north)
  player.tab.pointer_down()
  player.tab.back()
  player.tab.pointer_up()
  expect player.tally() == "0 of 3 ducks"
}

test "the pencil, or the right button, rubs an arrow out and puts it back" {
  player = Player()
  player.tab.click("Pencil")
  player.tap("B2", :east)
  settle()
  expect player.arrows("B2") == "nsw" and player.arrows("A2") == "nesw"
  player.tab.click("Duck")
  for heading in [Heading.east, Heading.south] {
    player.point("B2", heading)
    player.tab.right_click(css("#pond"))
  }

  settle()
  expect player.arrows("B2") == "new" and player.tally() == "0 of 3 ducks"
}

test "holding Shift borrows the pencil" {
  player = Player()
  player.tab.key_down("shift")
  player.tap("B2", :east)
  player.tab.key_up("shift")
  settle()
  expect player.arrows("B2") == "nsw" and player.tally() == "0 of 3 ducks"
}

test "holding Ctrl borrows the pencil, until it's let go" {
  player = Player()
  player.tab.key_down("ctrl")
  player.tap("B2", :east)
  player.tab.key_up("ctrl")
  settle()
  expect player.arrows("B2") == "nsw" and player.tally() == "0 of 3 ducks"
  player.tap("B2", :north)
  settle()
  expect player.bill("B2") == :north and player.tally() == "1 of 3 ducks"
}

test "a waiting pad lights the arrows that reach it, and a full pad rubs them out" {
  player = Player()
  player.tap("B1", :north)
  settle()
  expect player.gold("A2") == "sw" and player.gold("D3") == "es" and player.gold("B2") == ""
  expect player.tab.is_disabled("Undo")
  player.point("A1", :north)
  settle()
  expect player.coral("B2") == "es" and player.gold("A2") == ""
  player.tap("A1", :north)
  settle()
  expect player.arrows("B2") == "nw"
}

test "a red pad refuses a tap or a key, and still lights its arrows" {
  player = Player()
  player.tap("A2", :south)
  player.tap("C2", :south)
  by_key = each(false, true)
  if by_key { press_all(player, "up up up left x") } else { player.tap("B1", :north) }
  settle()
  expect player.plant("B1") == "flooded"
  expect player.arrows("D3") == "nesw" and player.coral("D3") == "es"
  expect player.message() == "The pad at B1 has too many arms. Lift or turn a duck first."

  player.tab.click("Undo")
  settle()
  expect player.tally() == "1 of 3 ducks" and player.bill("A2") == :south
  if by_key { player.tab.press("x") } else { player.tap("B1", :north) }
  settle()
  expect player.plant("B1") == "full" and player.arrows("D3") == "nw"
}

test "a move that's refused says why" {
  player = Player()
  press_all(player, "w w")
  expect player.message() == "Ducks only swim on open water."
  press_all(player, "x")
  expect player.message().starts_with("The pad at C3 is still waiting.")
  press_all(player, "right d p w")
  expect player.message() == "There's a duck on those arrows. Lift it off first."
}
