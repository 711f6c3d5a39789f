import random
import test_tabs { TestColor, css, wait }
import ./grid { Heading }
import ./page_tests/helpers/playing { Player, press_all, redraw, settle, spoken }
import ./sketches { cell_at }

with test_tabs

test "a drag turns a duck" {
  player = Player()
  player.tap("B2", :east)
  player.tab.pointer_down()
  player.point("B4", :east)
  player.tab.pointer_up()
  settle()
  expect player.bill("B2") == :south and player.tally() == "1 of 3 ducks"
}

test "there are no more ducks than the pond hides" {
  player = Player()
  for cell in ["D1", "E1"] { player.tap(cell, :south) }
  expect player.tab.count(css(".tally .placed")) == 2 and player.tab.count(css(".tally span")) == 3
  player.tap("B2", :north)
  expect player.message()
    == "That's every duck, but not every ripple. The pad at B1 wants 1 arm and has 0."
  player.tap("B4", :west)
  expect player.tally() == "3 of 3 ducks" and player.message().starts_with("Every duck is already")
}

test "a touch that's interrupted places nothing, and a second finger is ignored" {
  player = Player()
  (x, y) = player.pixel("B2", 0.0, -0.3)
  player.tab.finger_down(css("#pond"), x, y)
  player.tab.cancel_touch()
  expect player.tally() == "0 of 3 ducks"

  (other_x, other_y) = player.pixel("B4", 0.3, 0.0)
  player.tab.finger_down(css("#pond"), x, y)
  player.tab.finger_down(css("#pond"), other_x, other_y, finger: 2)
  player.tab.finger_up(finger: 2)
  player.tab.finger_up()
  settle()
  expect player.tally() == "1 of 3 ducks" and player.bill("B2") == :north
}

test "the right flock wins, and can't then be disturbed" {
  player = Player()
  player.solve_first_puddle()
  expect player.tab.is_visible("You found the flock!")
  player.tap("B2", :north)
  expect player.tally() == "3 of 3 ducks"
}

test "the pencil, or the right button, rubs an arrow out and puts it back" {
  player = Player()
  player.tab.click("Pencil")
  player.tap("B2", :east)
  settle()
  expect player.arrows("B2") == "nsw" and player.arrows("A2") == "nesw"
  player.tab.click("Duck")
  for heading in [Heading.east, Heading.south] {
    player.point("B2", heading)
    player.tab.right_click(css("#pond"))
  }

  settle()
  expect player.arrows("B2") == "new" and player.tally() == "0 of 3 ducks"
}

test "holding Shift borrows the pencil" {
  player = Player()
  player.tab.key_down("shift")
  player.tap("B2", :east)
  player.tab.key_up("shift")
  settle()
  expect player.arrows("B2") == "nsw" and player.tally() == "0 of 3 ducks"
}

test "a waiting pad lights the arrows that reach it, and a full pad rubs them out" {
  player = Player()
  player.tap("B1", :north)
  settle()
  expect player.gold("A2") == "sw" and player.gold("D3") == "es" and player.gold("B2") == ""
  expect player.tab.is_disabled("Undo")
  player.point("A1", :north)
  settle()
  expect player.coral("B2") == "es" and player.gold("A2") == ""
  player.tap("A1", :north)
  settle()
  expect player.arrows("B2") == "nw"
}

test "a red pad refuses a tap or a key, and still lights its arrows" {
  player = Player()
  player.tap("A2", :south)
  player.tap("C2", :south)
  by_key = each(false, true)
  if by_key { press_all(player, "up up up left x") } else { player.tap("B1", :north) }
  settle()
  expect player.plant("B1") == "flooded"
  expect player.arrows("D3") == "nesw" and player.coral("D3") == "es"
  expect player.message() == "The pad at B1 has too many arms. Lift or turn a duck first."

  player.tab.click("Undo")
  settle()
  expect player.tally() == "1 of 3 ducks" and player.bill("A2") == :south
  if by_key { player.tab.press("x") } else { player.tap("B1", :north) }
  settle()
  expect player.plant("B1") == "full" and player.arrows("D3") == "nw"
}

test "a red pad's refusal isn't hidden behind a hint" {
  player = Player()
  player.tap("B2", :east)
  player.tab.click("Hint")
  player.tap("A1", :north)
  expect player.message() == "The pad at A1 has too many arms. Lift or turn a duck first."
}

test "moves and starting over can be undone and redone" {
  player = Player()
  expect ["Undo", "Redo", "Start over"].all(button => player.tab.is_disabled(button))
  player.tap("B2", :north)
  player.tap("B4", :east)
  player.tab.click("Start over")
  expect player.tally() == "0 of 3 ducks"
  player.tab.click("Undo")
  player.tab.click("Undo")
  expect player.tally() == "1 of 3 ducks"
  player.tab.click("Redo")
  expect player.tally() == "2 of 3 ducks"

  // One pond's moves mean nothing on another.
  player.tab.click("Lake")
  expect player.tab.is_disabled("Undo") and player.tab.is_disabled("Redo")
}

test "placing a duck just as it already sits is no move to undo" {
  player = Player()
  player.tap("D3", :east)
  player.tap("B4", :west)
  press_all(player, "right right d")
  expect spoken(player) == "D3 has a duck facing east."
  player.tab.click("Undo")
  expect player.tally() == "1 of 3 ducks"
}

test "each pond keeps its notes, and the page opens where it was left" {
  player = Player()
  player.tap("B2", :north)
  player.tap("E4", :north)
  player.tab.click("Lake")
  player.tab.click("Next pond")
  player.tab.visit("/")
  expect player.tab.address() == "/#lake-2" and player.tally() == "0 of 5 ducks"
  player.tab.click("Puddle")
  settle()
  expect player.bill("B2") == :north and player.arrows("D3") == "es"
  player.tab.click("Lake")
  expect player.tab.is_visible("Lake 2")
  player.tab.back()
  expect player.tab.is_visible("Puddle 1") and player.tab.is_disabled("Previous pond")
}

test "a link opens its pond, and a broken one opens the latest" {
  player = Player(address: "/#pond-40")
  expect player.tab.is_visible("Pond 40")
  player.tab.visit("/#ocean-0")
  expect player.tab.address() == "/#pond-40"
  player.tab.click("Previous pond")
  expect player.tab.address() == "/#pond-39"
}

test "a solved pond is counted once, and leads on to the next" {
  player = Player()
  player.solve_first_puddle()
  player.tab.click("Start over")
  player.solve_first_puddle()
  player.tab.click("On to Puddle 2")
  expect player.tab.texts(css(".pager hgroup")) == ["Puddle 2 1 solved"]
  expect player.tally() == "0 of 3 ducks"
}

test "two tabs share a pond, and neither undoes the other's work" {
  (first, second) = (Player(), Player())
  first.tap("B2", :north)
  second.tap("D3", :east)
  expect first.tally() == "2 of 3 ducks" and first.tab.is_disabled("Undo")
  second.tab.click("Lake")
  expect first.tab.is_visible("Puddle 1")
}

test "a pond can be played when nothing can be saved" {
  player = Player()
  player.tab.set_storage_full(true)
  player.solve_first_puddle()
  expect player.tab.is_visible("You found the flock!")
}

test "a pond can be played, and is saved again, after its save has become unreadable" {
  player = Player()
  player.tap("B2", :north)
  [key] = player.tab.stored_keys(:local).filter(stored => stored.contains("journal"))
    else panic("there's one journal")
  player.tab.store(:local, key, `{"sheets": [`)
  player.tab.reload()
  expect player.tally() == "0 of 3 ducks"
  player.tap("D3", :east)
  player.tab.reload()
  expect player.tally() == "1 of 3 ducks"
}

test "a press that began on one pond does nothing to the next" {
  player = Player()
  player.tab.click("Next pond")
  player.point("B2", :north)
  player.tab.pointer_down()
  player.tab.back()
  player.tab.pointer_up()
  expect player.tally() == "0 of 3 ducks"
}

test "a hint pairs two pads, then says why, and then places their duck" {
  player = Player()
  player.tab.click("Hint")
  settle()
  expect player.message()
    == "One duck sends an arm to B1 and its other arm to C4. Follow the diagonals back to find it."
  expect player.cells_where(cell => player.color(cell, 0.45, 0.0).r == 255) == "B1 C4"
  expect player.gold("D3") == ""

  player.tab.click("Why?")
  settle()
  expect player.message().contains("So a duck at D3 faces east.") and player.gold("D3") == "e"

  // Facing north would reach C4 too, but is crossed out for hitting the 0 at E4.
  expect player.color("D3", 0.0, -0.26).r == 255 and player.color("D3", 0.0, 0.26).r < 255
  player.tab.click("Place it")
  settle()
  expect player.bill("D3") == :east and player.tab.is_visible("Hint")
  player.tab.click("Undo")
  expect player.tally() == "0 of 3 ducks" and player.tab.is_visible("Hint")
}

test "a hint finds a wrong duck, and goes once the player has mended it" {
  player = Player()
  player.tap("D1", :south)
  player.tab.click("Hint")
  player.tab.click("Why?")
  expect player.message().contains("D1 facing south") and player.tab.is_visible("Lift it")
  player.tap("D1", :south)
  expect player.tab.is_visible("Hint")
  player.tab.click("Hint")
  player.tab.click("Next pond")
  expect player.tab.is_visible("Hint")
}

test "hints alone finish a marsh" {
  set_time_limit(120s)
  player = Player(address: "/#marsh-1", size: 9)
  while not player.tab.is_visible("You found the flock!") { player.tab.click(css(".hint")) }
  expect player.tally() == "8 of 8 ducks"
}

test "success sets the flock swimming, and Undo brings it home" {
  player = Player()
  player.solve_first_puddle()
  settle()
  expect player.bill("B2") == :north and player.arrows("D1") == "nesw"
  expect ["B1", "C3", "D2"].map(cell => player.plant(cell)) == ["full", "full", "reeds"]
  wait(2s)
  expect player.bill("B2") is none and player.arrows("D1") == ""
  player.tab.click("Undo")
  settle()
  expect player.bill("B2") == :north and player.plant("B1") == "full"
}

test "the flock stays put for someone who wants less motion" {
  player = Player()
  player.tab.set_reduced_motion(true)
  player.solve_first_puddle()
  wait(3s)
  expect player.bill("B2") == :north
  expect player.message() == "You found the flock! Every ripple is accounted for."
}

test "a win offers to lead the flock just while it's swimming" {
  set_time_limit(120s)
  player = Player()
  begins_still = each(false, true)
  player.tab.set_reduced_motion(begins_still)
  player.solve_first_puddle()
  for is_still in [begins_still, not begins_still] {
    player.tab.set_reduced_motion(is_still)
    wait(3s)
    has_left_home = player.bill("B2") is none
    expect player.message().contains("the ducks will follow you") == has_left_home
  }
}

test "a pond can be solved by keys alone" {
  player = Player()
  press_all(player, "w")
  expect spoken(player) == "The pad at C3 wants 2 arms and has 0."
  press_all(player, "right d")
  expect spoken(player) == "D3 has a duck facing east."
  press_all(player, "x")
  expect player.tally() == "0 of 3 ducks"
  press_all(player, "ctrl+z left left up w down down a")
  expect player.tab.is_visible("You found the flock!")
}

test "the keys work the pencil, and the cursor stops at the bank" {
  player = Player()
  press_all(player, "up down right right right x up left p s")
  expect spoken(player) == "D3 has arrows: east."
  press_all(player, "d")
  expect spoken(player) == "D3 has no arrows."
  settle()
  expect player.cells_where(cell => player.color(cell, 0.47, 0.0).r == 255) == "D3"
  press_all(player, "h")
  expect player.message().starts_with("Somewhere in row 3")
  press_all(player, "h h")
  expect spoken(player) == "D3 has arrows: north, east, south, west."
}

test "a move that's refused says why" {
  player = Player()
  press_all(player, "w w")
  expect player.message() == "Ducks only swim on open water."
  press_all(player, "x")
  expect player.message().starts_with("The pad at C3 is still waiting.")
  press_all(player, "right d p w")
  expect player.message() == "There's a duck on those arrows. Lift it off first."
}

test "after a click on a level, the arrow keys go on moving the cursor" {
  player = Player()
  player.tab.click("Puddle")
  press_all(player, "up right up")
  expect player.tab.is_visible("Puddle 1") and spoken(player) == "D2 has reeds."
}

test "Left and Right still belong to the levels while those have the focus" {
  player = Player()
  player.tab.focus("Puddle")
  press_all(player, "right right")
  expect player.tab.is_visible("Lake 1") and spoken(player) == ""
}

test "the help opens and closes, and keys don't reach the pond behind it" {
  player = Player()
  player.tab.click("How to play")
  expect player.tab.is_visible("Working it out")
  press_all(player, "h escape")
  expect not player.tab.is_visible("Working it out") and player.tab.is_visible("Hint")
}

test "on a phone, the pond, the tools and a hint fit on one screen" {
  player = Player(address: "/#marsh-1", size: 9)
  player.tab.resize(360, 740)
  press_all(player, "h h")
  message = player.tab.bounding_box(css(".message"))
  expect message.y + message.height <= 740.0 and not player.tab.overflows_horizontally(css("html"))
}

test "a marsh's eight ducks fit in the panel of a narrow phone" {
  player = Player(address: "/#marsh-1", size: 9)
  player.tab.resize(320, 568)
  expect not player.tab.overflows_horizontally(css(".panel"))
}

test "nothing spills out of its box, at any level or width" {
  set_time_limit(120s)
  player =
    Player(address: each("/#puddle-999999", "/#pond-999999", "/#lake-999999", "/#marsh-999999"))
  press_all(player, "h h")
  for width in [320, 360, 600, 832, 833, 1280] {
    player.tab.resize(width, 700)
    for box in ["html", ".panel", ".panel > *"] {
      expect not player.tab.overflows_horizontally(css(box))
    }
  }
}

test "random clicks and keys never break the page" {
  set_time_limit(120s)
  Player().tab.run_random_steps(60)
}

test "a finger can study a hint's pad without losing the hint" {
  player = Player()
  player.tab.click("Hint")
  (x, y) = player.pixel("B1", 0.0, 0.0)
  player.tab.finger_down(css("#pond"), x, y)
  player.tab.finger_up()
  settle()
  expect player.gold("A2") == "sw" and player.message().starts_with("One duck sends an arm to B1")
}

test "a pairing hint marks the shared sources, and rubs out the others" {
  player = Player(address: "/#marsh-1", size: 9)
  player.tab.resize(1280, 800)
  press_all(player, "h h h h h h h")
  expect player.message() == "The arms that F3 and D1 are waiting for need the same source."
  player.tab.press("h")
  settle()
  expect player.gold("H5") == "es" and player.coral("A4") == "sw" and player.coral("E2") == "es"
  player.tab.press("h")
  settle()
  expect player.arrows("A4") == "ne" and player.arrows("H5") == "nesw"
}

// Three presses show, explain and follow one hint.
fn hint_in_marsh(number: Int, presses: Int) -> Text {
  player = Player(address: "/#marsh-{number}", size: 9)
  for _ in 0..presses { player.tab.press("h") }
  player.message()
}

test "a what-if blames the taken cell, and no pad, when that's all that leaves its clue short" {
  set_time_limit(120s)
  expect hint_in_marsh(2, 38)
    == "Suppose a duck at A7 faced south. No second duck can sit at A7. Then too few gold arrows would still fit to supply B8. Crossed arrows would hit a full pad."
}

test "a what-if blames both a filled pad and the taken cell when each shuts out a gold arrow" {
  set_time_limit(120s)
  expect hint_in_marsh(1, 11)
    == "Suppose a duck at H5 faced east. It would fill F7. No second duck can sit at H5. Then too few gold arrows would still fit to supply I4. Crossed arrows would hit a full pad."
}

test "a what-if leaves out the filled pads that shut out no gold arrow" {
  set_time_limit(120s)
  expect hint_in_marsh(9, 35)
    == "Suppose a duck at E2 faced north. It would fill F3. Then too few gold arrows would still fit to supply C6. Crossed arrows would hit a full pad."
}

// Only a duck is both opaque and no greener than it's red.
fn expect_flock_to_gather(player: Player, cell: Str, east: F64) {
  wait(8s)
  for _ in 0..4 {
    wait(2s)
    nearby = [(0.0, 0.0), (-0.27, 0.0), (0.28, 0.0), (0.0, -0.3), (0.0, 0.3)]
    colors = nearby.map(((right, down)) => player.color(cell, east + right, down))
    expect colors.any(color => color.a == 255 and color.r >= color.g)
  }
}

test "the swimming flock comes to the pointer" {
  set_time_limit(120s)
  player = Player()
  player.solve_first_puddle()
  player.point("A4", :east)
  expect_flock_to_gather(player, "A4", 0.27)
}

test "the swimming flock comes to the keys' cursor" {
  set_time_limit(120s)
  player = Player()
  player.solve_first_puddle()
  press_all(player, "left left left down")
  expect_flock_to_gather(player, "A4", 0.0)
}

test "the cursor can be walked anywhere, and shows, whatever state the pond is in" {
  set_time_limit(120s)
  player = Player()

  // These many hints leave it untouched, with a hint explained, partly done, and won.
  hint_count = each(0, 2, 6, 9)
  for _ in 0..hint_count { player.tab.press("h") }
  expect player.tab.is_visible("You found the flock!") == (hint_count == 9)
  wait(3s)
  var cell = cell_at("C3"), rng = random.new(hint_count)
  player.tab.press("up")
  for _ in 0..12 {
    way = Heading.all[rng.below(4)]
    player.tab.press(["up", "right", "down", "left"][Int(way)])
    cell.column = (cell.column + way.dx).clamp(0, 4)
    cell.row = (cell.row + way.dy).clamp(0, 4)
    redraw()

    // A swimming duck may cover a side of the cursor's frame.
    sides =
      Heading.all.map(side => player.color(cell.name(), 0.48 * F64(side.dx), 0.48 * F64(side.dy)))
    expect sides.has(TestColor { r: 255, g: 255, b: 255, a: 255 })
    expect spoken(player).contains(cell.name())
  }
}
