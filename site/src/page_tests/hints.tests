// What a hint says, marks and does.
import test_tabs { css }
import ./helpers/playing { Player, press_all, redraw, settle }
import ./helpers/reading { is_coral, is_gold }

with test_tabs

test "a hint pairs two pads, then says why, and then places their duck" {
  player = Player()
  player.tab.click("Hint")
  settle()
  expect player.message()
    == "One duck sends an arm to B1 and its other arm to C4. Follow the diagonals back to find it."
  expect player.cells_where(cell => player.color(cell, 0.45, 0.0).r == 255) == "B1 C4"
  expect player.gold("D3") == ""

  player.tab.click("Why?")
  settle()
  expect player.message().contains("So a duck at D3 faces east.") and player.gold("D3") == "e"

  // Facing north would reach C4 too, but is crossed out for hitting the 0 at E4.
  expect player.color("D3", 0.0, -0.26).r == 255 and player.color("D3", 0.0, 0.26).r < 255
  player.tab.click("Place it")
  settle()
  expect player.bill("D3") == :east and player.tab.is_visible("Hint")
  player.tab.click("Undo")
  expect player.tally() == "0 of 3 ducks" and player.tab.is_visible("Hint")
}

test "a hint's dotted arms stop at reeds" {
  // The last duck in Puddle 1 is at B4, and there are reeds at D2.
  player = Player.without_motion("/#puddle-1", 5)
  player.tap("B2", :north)
  player.tap("D3", :east)
  player.tab.click("Hint")
  player.tab.click("Why?")
  redraw()
  expect player.reader().dotted_wakes(is_gold) == [`.....`, `.....`, `../..`, `.w...`, `..\..`]
}

test "a finger can study a hint's pad without losing the hint" {
  player = Player()
  player.tab.click("Hint")
  (x, y) = player.pixel("B1", 0.0, 0.0)
  player.tab.finger_down(css("#pond"), x, y)
  player.tab.finger_up()
  settle()
  expect player.gold("A2") == "sw" and player.message().starts_with("One duck sends an arm to B1")
}

test "a pad lights its arrows beside a hint, but not once the hint has lit its own" {
  set_time_limit(120s)
  player = Player()
  player.tab.click("Hint")
  player.point("C3", :north)
  settle()
  expect player.reader().lit(is_gold) == ["B2 north", "B2 west", "B4 south", "B4 west"]
  player.tab.click("Why?")
  player.point("C3", :north)
  settle()
  expect player.reader().lit(is_gold) == ["D3 east"]
}

test "a hint finds a wrong duck, and goes once the player has mended it" {
  player = Player()
  player.tap("D1", :south)
  player.tab.click("Hint")
  player.tab.click("Why?")
  expect player.message().contains("D1 facing south") and player.tab.is_visible("Lift it")
  player.tap("D1", :south)
  expect player.tab.is_visible("Hint")
  player.tab.click("Hint")
  player.tab.click("Next pond")
  expect player.tab.is_visible("Hint")
}

test "a hint only rings a wrong duck once it's asked why" {
  player = Player.without_motion("/", 5)
  player.tap("D1", :south)
  for (button, ringed) in [("Hint", ""), ("Why?", "D1"), ("Lift it", "")] {
    player.tab.click(button)
    redraw()
    expect player.cells_where(cell => is_coral(player.color(cell, 0.45, 0.0))) == ringed
  }
}

test "a red pad's refusal isn't hidden behind a hint" {
  player = Player()
  player.tap("B2", :east)
  player.tab.click("Hint")
  player.tap("A1", :north)
  expect player.message() == "The pad at A1 has too many arms. Lift or turn a duck first."
}

test "a pairing hint marks the shared sources, and rubs out the others" {
  player = Player(address: "/#marsh-1", size: 9)
  player.tab.resize(1280, 800)
  press_all(player, "h h h h h h h")
  expect player.message() == "The arms that F3 and D1 are waiting for need the same source."
  player.tab.press("h")
  settle()
  expect player.gold("H5") == "es" and player.coral("A4") == "sw" and player.coral("E2") == "es"
  player.tab.press("h")
  settle()
  expect player.arrows("A4") == "ne" and player.arrows("H5") == "nesw"
}

test "a what-if hint rings its two pads, and marks just the arrows that it speaks of" {
  set_time_limit(120s)
  player = Player.without_motion("/#marsh-1", 9)
  for _ in 0..10 { player.tab.press("h") }
  expect player.message()
    == "There are just 3 arrows that could still supply D1. Try each, and see what it leaves for I4."
  player.tab.press("h")
  redraw()
  expect player.message().starts_with("Suppose a duck at H5 faced east. It would fill F7.")
  expect player.cells_where(cell => is_gold(player.color(cell, 0.45, 0.0))) == "D1 I4"

  marsh = player.reader()
  expect marsh.lit(is_gold) == ["D9 south", "D9 west", "E8 south", "E8 west", "H3 west", "H5 south"]
  expect marsh.lit(is_coral) == ["H5 east"] and marsh.crossed() == ["H3 north", "H5 west"]
  expect marsh.dotted_wakes(is_coral) == [
    `...\.....`,
    `....\....`,
    `.....\...`,
    `......\..`,
    `.......e.`,
    `....../..`,
    `...../...`,
    `..../....`,
    `.../.....`,
  ]
}

// Three presses show, explain and follow one hint.
fn hint_in_marsh(number: Int, presses: Int) -> Text {
  player = Player(address: "/#marsh-{number}", size: 9)
  for _ in 0..presses { player.tab.press("h") }
  player.message()
}

test "a what-if blames the taken cell, and no pad, when that's all that leaves its clue short" {
  set_time_limit(120s)
  expect hint_in_marsh(2, 38)
    == "Suppose a duck at A7 faced south. No second duck can sit at A7. Then too few gold arrows would still fit to supply B8. Crossed arrows would hit a full pad."
}

test "a what-if blames both a filled pad and the taken cell when each shuts out a gold arrow" {
  set_time_limit(120s)
  expect hint_in_marsh(1, 11)
    == "Suppose a duck at H5 faced east. It would fill F7. No second duck can sit at H5. Then too few gold arrows would still fit to supply I4. Crossed arrows would hit a full pad."
}

test "a what-if leaves out the filled pads that shut out no gold arrow" {
  set_time_limit(120s)
  expect hint_in_marsh(9, 35)
    == "Suppose a duck at E2 faced north. It would fill F3. Then too few gold arrows would still fit to supply C6. Crossed arrows would hit a full pad."
}

test "hints alone finish a marsh" {
  set_time_limit(120s)
  player = Player(address: "/#marsh-1", size: 9)
  while not player.tab.is_visible("You found the flock!") { player.tab.click(css(".hint")) }
  expect player.tally() == "8 of 8 ducks"
}
