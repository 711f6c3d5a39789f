// Reads the whole canvas back, and compares it with the pond.
import test_tabs
import ./playing { Player, is_gold, redraw, settle }
import ./reading { Reader }

with test_tabs

// In Pond 1, the reeds at C2 stop one arm of a duck at E4 facing south after a cell, and one of a
// duck at B1 facing north at once. Their other arms run to the bank.
//
//       A B C D E F
//     1 # . . . . .
//     2 1 0 # 0 . .
//     3 . 1 . 2 . 0
//     4 1 . 2 1 . .
//     5 1 . . . 1 0
//     6 0 . 2 . # 1
test "a placed duck's arms are drawn up to the reeds or the bank, and no further" {
  player = Player(address: "/#pond-1", size: 6)
  player.tap("E4", :south)
  player.tap("B1", :north)
  player.tap("B5", :west)
  player.tap("D6", :east)
  settle()
  expect Reader(player).wakes() == [`.n.../`, `/.../.`, `\..X./`, `.\/.s.`, `.w\...`, `..\e..`]
}

test "a preview's dotted arms stop at reeds, with either tool" {
  set_time_limit(120s)
  player = Player.without_motion("/#pond-1", 6)
  player.tab.click(each("Duck", "Pencil"))
  player.point("E4", :south)
  redraw()
  expect Reader(player).dotted_wakes(color => color.a > 55)
    == [`......`, `......`, `...\./`, `....s.`, `......`, `......`]
  player.point("B1", :north)
  redraw()
  expect Reader(player).dotted_wakes(color => color.a > 55)
    == [`.n....`, `/.....`, `......`, `......`, `......`, `......`]
}

test "a hint's dotted arms stop at reeds" {
  // The last duck in Puddle 1 is at B4, and there are reeds at D2.
  player = Player.without_motion("/#puddle-1", 5)
  player.tap("B2", :north)
  player.tap("D3", :east)
  player.tab.click("Hint")
  player.tab.click("Why?")
  redraw()
  expect Reader(player).dotted_wakes(is_gold) == [`.....`, `.....`, `../..`, `.w...`, `..\..`]
}
