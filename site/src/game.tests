// What becomes of a player's notes as they move between ponds and tabs.
import test_tabs
import ./playing { Player }

with test_tabs

test "starting over can still be undone after a look at another pond" {
  player = Player()
  player.tap("B2", :north)
  player.tab.click("Start over")
  player.tab.click("Next pond")
  player.tab.back()
  player.tab.press("ctrl+z")
  expect player.tally() == "1 of 3 ducks"
}

test "starting over can still be undone after another tab opens" {
  player = Player()
  player.tap("B2", :north)
  player.tab.click("Start over")
  _ = Player(address: each("/#puddle-1", "/#puddle-2"))
  player.tab.press("ctrl+z")
  expect player.tally() == "1 of 3 ducks"
}
