// How to play.
import test_tabs { css }
import ./helpers/playing { Player, press_all }

with test_tabs

test "the help opens and closes, and keys don't reach the pond behind it" {
  player = Player()
  player.tab.click("How to play")
  expect player.tab.is_visible("Working it out")
  press_all(player, "h escape")
  expect not player.tab.is_visible("Working it out") and player.tab.is_visible("Hint")
}

test "the help explains trials, and lists their keys" {
  player = Player()
  player.tab.click("How to play")
  expect player.tab.is_visible("Trying a duck")
  expect player.tab.screen().contains("the arrows whose wakes reach exactly the same pads")
  expect player.tab.screen().contains("It trusts your earlier notes, so if they have a mistake")
  keys = player.tab.texts(css(".help dl")).join("")
  for listed in ["What if T", "Keep a trial K", "Take a trial back B", "Rule out its duck R"] {
    expect keys.contains(listed)
  }
}
