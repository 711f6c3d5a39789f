import test_tabs { TestColor, css, wait }
import ./page_tests/helpers/playing { Player, press_all, redraw, settle, spoken }

with test_tabs

test "a link opens its pond, and a broken one opens the latest" {
  player = Player(address: "/#pond-40")
  expect player.tab.is_visible("Pond 40")
  player.tab.visit("/#ocean-0")
  expect player.tab.address() == "/#pond-40"
  player.tab.click("Previous pond")
  expect player.tab.address() == "/#pond-39"
}

test "random clicks and keys never break the page" {
  set_time_limit(120s)
  Player().tab.run_random_steps(60)
}
