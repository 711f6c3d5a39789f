import test_tabs { TestColor, css, wait }
import ./page_tests/helpers/playing { Player, press_all, redraw, settle, spoken }

with test_tabs

test "a link opens its pond, and a broken one opens the latest" {
  player = Player(address: "/#pond-40")
  expect player.tab.is_visible("Pond 40")
  player.tab.visit("/#ocean-0")
  expect player.tab.address() == "/#pond-40"
  player.tab.click("Previous pond")
  expect player.tab.address() == "/#pond-39"
}

test "on a phone, the pond, the tools and a hint fit on one screen" {
  player = Player(address: "/#marsh-1", size: 9)
  player.tab.resize(360, 740)
  press_all(player, "h h")
  message = player.tab.bounding_box(css(".message"))
  expect message.y + message.height <= 740.0 and not player.tab.overflows_horizontally(css("html"))
}

test "a marsh's eight ducks fit in the panel of a narrow phone" {
  player = Player(address: "/#marsh-1", size: 9)
  player.tab.resize(320, 568)
  expect not player.tab.overflows_horizontally(css(".panel"))
}

test "nothing spills out of its box, at any level or width" {
  set_time_limit(120s)
  player =
    Player(address: each("/#puddle-999999", "/#pond-999999", "/#lake-999999", "/#marsh-999999"))
  press_all(player, "h h")
  for width in [320, 360, 600, 832, 833, 1280] {
    player.tab.resize(width, 700)
    for box in ["html", ".panel", ".panel > *"] {
      expect not player.tab.overflows_horizontally(css(box))
    }
  }
}

test "random clicks and keys never break the page" {
  set_time_limit(120s)
  Player().tab.run_random_steps(60)
}
