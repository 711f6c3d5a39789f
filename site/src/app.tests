import test_tabs { TestColor, css, wait }
import ./page_tests/helpers/playing { Player, press_all, redraw, settle, spoken }

with test_tabs

test "each pond keeps its notes, and the page opens where it was left" {
  player = Player()
  player.tap("B2", :north)
  player.tap("E4", :north)
  player.tab.click("Lake")
  player.tab.click("Next pond")
  player.tab.visit("/")
  expect player.tab.address() == "/#lake-2" and player.tally() == "0 of 5 ducks"
  player.tab.click("Puddle")
  settle()
  expect player.bill("B2") == :north and player.arrows("D3") == "es"
  player.tab.click("Lake")
  expect player.tab.is_visible("Lake 2")
  player.tab.back()
  expect player.tab.is_visible("Puddle 1") and player.tab.is_disabled("Previous pond")
}

test "a link opens its pond, and a broken one opens the latest" {
  player = Player(address: "/#pond-40")
  expect player.tab.is_visible("Pond 40")
  player.tab.visit("/#ocean-0")
  expect player.tab.address() == "/#pond-40"
  player.tab.click("Previous pond")
  expect player.tab.address() == "/#pond-39"
}

test "a pond can be played, and is saved again, after its save has become unreadable" {
  player = Player()
  player.tap("B2", :north)
  [key] = player.tab.stored_keys(:local).filter(stored => stored.contains("journal"))
    else panic("there's one journal")
  player.tab.store(:local, key, `{"sheets": [`)
  player.tab.reload()
  expect player.tally() == "0 of 3 ducks"
  player.tap("D3", :east)
  player.tab.reload()
  expect player.tally() == "1 of 3 ducks"
}

test "on a phone, the pond, the tools and a hint fit on one screen" {
  player = Player(address: "/#marsh-1", size: 9)
  player.tab.resize(360, 740)
  press_all(player, "h h")
  message = player.tab.bounding_box(css(".message"))
  expect message.y + message.height <= 740.0 and not player.tab.overflows_horizontally(css("html"))
}

test "a marsh's eight ducks fit in the panel of a narrow phone" {
  player = Player(address: "/#marsh-1", size: 9)
  player.tab.resize(320, 568)
  expect not player.tab.overflows_horizontally(css(".panel"))
}

test "nothing spills out of its box, at any level or width" {
  set_time_limit(120s)
  player =
    Player(address: each("/#puddle-999999", "/#pond-999999", "/#lake-999999", "/#marsh-999999"))
  press_all(player, "h h")
  for width in [320, 360, 600, 832, 833, 1280] {
    player.tab.resize(width, 700)
    for box in ["html", ".panel", ".panel > *"] {
      expect not player.tab.overflows_horizontally(css(box))
    }
  }
}

test "random clicks and keys never break the page" {
  set_time_limit(120s)
  Player().tab.run_random_steps(60)
}
