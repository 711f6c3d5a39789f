// Turning pages by pressing one spot on the screen, as someone does who doesn't look again.
import test_tabs { css, wait }
import ./journal { PondName }
import ./playing { Player }

with test_tabs

type Pressing = slowly_by_finger | quickly_by_mouse

// Finds the button once, and then presses whatever is at that spot.
fn press_spot(player: Player, button: Str, times: Int, pressing: Pressing) {
  player.tab.hover(button)
  spot = player.tab.bounding_box(button)
  for _ in 0..times {
    page = player.tab.bounding_box(css("html"))
    (x, y) = (spot.x + spot.width / 2.0 - page.x, spot.y + spot.height / 2.0 - page.y)
    if pressing == :slowly_by_finger {
      player.tab.finger_down(css("html"), x, y)
      player.tab.finger_up()
      wait(1s)
    } else {
      player.tab.point_at(css("html"), x, y)
      player.tab.pointer_down()
      player.tab.pointer_up()
    }
  }
}

test "two taps on Next pond's spot pass a half-done pond, and leave its notes" {
  set_time_limit(120s)
  player = Player.on_touch_screen(390, 844)
  player.solve_first_puddle()
  player.tab.tap("Next pond")
  player.tap("C2", :east)
  player.tab.tap("Pencil")
  for cell in ["B4", "D4"] { player.tap(cell, :north) }
  player.tab.tap("Previous pond")

  press_spot(player, "Next pond", 2, :slowly_by_finger)
  expect player.tab.address() == "/#puddle-3"
  player.tab.reload()
  expect player.saved_notes(PondName { number: 2 }) == "duck C2 east, B4 north, D4 north"
}

test "two taps on Previous pond's spot undo nothing" {
  set_time_limit(120s)
  player = Player.on_touch_screen(390, 844)
  player.tap("D3", :east)
  player.tab.tap("Next pond")
  player.tap("C2", :east)
  player.tap("B4", :east)
  player.tap("D4", :west)
  expect player.tab.is_visible("You found the flock!")

  press_spot(player, "Previous pond", 2, :slowly_by_finger)
  expect player.tab.address() == "/#puddle-1" and player.tally() == "1 of 3 ducks"
  expect player.saved_notes(PondName {}) == "duck D3 east"
}

test "three presses on Next pond's spot pass a trial, and leave it going" {
  set_time_limit(120s)
  (width, height, pressing) = each(
    (600, 900, Pressing.quickly_by_mouse),
    (360, 740, Pressing.slowly_by_finger),
    (768, 1024, Pressing.slowly_by_finger),
  )

  player = if pressing == :slowly_by_finger {
    Player.on_touch_screen(width, height)
  } else {
    Player()
  }

  player.tab.resize(width, height)
  player.solve_first_puddle()
  player.tab.click("Next pond")
  player.suppose("C2", :east)
  player.tab.click("Previous pond")

  press_spot(player, "Next pond", 3, pressing)
  expect player.tab.address() == "/#puddle-4"
  player.tab.visit("/#puddle-2")
  expect player.is_in_trial() and player.message().starts_with("Supposing C2 east.")
}
