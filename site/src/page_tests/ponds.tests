// Going from pond to pond, by address and by the pager. test/scrollbars.py turns pages too.
import test_tabs { BoundingBox, css, role, wait }
import ../generator
import ../needs
import ../notes { Notes }
import ../pond_names { PondName }
import ../puzzle { Puzzle }
import ../work { Work }
import ./helpers/playing { Player }
import ./helpers/saves { journal_of, saved_marks }

with test_tabs

test "a link opens its pond, and a broken one opens the latest" {
  player = Player(address: "/#pond-40")
  expect player.tab.is_visible("Pond 40")
  player.tab.visit("/#ocean-0")
  expect player.tab.address() == "/#pond-40"
  player.tab.click("Previous pond")
  expect player.tab.address() == "/#pond-39"
}

test "the last pond leads on to no other, and there's no address beyond it" {
  player = Player(address: "/#puddle-999999")
  player.tap("C2", :east)
  player.tap("D3", :east)
  player.tap("C4", :north)
  expect player.tab.is_visible("You found the flock!") and player.tab.is_visible("1 solved")
  expect player.tab.is_disabled("Next pond") and not player.tab.screen().contains("On to")
  player.tab.visit("/#puddle-1000000")
  expect player.tab.address() == "/#puddle-999999"
}

type Pressing = slowly_by_finger | quickly_by_mouse

// Finds the button once, and then presses whatever is at that spot, as someone does who doesn't
// look again.
fn press_spot(player: Player, button: Str, times: Int, pressing: Pressing) {
  player.tab.hover(role(:button, button))
  spot = player.tab.bounding_box(role(:button, button))
  for _ in 0..times {
    page = player.tab.bounding_box(css("html"))
    (x, y) = (spot.x + spot.width / 2.0 - page.x, spot.y + spot.height / 2.0 - page.y)
    if pressing == :slowly_by_finger {
      player.tab.finger_down(css("html"), x, y)
      player.tab.finger_up()
      wait(1s)
    } else {
      player.tab.point_at(css("html"), x, y)
      player.tab.pointer_down()
      player.tab.pointer_up()
    }
  }
}

test "two taps on Next pond's spot pass a half-done pond, and leave its notes" {
  set_time_limit(120s)
  player = Player.on_touch_screen(390, 844)
  player.solve_first_puddle()
  player.tab.tap("Next pond")
  player.tap("C2", :east)
  player.tab.tap("Pencil")
  for cell in ["B4", "D4"] { player.tap(cell, :north) }
  player.tab.tap("Previous pond")

  press_spot(player, "Next pond", 2, :slowly_by_finger)
  expect player.tab.address() == "/#puddle-3"
  player.tab.reload()
  expect saved_marks(player, PondName { number: 2 }) == ["duck C2 east", "B4 north", "D4 north"]
}

test "two taps on Previous pond's spot undo nothing" {
  set_time_limit(120s)
  player = Player.on_touch_screen(390, 844)
  player.tap("D3", :east)
  player.tab.tap("Next pond")
  player.tap("C2", :east)
  player.tap("B4", :east)
  player.tap("D4", :west)
  expect player.tab.is_visible("You found the flock!")

  press_spot(player, "Previous pond", 2, :slowly_by_finger)
  expect player.tab.address() == "/#puddle-1" and player.tally() == "1 of 3 ducks"
  expect saved_marks(player, PondName {}) == ["duck D3 east"]
}

test "three presses on Next pond's spot pass a trial, and leave it going" {
  set_time_limit(120s)
  (width, height, pressing) = each(
    (600, 900, Pressing.quickly_by_mouse),
    (360, 740, Pressing.slowly_by_finger),
    (768, 1024, Pressing.slowly_by_finger),
  )

  player = if pressing == :slowly_by_finger {
    Player.on_touch_screen(width, height)
  } else {
    Player()
  }

  player.tab.resize(width, height)
  player.solve_first_puddle()
  player.tab.click("Next pond")
  player.suppose("C2", :east)
  player.tab.click("Previous pond")

  press_spot(player, "Next pond", 3, pressing)
  expect player.tab.address() == "/#puddle-4"
  player.tab.visit("/#puddle-2")
  expect player.is_in_trial() and player.message().starts_with("Supposing C2 east.")
}

type Progress = fresh | half_done | in_a_trial | at_a_dead_end | solved

fn work_at(progress: Progress, puzzle: Puzzle) -> Work {
  (pond, flock) = (puzzle.pond, puzzle.flock)
  var work = Work(Notes(pond))
  match progress {
    :fresh => {}
    :half_done => work.play(pond, :place(flock[0]))
    :in_a_trial => work.play(pond, :suppose(flock[0]))
    :at_a_dead_end => {
      work.play(pond, :place(flock[0]))
      fitting = needs.candidates(pond, work.notes)
      misfit = work.notes.showing_arrows().first_where(arrow => not fitting.has(arrow))
      work.play(pond, :suppose(misfit else panic("every arrow fits")))
    }
    :solved => for duck in flock { work.play(pond, :place(duck)) }
  }

  work
}

// The numbers gain a digit on the way, so the pond's title grows too.
const first_number = 99_997

// A run of puddles, with one at each stage of progress.
fn every_stage() -> List<(PondName, Work)> {
  Progress.all.map(progress => {
    name = PondName { number: first_number + Int(progress) }
    (name, work_at(progress, generator.generate(name.level, name.number)))
  })
}

fn pager_spots(player: Player) -> List<BoundingBox> {
  ["Previous pond", "Next pond"].map(button => player.tab.bounding_box(role(:button, button)))
}

test "paging moves neither button and changes no notes, on any screen, however it's scrolled" {
  set_time_limit(120s)
  (width, height) = each(
    (320, 568),
    (360, 740),
    (390, 844),
    (600, 900),
    (768, 1024),
    (832, 700),
    (833, 700),
    (844, 390),
    (1280, 720),
    (1920, 1080),
  )

  journal = journal_of(every_stage())
  player = Player.with_journal(journal)
  player.tab.set_frame_rate(1)
  player.tab.resize(width, height)

  // Each pond in turn is scrolled as far as leaves the buttons in sight, and they're pressed from
  // there to the last pond and back. A shorter page would have to slide down the screen.
  last = Progress.all.size - 1
  for start in 0..=last {
    player.tab.visit("/#puddle-{first_number + start}")
    player.tab.hover(css(".pager"))
    if start > 0 {
      player.tab.scroll_by(css(".pager"), 0.0, pager_spots(player)[0].y - 1.0)
    }

    wait(1s)
    spots = pager_spots(player)
    for button in List.filled(last - start, "Next pond") + List.filled(last, "Previous pond") {
      player.tab.click(role(:button, button))
      expect pager_spots(player) == spots
    }

    expect player.tab.stored(:local, "journal") == journal
  }
}
