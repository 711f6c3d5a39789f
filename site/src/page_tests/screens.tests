// What has to fit on a phone's screen, or in a window of any width.
import test_tabs { css }
import ../notes { Notes }
import ../pond { Pond }
import ../pond_names { PondName, PondNumber }
import ../sketches { duck_at }
import ../work { Work }
import ./helpers/playing { Player, expect_to_fit_a_phone, press_all }
import ./helpers/saves { journal_of, pond_named, with_damaged_sheet }

with test_tabs

test "on a phone, the pond, the tools and a hint fit on one screen" {
  player = Player(address: "/#marsh-1", size: 9)
  player.tab.resize(360, 740)
  press_all(player, "h h")
  message = player.tab.bounding_box(css(".message"))
  expect message.y + message.height <= 740.0 and not player.tab.overflows_horizontally(css("html"))
}

test "a marsh's eight ducks fit in the panel of a narrow phone" {
  player = Player(address: "/#marsh-1", size: 9)
  player.tab.resize(320, 568)
  expect not player.tab.overflows_horizontally(css(".panel"))
}

fn expect_no_spill_at_any_width(player: Player, boxes: [Str]) {
  for width in [320, 360, 600, 832, 833, 1280] {
    player.tab.resize(width, 700)
    for box in boxes { expect not player.tab.overflows_horizontally(css(box)) }
  }
}

test "nothing spills out of its box, at any level or width" {
  set_time_limit(120s)
  player =
    Player(address: each("/#puddle-999999", "/#pond-999999", "/#lake-999999", "/#marsh-999999"))
  press_all(player, "h h")
  expect_no_spill_at_any_width(player, ["html", ".panel", ".panel > *"])
}

// The trials that have the longest messages, with a part of each one's dead end, and its last
// words.
table LongTrial     | marsh: PondNumber | part: Str               | last_words: Str {
  seven_forced      | 23                | "That forces the ducks at E1, C2, D3, B6, D7, B8 and F8. Then H1 needs 1 arm with 0 ducks left." | "can be ruled out."
  twins             | 56                | "That forces the ducks" | "twins."
  twins_and_proviso | 56                | "That forces the ducks" | "twins, but only if the earlier notes are right."
}

fn LongTrial.pond_name(self) -> PondName { PondName { level: :marsh, number: @marsh } }

fn LongTrial.work(self, pond: Pond) -> Work {
  var work = Work(Notes(pond))
  if self == :twins_and_proviso {
    work.play(pond, :tidy(pond.pads.first_where(pad => pad.number == 0) else panic("there's no 0")))
  }

  if self == :seven_forced {
    work.play(pond, :suppose(duck_at("F2", :east)))
    for cell in ["B6", "B8", "C2", "D3", "D7", "E1"] {
      work.play(pond, :place(duck_at(cell, :west)))
    }

    work.play(pond, :place(duck_at("F8", :east)))
  } else {
    work.play(pond, :suppose(duck_at("A3", :north)))
    for cell in ["C5", "E4", "G8"] { work.play(pond, :place(duck_at(cell, :south))) }
    for cell in ["D6", "E8"] { work.play(pond, :place(duck_at(cell, :east))) }
    work.play(pond, :place(duck_at("H2", :north)))
  }

  work
}

type Damage = undamaged | found_on_opening | heard_later

test "on a phone, the pond, a trial's buttons and its longest messages fit beside any warnings" {
  set_time_limit(120s)
  trial = each(LongTrial.seven_forced, LongTrial.twins, LongTrial.twins_and_proviso)

  // A touch screen has taller buttons, and so the least room.
  (is_touch, damage, is_full) = each(
    (false, Damage.undamaged, false),
    (false, Damage.heard_later, false),
    (true, Damage.undamaged, false),
    (true, Damage.undamaged, true),
    (true, Damage.found_on_opening, false),
    (true, Damage.found_on_opening, true),
  )

  name = trial.pond_name()
  pond = pond_named(name)
  work = trial.work(pond)

  // The journal was left at another pond, so opening this one is a change to save.
  whole = journal_of([(name, work)], latest: PondName {})
  damaged = with_damaged_sheet(whole)
  player = Player {
    ..(if is_touch { Player.on_touch_screen(390, 800) } else { Player() }),
    size: pond.size,
  }

  player.tab.resize(390, 800)
  player.tab.visit("/#{name.slug()}")
  player.tab.store(:local, "journal", if damage == :found_on_opening { damaged } else { whole })
  player.tab.set_storage_full(is_full)
  player.tab.reload()
  if damage == :heard_later { player.tab.store(:local, "journal", damaged) }

  expect player.message().contains(trial.part) and player.message().ends_with(trial.last_words)
  expect_trial_to_fit(player, damage, is_full)

  // This is the longest refusal, and any twins are counted after it.
  waiting = pond.pads.first_where(pad => work.notes.missing(pond, pad) > 0) else panic("none waits")
  player.tap(waiting.cell.name(), :north)
  expect player.message().contains("is still waiting")
  expect player.message().ends_with(trial.last_words) == (trial != :seven_forced)
  expect_trial_to_fit(player, damage, is_full)
}

fn expect_trial_to_fit(player: Player, damage: Damage, is_full: Bool) {
  expect player.is_in_trial() and player.is_told_of_failed_save() == is_full
  expect player.message().starts_with("Some saved work") == (damage != :undamaged)
  expect_to_fit_a_phone(player)
}

test "nothing spills out of its box in a long trial, beside the warning of lost work" {
  set_time_limit(120s)
  name = LongTrial.seven_forced.pond_name()
  journal = journal_of([(name, LongTrial.seven_forced.work(pond_named(name)))])
  player = Player.with_journal(with_damaged_sheet(journal))
  expect player.is_in_trial() and player.is_told_of_lost_work()
  expect_no_spill_at_any_width(player, ["html", ".panel", ".panel > *", ".panel button"])
}
