// What becomes of a player's notes as they move between ponds and tabs.
import test_tabs { css, wait }
import ./page_tests/helpers/playing { Player, press_all, settle, unsaved_warning }
import ./page_tests/helpers/saves { play_elsewhere, saved_marks, saved_work }
import ./sketches { cell_at, duck_at, names }

with test_tabs

test "a tab that missed a save keeps the other tab's duck, and adds its own" {
  player = Player()
  play_elsewhere(player, PondName {}, :place(duck_at("D3", :east)), is_heard: false)
  player.tap("B2", :north)
  expect names(saved_work(player, PondName {}).notes.ducks) == ["B2 north", "D3 east"]
}

test "no key in a tab that missed a save costs the other tab its duck" {
  // This tab has moves to undo and to redo, and a hint that's about to lift the duck at B2.
  player = Player()
  player.tap("B2", :east)
  player.tap("E4", :north)
  for key in "ctrl+z up right h h".words() { player.tab.press(key) }
  expect player.tab.is_visible("Lift it")

  right_duck = duck_at("B2", :north)
  play_elsewhere(player, PondName {}, :place(right_duck), is_heard: false)
  player.tab.press(each("d", "h", "ctrl+z", "ctrl+shift+z"))
  expect saved_work(player, PondName {}).notes.ducks.has(right_duck)
}

fn is_warned(player: Player) -> Bool {
  player.message().contains("Some saved work couldn't be read")
}

test "a damaged sheet costs only its own pond, and the page says so" {
  player = Player.with_journal(
    `{"sheets":{"puddle-1":{"ducks":["B2n","D3e","B4w"],"rubbed_out":[],"was_solved":true},"puddle-2":{"ducks":7}},"recent":["puddle-1"]}`
  )
  expect player.tab.is_visible("You found the flock!")
  expect player.tab.is_visible("1 solved") and is_warned(player)
  player.tab.click("Next pond")
  expect player.tally() == "0 of 3 ducks" and player.tab.is_disabled("Start over")
  expect not is_warned(player)

  player.tap("C2", :north)
  player.tab.reload()
  expect player.tally() == "1 of 3 ducks" and not is_warned(player)
  player.tab.click("Previous pond")
  expect player.tally() == "3 of 3 ducks" and not is_warned(player)
}

test "a journal that can't be read is set aside, and the page says so until the first move" {
  player = Player.with_journal(`{"sheets": [`)
  expect player.tab.is_visible("Puddle 1") and player.tab.is_disabled("Start over")
  expect is_warned(player)
  expect player.tab.stored(:local, "journal.unread") == `{"sheets": [`

  // Neither a hint nor a tap that's refused is a move.
  player.tap("B1", :north)
  player.tab.click("Hint")
  expect is_warned(player)
  player.tap("B2", :north)
  expect not is_warned(player)
}

test "a first visit has no warning" { expect not is_warned(Player()) }

// How a tab comes to meet a damaged journal. A tab that's frozen doesn't hear of one.
type Meeting = on_opening | heard | missed_until_a_move | missed_until_another_pond

test "the page warns just when it drops saved work, however it meets the damage" {
  set_time_limit(120s)
  (text, drops_work) = each(
    (`{"sheets":{"puddle-1":{"ducks":["D3e"]},"lake-1":null}}`, true),
    (`{"sheets":{"lake-1":[],"puddle-1":{"ducks":["D3e"]}},"recent":["puddle-1"]}`, true),
    (`{"sheets":{"puddle-1":{"ducks":["D3e"]}},"recent":7}`, false),
    (`{"sheets":7}`, true),
  )

  meeting = each(
    Meeting.on_opening, Meeting.heard, Meeting.missed_until_a_move,
    Meeting.missed_until_another_pond,
  )
  player = if meeting == :on_opening { Player.with_journal(text) } else { Player() }
  if meeting != :on_opening {
    player.tab.store(:local, "journal", text, is_heard: meeting == :heard)
  }

  if meeting == :missed_until_a_move { player.tap("C2", :north) }
  if meeting == :missed_until_another_pond { player.tab.click("Next pond") }
  expect is_warned(player) == drops_work

  player.tap("B4", :west)
  expect not is_warned(player)
  ducks = saved_work(player, PondName {}).notes.ducks
  expect ducks.has(duck_at("D3", :east)) == text.contains("D3e")
}

test "the warning goes with the first move or change of pond, even if nothing can be saved" {
  player = Player()
  player.tab.store(:local, "journal", each(`{"sheets":{"lake-1":7}}`, "?"))
  player.tab.set_storage_full(true)
  player.tab.reload()
  expect is_warned(player)
  if each(false, true) { player.tap("B2", :north) } else { player.tab.click("Next pond") }
  expect not is_warned(player)
}

test "a trial survives a change of pond and a reload, and Rule out does what the hint would" {
  set_time_limit(120s)
  player = Player(address: "/#marsh-2", size: 9)
  player.tab.set_frame_rate(1)
  for _ in 0..36 { player.tab.press("h") }
  player.suppose("A7", :south)
  reported = player.message()
  expect reported.starts_with("Supposing A7 south: dead end at B8.")

  player.tab.click("Next pond")
  expect player.tab.is_visible("Marsh 3") and not player.is_in_trial()
  player.tab.click("Previous pond")
  player.tab.reload()
  expect player.is_in_trial() and player.message() == reported
  player.tab.click("Rule out")

  // Three presses follow one hint.
  marsh = generator.generate(:marsh, 2)
  var hinted = Notes(marsh.pond)
  for _ in 0..39 / 3 { hints.choose(marsh, hinted)?.follow(edit hinted) }
  left = saved_work(player, PondName { level: :marsh, number: 2 })
  expect names(left.notes.ducks) == names(hinted.ducks) and left.trial is none
  expect names(left.notes.arrows) == names(hinted.arrows)
}

test "an old save opens with no trial, and one tab can take back another's" {
  first = Player.with_journal(
    `{"sheets":{"puddle-1":{"ducks":["B2n"],"rubbed_out":["E1s"],"was_solved":false}},"recent":["puddle-1"]}`
  )
  second = Player()
  before = first.tab.stored(:local, "journal")
  expect [first, second].all(player => not is_warned(player) and not player.is_in_trial())

  first.suppose("D3", :east)
  expect second.is_in_trial() and second.message().starts_with("Supposing D3 east.")
  second.tab.click("Take back")
  settle()
  for player in [first, second] {
    expect not player.is_in_trial() and player.tally() == "1 of 3 ducks"
    expect player.bill("B2") == :north and player.arrows("E1") == "new"
    expect player.arrows("D3") == "nesw"
  }

  expect first.tab.stored(:local, "journal") == before and first.tab.is_disabled("Undo")
}

test "a tab that missed the start of a trial can't end it, or follow a hint in it" {
  player = Player()
  press_all(player, "h h")
  play_elsewhere(player, PondName {}, :suppose(duck_at("C2", :south)), is_heard: false)
  before = player.tab.stored(:local, "journal")
  player.tab.press(each("k", "b", "r", "h"))
  expect player.is_in_trial() and player.tab.stored(:local, "journal") == before
}

test "a tab that missed a move in a trial ends the trial as it now stands" {
  player = Player()
  player.suppose("D1", :south)
  play_elsewhere(player, PondName {}, :place(duck_at("D3", :east)), is_heard: false)
  player.tab.click("Rule out")
  expect saved_marks(player, PondName {}) == ["D1 south"] and player.tally() == "0 of 3 ducks"
}
