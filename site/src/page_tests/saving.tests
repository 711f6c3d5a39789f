// What's kept through a reload, and how tabs share it.
import test_tabs
import ../generator
import ../hints
import ../notes { Notes }
import ../pond_names { PondName }
import ../sketches { duck_at, names }
import ./helpers/playing { Player, press_all, settle }
import ./helpers/saves { play_elsewhere, saved_marks, saved_work }

with test_tabs

test "each pond keeps its notes, and the page opens where it was left" {
  player = Player()
  player.tap("B2", :north)
  player.tap("E4", :north)
  player.tab.click("Lake")
  player.tab.click("Next pond")
  player.tab.visit("/")
  expect player.tab.address() == "/#lake-2" and player.tally() == "0 of 5 ducks"
  player.tab.click("Puddle")
  settle()
  expect player.bill("B2") == :north and player.arrows("D3") == "es"
  player.tab.click("Lake")
  expect player.tab.is_visible("Lake 2")
  player.tab.back()
  expect player.tab.is_visible("Puddle 1") and player.tab.is_disabled("Previous pond")
}

test "a trial survives a change of pond and a reload, and Rule out does what the hint would" {
  set_time_limit(120s)
  player = Player(address: "/#marsh-2", size: 9)
  player.tab.set_frame_rate(1)
  for _ in 0..36 { player.tab.press("h") }
  player.suppose("A7", :south)
  reported = player.message()
  expect reported.starts_with("Supposing A7 south: dead end at B8.")

  player.tab.click("Next pond")
  expect player.tab.is_visible("Marsh 3") and not player.is_in_trial()
  player.tab.click("Previous pond")
  player.tab.reload()
  expect player.is_in_trial() and player.message() == reported
  player.tab.click("Rule out")

  // Three presses follow one hint.
  marsh = generator.generate(:marsh, 2)
  var hinted = Notes(marsh.pond)
  for _ in 0..39 / 3 { hints.choose(marsh, hinted)?.follow(edit hinted) }
  left = saved_work(player, PondName { level: :marsh, number: 2 })
  expect names(left.notes.ducks) == names(hinted.ducks) and left.trial is none
  expect names(left.notes.arrows) == names(hinted.arrows)
}

test "an old save opens with no trial, and one tab can take back another's" {
  first = Player.with_journal(
    `{"sheets":{"puddle-1":{"ducks":["B2n"],"rubbed_out":["E1s"],"was_solved":false}},"recent":["puddle-1"]}`
  )
  second = Player()
  before = first.tab.stored(:local, "journal")
  expect [first, second].all(
    player => not player.is_told_of_lost_work() and not player.is_in_trial()
  )

  first.suppose("D3", :east)
  expect second.is_in_trial() and second.message().starts_with("Supposing D3 east.")
  second.tab.click("Take back")
  settle()
  for player in [first, second] {
    expect not player.is_in_trial() and player.tally() == "1 of 3 ducks"
    expect player.bill("B2") == :north and player.arrows("E1") == "new"
    expect player.arrows("D3") == "nesw"
  }

  expect first.tab.stored(:local, "journal") == before and first.tab.is_disabled("Undo")
}

test "a tab that missed a save keeps the other tab's duck, and adds its own" {
  player = Player()
  play_elsewhere(player, PondName {}, :place(duck_at("D3", :east)), is_heard: false)
  player.tap("B2", :north)
  expect names(saved_work(player, PondName {}).notes.ducks) == ["B2 north", "D3 east"]
}

test "no key in a tab that missed a save costs the other tab its duck" {
  // This tab has moves to undo and to redo, and a hint that's about to lift the duck at B2.
  player = Player()
  player.tap("B2", :east)
  player.tap("E4", :north)
  for key in "ctrl+z up right h h".words() { player.tab.press(key) }
  expect player.tab.is_visible("Lift it")

  right_duck = duck_at("B2", :north)
  play_elsewhere(player, PondName {}, :place(right_duck), is_heard: false)
  player.tab.press(each("d", "h", "ctrl+z", "ctrl+shift+z"))
  expect saved_work(player, PondName {}).notes.ducks.has(right_duck)
}

test "a tab that missed the start of a trial can't end it, or follow a hint in it" {
  player = Player()
  press_all(player, "h h")
  play_elsewhere(player, PondName {}, :suppose(duck_at("C2", :south)), is_heard: false)
  before = player.tab.stored(:local, "journal")
  player.tab.press(each("k", "b", "r", "h"))
  expect player.is_in_trial() and player.tab.stored(:local, "journal") == before
}

test "a tab that missed a move in a trial ends the trial as it now stands" {
  player = Player()
  player.suppose("D1", :south)
  play_elsewhere(player, PondName {}, :place(duck_at("D3", :east)), is_heard: false)
  player.tab.click("Rule out")
  expect saved_marks(player, PondName {}) == ["D1 south"] and player.tally() == "0 of 3 ducks"
}
