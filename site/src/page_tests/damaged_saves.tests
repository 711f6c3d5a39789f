// What a damaged journal costs, and when the page warns of lost work.
import test_tabs
import ../pond_names { PondName }
import ../sketches { duck_at }
import ./helpers/playing { Player }
import ./helpers/saves { saved_work }

with test_tabs

test "a first visit has no warning" { expect not Player().is_told_of_lost_work() }

test "a damaged sheet costs only its own pond, and the page says so" {
  player = Player.with_journal(
    `{"sheets":{"puddle-1":{"ducks":["B2n","D3e","B4w"],"rubbed_out":[],"was_solved":true},"puddle-2":{"ducks":7}},"recent":["puddle-1"]}`
  )
  expect player.tab.is_visible("You found the flock!")
  expect player.tab.is_visible("1 solved") and player.is_told_of_lost_work()
  player.tab.click("Next pond")
  expect player.tally() == "0 of 3 ducks" and player.tab.is_disabled("Start over")
  expect not player.is_told_of_lost_work()

  player.tap("C2", :north)
  player.tab.reload()
  expect player.tally() == "1 of 3 ducks" and not player.is_told_of_lost_work()
  player.tab.click("Previous pond")
  expect player.tally() == "3 of 3 ducks" and not player.is_told_of_lost_work()
}

test "a journal that can't be read is set aside, and the page says so until the first move" {
  player = Player.with_journal(`{"sheets": [`)
  expect player.tab.is_visible("Puddle 1") and player.tab.is_disabled("Start over")
  expect player.is_told_of_lost_work()
  expect player.tab.stored(:local, "journal.unread") == `{"sheets": [`

  // Neither a hint nor a tap that's refused is a move.
  player.tap("B1", :north)
  player.tab.click("Hint")
  expect player.is_told_of_lost_work()
  player.tap("B2", :north)
  expect not player.is_told_of_lost_work()
}

test "a pond can be played, and is saved again, after its save has become unreadable" {
  player = Player()
  player.tap("B2", :north)
  [key] = player.tab.stored_keys(:local).filter(stored => stored.contains("journal"))
    else panic("there's one journal")
  player.tab.store(:local, key, `{"sheets": [`)
  player.tab.reload()
  expect player.tally() == "0 of 3 ducks"
  player.tap("D3", :east)
  player.tab.reload()
  expect player.tally() == "1 of 3 ducks"
}

// How a tab comes to meet a damaged journal. A tab that's frozen doesn't hear of one.
type Meeting = on_opening | heard | missed_until_a_move | missed_until_another_pond

test "the page warns just when it drops saved work, however it meets the damage" {
  set_time_limit(120s)
  (text, drops_work) = each(
    (`{"sheets":{"puddle-1":{"ducks":["D3e"]},"lake-1":null}}`, true),
    (`{"sheets":{"lake-1":[],"puddle-1":{"ducks":["D3e"]}},"recent":["puddle-1"]}`, true),
    (`{"sheets":{"puddle-1":{"ducks":["D3e"]}},"recent":7}`, false),
    (`{"sheets":7}`, true),
  )

  meeting = each(
    Meeting.on_opening, Meeting.heard, Meeting.missed_until_a_move,
    Meeting.missed_until_another_pond,
  )
  player = if meeting == :on_opening { Player.with_journal(text) } else { Player() }
  if meeting != :on_opening {
    player.tab.store(:local, "journal", text, is_heard: meeting == :heard)
  }

  if meeting == :missed_until_a_move { player.tap("C2", :north) }
  if meeting == :missed_until_another_pond { player.tab.click("Next pond") }
  expect player.is_told_of_lost_work() == drops_work

  player.tap("B4", :west)
  expect not player.is_told_of_lost_work()
  ducks = saved_work(player, PondName {}).notes.ducks
  expect ducks.has(duck_at("D3", :east)) == text.contains("D3e")
}

test "the warning goes with the first move or change of pond, even if nothing can be saved" {
  player = Player()
  player.tab.store(:local, "journal", each(`{"sheets":{"lake-1":7}}`, "?"))
  player.tab.set_storage_full(true)
  player.tab.reload()
  expect player.is_told_of_lost_work()
  if each(false, true) { player.tap("B2", :north) } else { player.tab.click("Next pond") }
  expect not player.is_told_of_lost_work()
}
