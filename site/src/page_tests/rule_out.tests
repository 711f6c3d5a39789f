// Dead ends, and Rule out: when it's earned, what it takes and what the message says.
import test_tabs { css }
import ../deduction { supposing }
import ../generator
import ../needs
import ../notes { Notes }
import ../pond_names { PondName }
import ../sketches { duck_at }
import ../work { Work }
import ./helpers/playing { Player, expect_to_fit_a_phone, proviso, redraw, settle }
import ./helpers/reading { is_coral }
import ./helpers/saves { journal_of, saved_marks }

with test_tabs

const not_yet = "No dead end follows from the supposed duck yet."

test "Rule out waits until a forced duck reaches a dead end" {
  set_time_limit(120s)
  player = Player()
  player.suppose("D1", :south)
  expect player.message().starts_with("Supposing D1 south. ")
  expect not player.message().contains("dead end") and player.tab.count(css(".primary")) == 0
  player.tab.click("Rule out")
  expect player.message().contains(not_yet) and player.is_in_trial()

  player.tap("D3", :east)
  expect player.message()
    == "Supposing D1 south: dead end at C3. That forces the duck at D3. Then C3 needs 2 arms with 1 duck left. The supposed duck can be ruled out."
  expect player.tab.texts(css(".primary")) == ["Rule out"]
  player.tab.press("r")
  expect player.changes() == "D1 new"
}

test "neither unforced ducks nor rubbed-out arrows earn Rule out" {
  set_time_limit(120s)
  player = Player()
  player.suppose("B2", :north)
  for cell in ["A2", "C2"] { player.tap(cell, :south) }
  settle()
  expect player.plant("B1") == "flooded"
  player.tab.click("Rule out")
  expect player.message().contains(not_yet)
  player.tap("B1", :north)
  expect player.message().ends_with("Lift or turn a duck first. Or end the trial.")

  for cell in ["A2", "C2"] { player.tap(cell, :south) }
  player.tab.click("Pencil")
  player.tap("D3", :east)
  expect player.changes() == "B2 duck north, D3 nsw"
  player.tab.click("Rule out")
  expect player.message().contains(not_yet)
  player.tab.press("b")
  expect player.changes() == "" and player.tab.is_disabled("Start over")
}

test "the pad at a dead end is ringed and crossed, just while Rule out is allowed" {
  set_time_limit(120s)
  player = Player.without_motion("/#puddle-1", 5)
  player.suppose("D1", :south)
  for ringed in ["C3", ""] {
    player.tap("D3", :east)
    redraw()
    expect player.cells_where(cell => is_coral(player.color(cell, -0.46, 0.0))) == ringed
    expect (player.badge_ink("C3") is none) == ringed.is_empty()
    expect player.tab.count(css(".tally.failing")) == 0
  }
}

// Six arrows are left to fit beside the supposed duck. They could supply every pad, but not seven
// ducks.
test "when the number of ducks is the clue that fails, it's named and marked" {
  set_time_limit(120s)
  pond = generator.generate(:marsh, 38).pond
  six = [
    duck_at("B3", :north), duck_at("C7", :south), duck_at("G2", :east),
    duck_at("G9", :south), duck_at("H6", :south), duck_at("I8", :east),
  ]

  var notes = Notes(pond)
  fitting = needs.candidates(pond, supposing(notes, duck_at("G5", :east)))
  notes.rub_out(fitting.filter(arrow => not six.has(arrow)))
  player = Player.with_journal(
    journal_of([(PondName { level: :marsh, number: 38 }, Work(notes))]),
    size: 9,
  )
  player.suppose("G5", :east)
  expect player.message()
    == "Supposing G5 east: dead end at the number of ducks. Then the flock is 7 short, and only 6 arrows fit. The supposed duck can be ruled out{proviso}"
  expect player.tab.texts(css(".tally.failing p")) == ["1 of 8 ducks"]
}

test "a dead end that rests on an earlier duck says so, and Rule out trusts that duck" {
  set_time_limit(120s)
  player = Player()
  player.tap("D1", :south)
  player.suppose("D3", :east)
  expect player.message().starts_with("Supposing D3 east: dead end at C3.")
  expect player.message().ends_with("The supposed duck can be ruled out{proviso}")
  player.tab.click("Rule out")
  expect player.changes() == "D1 duck south, D3 nsw"
}

test "an arrow that was rightly rubbed out earlier brings the same words, even after a refusal" {
  set_time_limit(120s)
  player = Player()
  player.tab.resize(390, 800)
  player.tab.click("Pencil")
  player.tap("A2", :south)
  player.suppose("C2", :south)
  verdict = "The supposed duck can be ruled out, along with 1 twin{proviso}"
  expect player.message().starts_with("Supposing C2 south: dead end at C4.")
  expect player.message().ends_with(verdict)
  player.tab.click("Hint")
  expect player.message().ends_with("give the answer away. {verdict}")
  expect_to_fit_a_phone(player)
}

test "a trial is taken back whole, brought back by Undo, and ruled out with its twins" {
  set_time_limit(120s)
  player = Player()
  player.suppose("C2", :south)
  expect player.has_chosen("Duck")
  expect player.message()
    == "Supposing C2 south: dead end at C4. Then C4 needs 1 arm, and no arrow fits. The supposed duck can be ruled out, along with 2 twins."
  player.tap("B1", :north)
  expect player.message().ends_with("The supposed duck can be ruled out, along with 2 twins.")
  expect not player.message().contains("earlier")
  tried = player.changes()
  expect tried == "A2 ne, C2 duck south, D3 nw"

  player.tab.click("Take back")
  expect player.changes() == "" and not player.is_in_trial()
  player.tab.click("Undo")
  expect player.changes() == tried and player.is_in_trial()
  player.tab.click("Rule out")
  expect player.changes() == "A2 new, C2 new, D3 new" and not player.is_in_trial()
  player.tab.click("Undo")
  expect player.changes() == tried and player.is_in_trial()
  player.tab.click("Take back")
  expect player.changes() == "" and player.tab.is_disabled("Start over")
}

test "a twin in the supposed duck's own cell goes too, and a refusal doesn't hide it" {
  set_time_limit(120s)
  player = Player()
  player.suppose("E3", :north)
  expect player.message().starts_with("Supposing E3 north: dead end")
  expect player.message().ends_with("The supposed duck can be ruled out, along with 1 twin.")
  player.tab.press("h")
  expect player.message()
    .ends_with("give the answer away. The supposed duck can be ruled out, along with 1 twin.")
  player.tab.click("Rule out")
  expect player.changes() == "E3 sw"
}

test "a twin that was rubbed out earlier, or is under an earlier duck, doesn't count" {
  set_time_limit(120s)
  player = Player()
  player.tab.click("Pencil")
  player.tap("A2", :south)
  player.tab.click("Duck")
  player.tap("D3", :east)
  player.suppose("C2", :south)
  expect player.message().starts_with("Supposing C2 south: dead end")
  expect player.message().ends_with("The supposed duck can be ruled out{proviso}")
  player.tab.press("h")
  expect player.message().ends_with("give the answer away.")
  player.tab.click("Rule out")
  expect player.changes() == "A2 new, C2 new, D3 duck east"
  player.tap("D3", :east)
  expect player.changes() == "A2 new, C2 new"
}

test "Keep leaves the twins, and R takes them all as one move" {
  set_time_limit(120s)
  name = PondName { level: :pond }
  player = Player(address: "/#pond-1", size: 6)
  player.suppose("F2", :north)
  reported = player.message()
  expect reported.starts_with("Supposing F2 north: dead end at F6.")
  expect reported.ends_with("along with 5 twins.")
  player.tab.click("Keep")
  expect saved_marks(player, name) == ["duck F2 north"] and not player.is_in_trial()

  player.tab.click("Undo")
  in_trial = player.tab.stored(:local, "journal")
  player.tab.press("r")
  expect saved_marks(player, name)
    == ["B6 west", "C5 south", "C5 west", "E3 north", "F2 east", "F2 north"]
  player.tab.click("Undo")
  expect player.tab.stored(:local, "journal") == in_trial and player.message() == reported
}

test "twins are counted once a forced duck earns Rule out, and after a reload" {
  set_time_limit(120s)
  player = Player(address: "/#marsh-2", size: 9)
  player.suppose("G3", :north)
  expect not player.message().contains("twin")
  player.tab.click("Rule out")
  expect player.message().contains(not_yet) and not player.message().contains("twin")

  player.tap("A7", :south)
  reported = player.message()
  expect reported.starts_with("Supposing G3 north: dead end at E9.")
  expect reported.ends_with("along with 3 twins.")
  player.tab.reload()
  expect player.message() == reported
  player.tab.click("Rule out")
  expect saved_marks(player, PondName { level: :marsh, number: 2 })
    == ["A9 south", "A9 west", "F4 north", "G3 north"]
}

test "a twin that stays isn't counted" {
  set_time_limit(120s)
  player = Player(address: "/#pond-10", size: 6)
  player.suppose("E2", :north)
  expect player.message().ends_with("The supposed duck can be ruled out.")
  player.tab.click("Rule out")
  expect saved_marks(player, PondName { level: :pond, number: 10 }) == ["E2 north"]
}
