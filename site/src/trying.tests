// Trials, as they're played on the page.
import test_tabs { css }
import ./deduction { supposing }
import ./generator
import ./journal { PondName }
import ./needs
import ./notes { Notes }
import ./page_tests/helpers/playing {
  Player, expect_to_fit_a_phone, press_all, proviso, settle, spoken,
}
import ./pond { Pond }
import ./page_tests/helpers/saves { journal_of, saved_marks }
import ./sketches { duck_at }
import ./trials { Work }

with test_tabs

// What's drawn in each of Puddle 1's open cells that isn't fresh: a duck, or its remaining arrows.
fn changes(player: Player) -> Text {
  settle()
  "D1 E1 A2 B2 C2 D3 E3 A4 B4 D5".words()
    .list()
    .filter_map(cell => {
      if player.bill(cell) is some(heading) { return some("{cell} duck {heading.name}") }
      arrows = player.arrows(cell)
      if arrows == "nesw" { none } else { some("{cell} {arrows}") }
    })
    .join(", ")
}

fn is_chosen(player: Player, tool: Str) -> Bool {
  player.tab.attribute(tool, "aria-pressed") == "true"
}

const not_yet = "No dead end follows from the supposed duck yet."

test "a trial is taken back whole, brought back by Undo, and ruled out with its twins" {
  set_time_limit(120s)
  player = Player()
  player.suppose("C2", :south)
  expect is_chosen(player, "Duck")
  expect player.message()
    == "Supposing C2 south: dead end at C4. Then C4 needs 1 arm, and no arrow fits. The supposed duck can be ruled out, along with 2 twins."
  player.tap("B1", :north)
  expect player.message().ends_with("The supposed duck can be ruled out, along with 2 twins.")
  expect not player.message().contains("earlier")
  tried = changes(player)
  expect tried == "A2 ne, C2 duck south, D3 nw"

  player.tab.click("Take back")
  expect changes(player) == "" and not player.is_in_trial()
  player.tab.click("Undo")
  expect changes(player) == tried and player.is_in_trial()
  player.tab.click("Rule out")
  expect changes(player) == "A2 new, C2 new, D3 new" and not player.is_in_trial()
  player.tab.click("Undo")
  expect changes(player) == tried and player.is_in_trial()
  player.tab.click("Take back")
  expect changes(player) == "" and player.tab.is_disabled("Start over")
}

test "a dead end that rests on an earlier duck says so, and Rule out trusts that duck" {
  set_time_limit(120s)
  player = Player()
  player.tap("D1", :south)
  player.suppose("D3", :east)
  expect player.message().starts_with("Supposing D3 east: dead end at C3.")
  expect player.message().ends_with("The supposed duck can be ruled out{proviso}")
  player.tab.click("Rule out")
  expect changes(player) == "D1 duck south, D3 nsw"
}

test "an arrow that was rightly rubbed out earlier brings the same words, even after a refusal" {
  set_time_limit(120s)
  player = Player()
  player.tab.resize(390, 800)
  player.tab.click("Pencil")
  player.tap("A2", :south)
  player.suppose("C2", :south)
  verdict = "The supposed duck can be ruled out, along with 1 twin{proviso}"
  expect player.message().starts_with("Supposing C2 south: dead end at C4.")
  expect player.message().ends_with(verdict)
  player.tab.click("Hint")
  expect player.message().ends_with("give the answer away. {verdict}")
  expect_to_fit_a_phone(player)
}

test "Rule out waits until a forced duck reaches a dead end" {
  set_time_limit(120s)
  player = Player()
  player.suppose("D1", :south)
  expect player.message().starts_with("Supposing D1 south. ")
  expect not player.message().contains("dead end") and player.tab.count(css(".primary")) == 0
  player.tab.click("Rule out")
  expect player.message().contains(not_yet) and player.is_in_trial()

  player.tap("D3", :east)
  expect player.message()
    == "Supposing D1 south: dead end at C3. That forces the duck at D3. Then C3 needs 2 arms with 1 duck left. The supposed duck can be ruled out."
  expect player.tab.texts(css(".primary")) == ["Rule out"]
  player.tab.press("r")
  expect changes(player) == "D1 new"
}

test "a twin in the supposed duck's own cell goes too, and a refusal doesn't hide it" {
  set_time_limit(120s)
  player = Player()
  player.suppose("E3", :north)
  expect player.message().starts_with("Supposing E3 north: dead end")
  expect player.message().ends_with("The supposed duck can be ruled out, along with 1 twin.")
  player.tab.press("h")
  expect player.message()
    .ends_with("give the answer away. The supposed duck can be ruled out, along with 1 twin.")
  player.tab.click("Rule out")
  expect changes(player) == "E3 sw"
}

test "a twin that was rubbed out earlier, or is under an earlier duck, doesn't count" {
  set_time_limit(120s)
  player = Player()
  player.tab.click("Pencil")
  player.tap("A2", :south)
  player.tab.click("Duck")
  player.tap("D3", :east)
  player.suppose("C2", :south)
  expect player.message().starts_with("Supposing C2 south: dead end")
  expect player.message().ends_with("The supposed duck can be ruled out{proviso}")
  player.tab.press("h")
  expect player.message().ends_with("give the answer away.")
  player.tab.click("Rule out")
  expect changes(player) == "A2 new, C2 new, D3 duck east"
  player.tap("D3", :east)
  expect changes(player) == "A2 new, C2 new"
}

test "Keep leaves the twins, and R takes them all as one move" {
  set_time_limit(120s)
  name = PondName { level: :pond }
  player = Player(address: "/#pond-1", size: 6)
  player.suppose("F2", :north)
  reported = player.message()
  expect reported.starts_with("Supposing F2 north: dead end at F6.")
  expect reported.ends_with("along with 5 twins.")
  player.tab.click("Keep")
  expect saved_marks(player, name) == ["duck F2 north"] and not player.is_in_trial()

  player.tab.click("Undo")
  in_trial = player.tab.stored(:local, "journal")
  player.tab.press("r")
  expect saved_marks(player, name)
    == ["B6 west", "C5 south", "C5 west", "E3 north", "F2 east", "F2 north"]
  player.tab.click("Undo")
  expect player.tab.stored(:local, "journal") == in_trial and player.message() == reported
}

test "twins are counted once a forced duck earns Rule out, and after a reload" {
  set_time_limit(120s)
  player = Player(address: "/#marsh-2", size: 9)
  player.suppose("G3", :north)
  expect not player.message().contains("twin")
  player.tab.click("Rule out")
  expect player.message().contains(not_yet) and not player.message().contains("twin")

  player.tap("A7", :south)
  reported = player.message()
  expect reported.starts_with("Supposing G3 north: dead end at E9.")
  expect reported.ends_with("along with 3 twins.")
  player.tab.reload()
  expect player.message() == reported
  player.tab.click("Rule out")
  expect saved_marks(player, PondName { level: :marsh, number: 2 })
    == ["A9 south", "A9 west", "F4 north", "G3 north"]
}

test "a twin that stays isn't counted" {
  set_time_limit(120s)
  player = Player(address: "/#pond-10", size: 6)
  player.suppose("E2", :north)
  expect player.message().ends_with("The supposed duck can be ruled out.")
  player.tab.click("Rule out")
  expect saved_marks(player, PondName { level: :pond, number: 10 }) == ["E2 north"]
}

test "neither unforced ducks nor rubbed-out arrows earn Rule out" {
  set_time_limit(120s)
  player = Player()
  player.suppose("B2", :north)
  for cell in ["A2", "C2"] { player.tap(cell, :south) }
  settle()
  expect player.plant("B1") == "flooded"
  player.tab.click("Rule out")
  expect player.message().contains(not_yet)
  player.tap("B1", :north)
  expect player.message().ends_with("Lift or turn a duck first. Or end the trial.")

  for cell in ["A2", "C2"] { player.tap(cell, :south) }
  player.tab.click("Pencil")
  player.tap("D3", :east)
  expect changes(player) == "B2 duck north, D3 nsw"
  player.tab.click("Rule out")
  expect player.message().contains(not_yet)
  player.tab.press("b")
  expect changes(player) == "" and player.tab.is_disabled("Start over")
}

test "a trial holds the earlier notes and gives no hint, and finding the flock keeps it" {
  set_time_limit(120s)
  player = Player()
  player.tap("B2", :north)
  player.tab.click("Pencil")
  player.tap("E1", :south)
  player.tab.click("Hint")
  player.suppose("D3", :east)
  expect player.tab.attribute("Hint", "aria-disabled") == "true"

  player.tap("B2", :north)
  expect player.message().contains("That duck is from before the trial, so it can't be lifted")
  press_all(player, "up right w")
  expect player.message().contains("The supposed duck can't be lifted or turned")
  press_all(player, "right up up p s p")
  expect player.message().contains("That arrow was rubbed out before the trial")
  press_all(player, "h h h")
  expect player.message()
    == "Supposing D3 east. Hint is off in a trial, since it would give the answer away."
  held = changes(player)
  expect held == "E1 new, B2 duck north, D3 duck east"

  player.tap("B4", :west)
  expect player.tab.is_visible("You found the flock!") and player.tab.is_visible("1 solved")
  expect not player.is_in_trial()
  player.tab.click("Undo")
  expect player.is_in_trial() and player.tally() == "2 of 3 ducks" and changes(player) == held
}

test "a trial can be begun and kept by keys alone" {
  set_time_limit(120s)
  player = Player()
  press_all(player, "t up right d left left up up x")
  expect player.is_in_trial()
  player.tab.press("k")
  expect changes(player) == "A2 ne, C2 nw, D3 duck east" and not player.is_in_trial()
  player.tab.press("h")
  expect player.tab.is_visible("Why?")
  press_all(player, "down down right right")
  expect spoken(player) == "D3 has a duck facing east."
  player.tab.press("x")
  expect player.tally() == "0 of 3 ducks"
}

test "a trial can't begin at a dead end or under a duck, and a refusal is no move" {
  player = Player()
  player.tap("C2", :south)
  player.suppose("B2", :north)
  expect player.message().starts_with("Your notes are already at a dead end")
  expect not player.is_in_trial() and is_chosen(player, "What if")
  player.tab.click("Duck")
  player.tap("C2", :south)
  player.tap("B2", :north)
  player.suppose("B2", :east)
  expect player.message().starts_with("There's already a duck there.") and not player.is_in_trial()

  for placed in [0, 1, 0] {
    player.tab.click("Undo")
    expect player.tally() == "{placed} of 3 ducks"
  }

  expect player.tab.is_disabled("Undo")
}

test "a drag begins a trial, as one move, and a second can't begin in it" {
  player = Player()
  player.tab.click("What if")
  player.point("B2", :east)
  player.tab.pointer_down()
  player.point("B1", :east)
  player.tab.pointer_up()
  player.suppose("D3", :east)
  expect player.message().starts_with("Supposing B2 north. A pond has one trial at a time.")
  player.tab.click("Undo")
  expect not player.is_in_trial() and player.tab.is_disabled("Undo")
  player.tab.click("Redo")
  expect player.is_in_trial() and player.tally() == "1 of 3 ducks"
}

test "Start over ends a trial and clears the pond, and can be undone" {
  player = Player()
  player.tap("B2", :north)
  player.suppose("D3", :east)
  player.tab.click("Start over")
  expect player.tally() == "0 of 3 ducks" and not player.is_in_trial()
  player.tab.click("Undo")
  player.tab.click("Take back")
  expect changes(player) == "B2 duck north"
}

test "the keys that end a trial do nothing outside one" {
  player = Player()
  player.tab.click("Hint")
  before = player.tab.screen()
  press_all(player, "k b r")
  expect player.tab.screen() == before
}

// Six arrows are left to fit beside the supposed duck. They could supply every pad, but not seven
// ducks.
test "when the number of ducks is the clue that fails, it's named and marked" {
  set_time_limit(120s)
  pond = generator.generate(:marsh, 38).pond
  six = [
    duck_at("B3", :north), duck_at("C7", :south), duck_at("G2", :east),
    duck_at("G9", :south), duck_at("H6", :south), duck_at("I8", :east),
  ]

  var notes = Notes(pond)
  fitting = needs.candidates(pond, supposing(notes, duck_at("G5", :east)))
  notes.rub_out(fitting.filter(arrow => not six.has(arrow)))
  player = Player.with_journal(
    journal_of([(PondName { level: :marsh, number: 38 }, Work(notes))]),
    size: 9,
  )
  player.suppose("G5", :east)
  expect player.message()
    == "Supposing G5 east: dead end at the number of ducks. Then the flock is 7 short, and only 6 arrows fit. The supposed duck can be ruled out{proviso}"
  expect player.tab.texts(css(".tally.failing p")) == ["1 of 8 ducks"]
}

test "a screen reader is told what a trial's marks show" {
  player = Player()
  player.tap("B2", :north)
  player.tab.click("Pencil")
  player.tap("D1", :north)
  player.suppose("C2", :south)
  player.tap("E1", :west)
  press_all(player, "up right up up p a d")
  for (keys, told) in [
    ("", "D1 has arrows: south. Rubbed out in the trial: east, west."),
    ("right", "E1 has a duck facing west. It was placed in the trial."),
    (
      "down left left",
      "C2 has a duck facing south. It's the supposed duck, and can't be lifted or turned.",
    ),
    (
      "left",
      "B2 has a duck facing north. It's from before the trial, and can't be lifted or turned.",
    ),
    ("left", "A2 has arrows: north, east, south, west."),
    (
      "down down right right",
      "The pad at C4 wants 1 arm and has 0. The trial has reached a dead end here.",
    ),
    ("k", "The pad at C4 wants 1 arm and has 0."),
  ] {
    press_all(player, keys)
    expect spoken(player) == told
  }
}
