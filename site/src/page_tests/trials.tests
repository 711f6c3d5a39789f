// Beginning a trial, playing in it and ending it. rule_out.tests has the dead ends.
import math { tau }
import test_tabs { TestColor }
import ../layout { Point }
import ./helpers/playing { Player, press_all, redraw, spoken }

with test_tabs

test "a drag begins a trial, as one move, and a second can't begin in it" {
  player = Player()
  player.tab.click("What if")
  player.point("B2", :east)
  player.tab.pointer_down()
  player.point("B1", :east)
  player.tab.pointer_up()
  player.suppose("D3", :east)
  expect player.message().starts_with("Supposing B2 north. A pond has one trial at a time.")
  player.tab.click("Undo")
  expect not player.is_in_trial() and player.tab.is_disabled("Undo")
  player.tab.click("Redo")
  expect player.is_in_trial() and player.tally() == "1 of 3 ducks"
}

test "a trial can't begin at a dead end or under a duck, and a refusal is no move" {
  player = Player()
  player.tap("C2", :south)
  player.suppose("B2", :north)
  expect player.message().starts_with("Your notes are already at a dead end")
  expect not player.is_in_trial() and player.has_chosen("What if")
  player.tab.click("Duck")
  player.tap("C2", :south)
  player.tap("B2", :north)
  player.suppose("B2", :east)
  expect player.message().starts_with("There's already a duck there.") and not player.is_in_trial()

  for placed in [0, 1, 0] {
    player.tab.click("Undo")
    expect player.tally() == "{placed} of 3 ducks"
  }

  expect player.tab.is_disabled("Undo")
}

test "a trial holds the earlier notes and gives no hint, and finding the flock keeps it" {
  set_time_limit(120s)
  player = Player()
  player.tap("B2", :north)
  player.tab.click("Pencil")
  player.tap("E1", :south)
  player.tab.click("Hint")
  player.suppose("D3", :east)
  expect player.tab.attribute("Hint", "aria-disabled") == "true"

  player.tap("B2", :north)
  expect player.message().contains("That duck is from before the trial, so it can't be lifted")
  press_all(player, "up right w")
  expect player.message().contains("The supposed duck can't be lifted or turned")
  press_all(player, "right up up p s p")
  expect player.message().contains("That arrow was rubbed out before the trial")
  press_all(player, "h h h")
  expect player.message()
    == "Supposing D3 east. Hint is off in a trial, since it would give the answer away."
  held = player.changes()
  expect held == "E1 new, B2 duck north, D3 duck east"

  player.tap("B4", :west)
  expect player.tab.is_visible("You found the flock!") and player.tab.is_visible("1 solved")
  expect not player.is_in_trial()
  player.tab.click("Undo")
  expect player.is_in_trial() and player.tally() == "2 of 3 ducks" and player.changes() == held
}

test "with every duck on the pond, a trial's refusal of another offers to end the trial" {
  player = Player()
  player.suppose("B2", :north)
  for cell in ["D1", "E1"] { player.tap(cell, :south) }
  player.tap("B4", :west)
  expect player.message()
    == "Supposing B2 north. Every duck is already on the pond. Tap one to lift it off first. Or end the trial."
  expect player.changes() == "D1 duck south, E1 duck south, B2 duck north"
}

// How much of a circle around a cell's middle is lilac, in tenths.
fn ringed_tenths(player: Player, cell: Str) -> Int {
  ways = List.filled_by(70, turn => Point.toward(tau * F64(turn) / 70.0) * 0.46)
  lilac = TestColor { r: 220, g: 205, b: 255, a: 255 }
  (ways.count(way => player.color(cell, way.x, way.y) == lilac) + 3) / 7
}

test "a trial's three kinds of duck differ in shape, until it's kept" {
  set_time_limit(120s)
  player = Player.without_motion("/#pond-1", 6)
  cells = ["B5", "E4", "D6"]
  player.tap("B5", :south)
  player.suppose("E4", :east)
  player.tap("D6", :east)
  redraw()
  expect cells.map(cell => ringed_tenths(player, cell)) == [0, 10, 6]

  // A padlock is mostly ink, and a question mark mostly isn't.
  expect cells.map(cell => player.badge_ink(cell)) is [some(50..=80), some(15..=45), none]
  player.tab.click("Keep")
  redraw()
  expect cells.all(cell => ringed_tenths(player, cell) == 0 and player.badge_ink(cell) is none)
}

test "arrows that a trial rubs out leave a trace, and those that went earlier don't" {
  set_time_limit(120s)
  player = Player.without_motion("/#puddle-1", 5)
  player.tab.click("Pencil")
  player.tap("E1", :south)
  player.suppose("B2", :north)
  player.tab.click("Pencil")
  player.tap("E1", :west)
  redraw()
  expect player.arrows("E1") == "ne" and player.traces("E1") == "w"
  player.tab.click("Keep")
  redraw()
  expect player.arrows("E1") == "ne" and player.traces("E1") == ""
}

test "a screen reader is told what a trial's marks show" {
  player = Player()
  player.tap("B2", :north)
  player.tab.click("Pencil")
  player.tap("D1", :north)
  player.suppose("C2", :south)
  player.tap("E1", :west)
  press_all(player, "up right up up p a d")
  for (keys, told) in [
    ("", "D1 has arrows: south. Rubbed out in the trial: east, west."),
    ("right", "E1 has a duck facing west. It was placed in the trial."),
    (
      "down left left",
      "C2 has a duck facing south. It's the supposed duck, and can't be lifted or turned.",
    ),
    (
      "left",
      "B2 has a duck facing north. It's from before the trial, and can't be lifted or turned.",
    ),
    ("left", "A2 has arrows: north, east, south, west."),
    (
      "down down right right",
      "The pad at C4 wants 1 arm and has 0. The trial has reached a dead end here.",
    ),
    ("k", "The pad at C4 wants 1 arm and has 0."),
  ] {
    press_all(player, keys)
    expect spoken(player) == told
  }
}

test "a trial can be begun and kept by keys alone" {
  set_time_limit(120s)
  player = Player()
  press_all(player, "t up right d left left up up x")
  expect player.is_in_trial()
  player.tab.press("k")
  expect player.changes() == "A2 ne, C2 nw, D3 duck east" and not player.is_in_trial()
  player.tab.press("h")
  expect player.tab.is_visible("Why?")
  press_all(player, "down down right right")
  expect spoken(player) == "D3 has a duck facing east."
  player.tab.press("x")
  expect player.tally() == "0 of 3 ducks"
}

test "the keys that end a trial do nothing outside one" {
  player = Player()
  player.tab.click("Hint")
  before = player.tab.screen()
  press_all(player, "k b r")
  expect player.tab.screen() == before
}

test "Start over ends a trial and clears the pond, and can be undone" {
  player = Player()
  player.tap("B2", :north)
  player.suppose("D3", :east)
  player.tab.click("Start over")
  expect player.tally() == "0 of 3 ducks" and not player.is_in_trial()
  player.tab.click("Undo")
  player.tab.click("Take back")
  expect player.changes() == "B2 duck north"
}
