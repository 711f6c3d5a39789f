// Undo, Redo and Start over. test/long_undo.py has the limit of 1,000 moves.
import random
import test_tabs
import ../grid { Heading }
import ../pond_names { PondName }
import ../sketches { cell_at, names }
import ./helpers/model_pond { ModelPond, toggled }
import ./helpers/playing { Player, press_all, spoken }
import ./helpers/saves { play_elsewhere, saved_marks }

with test_tabs

test "moves and starting over can be undone and redone" {
  player = Player()
  expect ["Undo", "Redo", "Start over"].all(button => player.tab.is_disabled(button))
  player.tap("B2", :north)
  player.tap("B4", :east)
  player.tab.click("Start over")
  expect player.tally() == "0 of 3 ducks"
  player.tab.click("Undo")
  player.tab.click("Undo")
  expect player.tally() == "1 of 3 ducks"
  player.tab.click("Redo")
  expect player.tally() == "2 of 3 ducks"

  // One pond's moves mean nothing on another.
  player.tab.click("Lake")
  expect player.tab.is_disabled("Undo") and player.tab.is_disabled("Redo")
}

test "placing a duck just as it already sits is no move to undo" {
  player = Player()
  player.tap("D3", :east)
  player.tap("B4", :west)
  press_all(player, "right right d")
  expect spoken(player) == "D3 has a duck facing east."
  player.tab.click("Undo")
  expect player.tally() == "1 of 3 ducks"
}

test "starting over can still be undone after a look at another pond" {
  player = Player()
  player.tap("B2", :north)
  player.tab.click("Start over")
  player.tab.click("Next pond")
  player.tab.back()
  player.tab.press("ctrl+z")
  expect player.tally() == "1 of 3 ducks"
}

test "starting over can still be undone after another tab opens" {
  player = Player()
  player.tap("B2", :north)
  player.tab.click("Start over")
  _ = Player(address: each("/#puddle-1", "/#puddle-2"))
  player.tab.press("ctrl+z")
  expect player.tally() == "1 of 3 ducks"
}

test "two tabs share a pond, and neither undoes the other's work" {
  (first, second) = (Player(), Player())
  first.tap("B2", :north)
  second.tap("D3", :east)
  expect first.tally() == "2 of 3 ducks" and first.tab.is_disabled("Undo")
  second.tab.click("Lake")
  expect first.tab.is_visible("Puddle 1")
}

type Deed = mark | start_over | undo | redo | change_pond | mark_elsewhere

test "each pond's moves can be undone until another tab changes that pond" {
  set_time_limit(120s)
  player = Player()
  player.tab.set_frame_rate(1)
  player.tab.click("Pencil")
  var ponds = [1, 2].map(number => ModelPond { name: PondName { number } }), showing = 0
  var rng = random.new(each(0..8))
  var spare_arrows = ["E1", "B4", "D5"].flat_map(cell => cell_at(cell).ducks())
  var deeds = (Deed.all[..] + [Deed.mark]).flat_map(deed => [deed; 6])
  rng.shuffle(edit deeds)
  for deed in deeds {
    edit model = ponds[if deed == :mark_elsewhere { rng.below(2) } else { showing }]
    match deed {
      :mark => {
        heading = Heading.all[rng.below(4)]
        player.tap("C2", heading)
        model.step_to(toggled(model.marks, "C2 {heading.name}"))
      }
      :start_over => if player.tab.is_enabled("Start over") {
        player.tab.click("Start over")
        model.step_to([])
      }
      :undo => {
        player.tab.press("ctrl+z")
        if model.earlier.pop() is some(marks) { model.later.push(replace(edit model.marks, marks)) }
      }
      :redo => {
        player.tab.press("ctrl+shift+z")
        if model.later.pop() is some(marks) { model.earlier.push(replace(edit model.marks, marks)) }
      }
      :change_pond => {
        player.tab.click(["Next pond", "Previous pond"][showing])
        showing = 1 - showing
      }
      :mark_elsewhere => {
        arrow = spare_arrows.remove(0)
        play_elsewhere(player, model.name, :toggle_arrow(arrow))
        model = ModelPond { name: model.name, marks: toggled(model.marks, names([arrow])[0]) }
      }
    }

    for expected in ponds { expect saved_marks(player, expected.name) == expected.marks }
    expect player.tab.is_disabled("Undo") == ponds[showing].earlier.is_empty()
    expect player.tab.is_disabled("Redo") == ponds[showing].later.is_empty()
  }
}
