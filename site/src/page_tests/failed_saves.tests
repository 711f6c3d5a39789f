// The warning that a save has failed.
import random
import test_tabs { css, wait }
import ../grid { Heading }
import ../pond_names { PondName }
import ../sketches { cell_at, names }
import ./helpers/model_pond { ModelPond, toggled }
import ./helpers/playing { Player, press_all, settle, unsaved_warning }
import ./helpers/saves { play_elsewhere, saved_marks }

with test_tabs

test "a pond can be played when nothing can be saved" {
  player = Player()
  player.tab.set_storage_full(true)
  player.solve_first_puddle()
  expect player.tab.is_visible("You found the flock!")
}

test "a failed save is reported until one succeeds, which saves the missed moves too" {
  set_time_limit(120s)
  player = Player()
  player.tap("D3", :east)
  player.tab.set_storage_full(true)
  expect not player.is_told_of_failed_save()
  buttons = player.tab.texts(css("button"))
  player.tap("B2", :north)
  expect player.is_told_of_failed_save() and player.tab.texts(css("button")) == buttons
  player.tab.click("Pencil")
  player.tap("A2", :north)
  expect player.is_told_of_failed_save()

  player.tab.set_storage_full(false)
  player.tap("A2", :east)
  expect not player.is_told_of_failed_save()
  player.tab.reload()
  settle()
  expect player.bill("B2") == :north and player.bill("D3") == :east and player.arrows("A2") == "sw"
}

// Does what someone might to be rid of a notice. Stet's own notice of a failed save has a Dismiss
// button, so the page turns that notice off, and it mustn't come back.
fn wave_away(player: Player) {
  expect not player.tab.is_visible("Dismiss")
  player.tab.press("escape")
}

test "a win that isn't saved is never shown without the warning" {
  set_time_limit(120s)
  player = Player()
  player.tab.set_storage_full(true)
  player.tap("B2", :north)
  wave_away(player)
  player.tap("D3", :east)
  player.tap("B4", :west)
  expect player.tab.is_visible("1 solved") and player.is_told_of_failed_save()
}

type SavingDeed = mark | undo | look_away | mark_elsewhere | fill_or_free | wave_away | reload

// This tab marks Puddle 1 while another marks Puddle 2.
test "whenever a reload would lose a move, the page is saying so" {
  set_time_limit(120s)
  player = Player()
  player.tab.set_frame_rate(1)
  player.tab.click("Pencil")
  var own = ModelPond { name: PondName {} }
  var other = ModelPond { name: PondName { number: 2 } }
  var is_full = true, spare_arrows = cell_at("E1").ducks().reversed()
  player.tab.set_storage_full(is_full)

  // A tab with unsaved moves won't save over another tab's later work, until it's reloaded.
  var is_overtaken = false
  var rng = random.new(each(0..6))
  var deeds = (SavingDeed.all[..] + [SavingDeed.mark, SavingDeed.mark]).flat_map(deed => [deed; 3])
  rng.shuffle(edit deeds)
  for deed in deeds {
    marks_before = copy own.marks
    was_told = player.is_told_of_failed_save()
    match deed {
      :mark => {
        heading = Heading.all[rng.below(4)]
        player.tap("C2", heading)
        own.step_to(toggled(own.marks, "C2 {heading.name}"))
      }
      :undo => {
        player.tab.press("ctrl+z")
        if own.earlier.pop() is some(marks) { own.marks = marks }
      }
      :look_away => for button in ["Next pond", "Previous pond"] { player.tab.click(button) }
      :mark_elsewhere => {
        arrow = spare_arrows.remove(0)
        play_elsewhere(player, other.name, :toggle_arrow(arrow), is_heard: rng.below(2) == 0)
        other.marks = toggled(other.marks, names([arrow])[0])
        if was_told { is_overtaken = true }
      }
      :fill_or_free => {
        is_full = not is_full
        player.tab.set_storage_full(is_full)
      }
      :wave_away => {
        wave_away(player)
        wait(15s)
        expect player.is_told_of_failed_save() == was_told
      }
      :reload => {
        player.tab.reload()
        player.tab.click("Pencil")
        own = ModelPond { name: own.name, marks: saved_marks(player, own.name) }
        is_overtaken = false
      }
    }

    is_saved = saved_marks(player, own.name) == own.marks
    expect is_saved or player.is_told_of_failed_save()
    expect saved_marks(player, other.name) == other.marks
    if is_overtaken {
      expect player.is_told_of_failed_save()
    } else if not is_full and (deed == :look_away or own.marks != marks_before) {
      expect is_saved and not player.is_told_of_failed_save()
    }
  }
}

test "the warning of a failed save shows beside the pond, and covers and shifts none of it" {
  set_time_limit(120s)
  (width, height) = each((320, 568), (390, 800), (600, 900), (740, 360), (800, 600), (1280, 720))
  player = Player.on_touch_screen(width, height)
  still_parts = css("#pond, .pager button")
  places = player.tab.bounding_boxes(still_parts)
  player.tab.set_storage_full(true)
  for keys in ["up right d", "t left up s", "b left w down down a"] {
    press_all(player, keys)
    player.tab.scroll_by(css(".pager"), 0.0, -1000.0)
    wait(1s)
    warning = player.tab.bounding_box(css("p", text: unsaved_warning))
    expect warning.y >= 0.0 and warning.y + warning.height <= F64(height)
    expect not player.tab.bounding_boxes(css("#pond, button")).any(box => box.overlaps(warning))
    expect player.tab.bounding_boxes(still_parts) == places
  }

  expect player.tab.is_visible("You found the flock!")
}
