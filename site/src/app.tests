// The page as a whole. Each of its rules is tested in page_tests/, in the file for its subject.
import test_tabs
import ./grid { Heading }
import ./page_tests/helpers/playing { Player, settle }
import ./page_tests/helpers/reading { is_gold }

with test_tabs

test "README's example solves Puddle 1" {
  set_time_limit(120s)
  player = Player()
  for zero in ["A1", "C1", "B3", "E4", "A5"] { player.tap(zero, :north) }
  for (pad, cell, heading) in [("C4", "D3", Heading.east), ("E5", "B2", Heading.north)] {
    player.point(pad, :north)
    settle()
    expect player.reader().lit(is_gold) == ["{cell} {heading.name}"]
    player.tap(cell, heading)
  }

  settle()
  expect player.cells_where(cell => player.plant(cell) == "waiting") == "C3 C5"
  player.tap("B4", :west)
  expect player.tab.is_visible("You found the flock!") and player.tab.is_visible("On to Puddle 2")
}

test "random clicks and keys never break the page" {
  set_time_limit(120s)
  Player().tab.run_random_steps(60)
}
