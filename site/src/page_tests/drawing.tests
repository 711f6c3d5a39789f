// How the pads, reeds, ducks and wakes are drawn.
import test_tabs { css }
import ../generator { Level }
import ../model
import ../sketches { duck_at, rows_of }
import ./helpers/playing { Player, redraw, settle }
import ./helpers/reading { Reader }

with test_tabs

test "the pond's pads and reeds are drawn in their cells" {
  player = Player()
  settle()
  expect player.cells_where(cell => player.plant(cell) == "waiting") == "B1 A3 C3 C4 D4 B5 C5 E5"
  expect ["A1", "A2", "D2", "E4"].map(cell => player.plant(cell))
    == ["full", "nothing", "reeds", "full"]
  expect player.tally() == "0 of 3 ducks"
}

// Between them, these have every number from 0 to 5.
test "each level's clues are drawn as the generator made them" {
  set_time_limit(120s)
  (level, number) = each((Level.puddle, 5), (Level.pond, 21), (Level.lake, 178), (Level.marsh, 22))
  pond = generator.generate(level, number).pond
  player = Player.without_motion("/#{level.name}-{number}", pond.size)
  redraw()
  expect player.reader().clues().join(" ") == rows_of(pond)
  expect player.reader().beads().join(" ") == rows_of(pond)
}

test "a pad shows its own number, however many arms have reached it" {
  player = Player()
  player.tap("B2", :north)
  settle()
  expect ["A1", "B1", "C3", "D4"].map(cell => player.digit(cell)) == [0, 1, 2, 1]
}

test "a pad fills a bead for each arm, and keeps its number even when it has too many" {
  set_time_limit(120s)
  player = Player.without_motion("/#lake-178", 7)
  pond = generator.generate(:lake, 178).pond
  flock = [
    duck_at("A2", :west),
    duck_at("D3", :east),
    duck_at("E2", :north),
    duck_at("F1", :north),
    duck_at("C2", :south),
  ]
  for duck in flock { player.tap(duck.cell.name(), duck.heading) }
  redraw()

  var arrived = copy pond
  for at, arms in model.counts(pond, flock) { arrived.pads[at].number = arms }
  expect player.reader().filled_beads().join(" ") == rows_of(arrived)
  expect player.reader().clues().join(" ") == rows_of(pond)
  expect ["B1", "G2", "C4"].map(cell => player.plant(cell)) == ["flooded", "full", "waiting"]
}

test "a pad with too many arms turns red until the duck is lifted" {
  player = Player()
  player.tap("B2", :east)
  settle()
  expect player.plant("A1") == "flooded"
  expect player.message() == "Too many ripples! The pad at A1 wants 0 arms and has 1."
  player.tap("B2", :west)
  settle()
  expect player.plant("A1") == "full" and player.bill("B2") is none
  expect player.tally() == "0 of 3 ducks"
}

test "a pad loses its flower when it gets an arm too many" {
  player = Player()
  player.tap("B2", :north)
  settle()
  expect player.color("D4", 0.25, -0.25).r == 255
  player.tap("E3", :north)
  settle()
  expect player.plant("D4") == "flooded" and player.color("D4", 0.25, -0.25).r < 255
}

test "a duck faces the arrow that was tapped, and fills the pads behind it" {
  player = Player()
  player.tap("B2", :north)
  settle()
  expect player.bill("B2") == :north and player.tally() == "1 of 3 ducks"
  expect ["A3", "C3", "D4", "E5"].map(cell => player.plant(cell))
    == ["full", "waiting", "full", "full"]
  expect player.message()
    == "5 pads are still waiting for ripples. Tap a full pad to rub out the arrows that would send it more."

  // The first of C3's two beads is filled, and only a full pad has a flower.
  expect player.color("C3", -0.052, 0.24).g < 100 and player.color("C3", 0.052, 0.24).g > 200
  expect player.color("D4", 0.25, -0.25).r == 255 and player.color("C3", 0.25, -0.25).r < 230
}

test "an arm is drawn under pads as far as the bank, but stops at reeds" {
  player = Player()
  player.tap("B4", :west)
  settle()
  expect player.color("C3", 0.36, -0.36).a > 55 and player.color("C5", 0.36, 0.36).a > 55
  expect player.color("E1", 0.0, 0.0).a < 55 and player.color("A3", 0.36, 0.36).a < 55
}

// In Pond 1, the reeds at C2 stop one arm of a duck at E4 facing south after a cell, and one of a
// duck at B1 facing north at once. Their other arms run to the bank.
//
//       A B C D E F
//     1 # . . . . .
//     2 1 0 # 0 . .
//     3 . 1 . 2 . 0
//     4 1 . 2 1 . .
//     5 1 . . . 1 0
//     6 0 . 2 . # 1
test "a placed duck's arms are drawn up to the reeds or the bank, and no further" {
  player = Player(address: "/#pond-1", size: 6)
  player.tap("E4", :south)
  player.tap("B1", :north)
  player.tap("B5", :west)
  player.tap("D6", :east)
  settle()
  expect player.reader().wakes() == [`.n.../`, `/.../.`, `\..X./`, `.\/.s.`, `.w\...`, `..\e..`]
}

test "pointing at an arrow previews its wake, and places nothing" {
  player = Player()
  player.point("C2", :east)
  settle()

  // The seventh dot of each arm is 0.51 cells along each way.
  expect player.color("C2", -0.513, -0.513).a > 200 and player.color("C2", -0.513, 0.513).a > 200
  expect player.color("C2", 0.513, -0.513).a < 100 and player.tally() == "0 of 3 ducks"
}

test "a preview's dotted arms stop at reeds, with any tool" {
  set_time_limit(120s)
  player = Player.without_motion("/#pond-1", 6)
  player.tab.click(each("Duck", "Pencil", "What if"))
  player.point("E4", :south)
  redraw()
  expect player.reader().dotted_wakes(color => color.a > 55)
    == [`......`, `......`, `...\./`, `....s.`, `......`, `......`]
  player.point("B1", :north)
  redraw()
  expect player.reader().dotted_wakes(color => color.a > 55)
    == [`.n....`, `/.....`, `......`, `......`, `......`, `......`]
}

test "the example's arms and numbers keep the rules" {
  tab = Player.without_motion("/", 5).tab
  canvas = css(".example canvas")
  cell_width = tab.bounding_box(canvas).width / 7.4
  example = Reader { tab, canvas, columns: 7, rows: 4, bank: 0.2 * cell_width, cell_width }
  expect example.clues() == [`.......`, `.......`, `.1...#.`, `1.....0`]
  expect example.wakes() == [`...n...`, `../.\..`, `./.....`, `/......`]
}
