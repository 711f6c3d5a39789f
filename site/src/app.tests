// The page opens on Puddle 1, whose ducks are at B2 facing north, D3 east and B4 west.
//
//       A B C D E
//     1 0 1 0 . .
//     2 . . . # #
//     3 1 0 2 . .
//     4 . . 1 1 0
//     5 0 1 1 . 1
import test_tabs { open_tab, wait }
import ./playing { Player }

with test_tabs

test "the pond's pads and reeds are drawn in their cells" {
  player = Player { tab: open_tab("/") }
  wait(50ms)
  expect ["A1", "B1", "A2", "D2", "E4"].map(cell => player.plant(cell))
    == ["full", "waiting", "nothing", "reeds", "full"]
}
