# Wakes on the Pond

A logic puzzle on a canvas. Ducks are hiding on a pond, and each trails a V of ripples along the two diagonals behind it. A lily pad counts the arms that cross it, and reeds stop an arm short. Place every duck, facing the right way, and the flock swims off.

It's written in Stet, whose pages are experimental. It has only been tried in Chromium.

    stet run --watch    # serves the page, and prints its address
    stet prove          # proves the claims
    stet test           # runs the tests, which need Node 22.15 and Chromium
    stet release        # writes the site to site/dist

## Playing

- **Tap one of a cell's four arrows** to place a duck facing that way, or drag the way that it should face. Tap a duck to lift it.
- **Rub out arrows** with the pencil or a right click. Tapping a full pad, such as a 0, rubs out all that would reach it. Pointing at any pad lights them.
- **Hint** names two pads whose arms need the same source, or a count or a mistake to look at. Press it again for the reason, and once more to make the move.
- **By keyboard,** the arrows move, W, A, S and D choose a heading, X taps, P swaps tools and H hints.

Puddles and ponds only need ripples traced back. Lakes also need two clues compared, and marshes need a "what if". Each pond has an address to share, such as `#lake-12`, and the browser keeps your notes on it.

## The rules

1. Every pad's number is the exact count of arms that reach it.
2. No arm passes through reeds.
3. No duck could be moved or turned without changing a clue.

The brief left these open. Ducks face north, east, south or west, and sit on open water, one to a cell. An arm passes under pads and other ducks, and between reeds that only touch its corners. The number of ducks counts as a clue.

## What's proved

The claims rest on `arm_reaches`, `is_open` and `is_answer` in site/src/pond.stet, and `steps_to` in grid.stet. Those define the rules, and are tested against a separate plain model.

- Every puzzle has a flock that gives each pad exactly its number, and no other flock of that size does, however many ducks are moved or turned. These are claims on the type `Puzzle`, which is all that the generator can return. It gets one by solving a pond from its clues, with steps that are proved to lose no answer. The counts are then checked, for every pond, and a pond that fails is thrown away.
- The list of cells in an arm has no gap and no reeds, and has just the cells that the pads count it in. Drawing the arm at that length is only tested.
- The test for a win passes exactly when the placed ducks are an answer.
- A hint's conclusion is true: a duck that it places is in the answer, and a duck or an arrow that it removes isn't. Its words and its marks are only tested.
- Two ducks never share a cell. A player's move, or loading a damaged save, never puts one on a pad or in reeds, or adds one too many. A move that's refused changes nothing.

## What's only tested

- That the generator finds a pond at all, and that it suits its level. For the three smaller levels, some ponds are also solved by trying every flock.
- That there's always a hint, and that hints alone finish a pond, even from muddled notes.
- That each move does what it should, and that notes are saved and read back.
- That the swimming flock keeps off the bank and out of the reeds. The trails that it leaves then are only decoration, and reeds don't stop them.
- The page: mouse, touch, keys, undo, links, two tabs, full storage and a phone's screen. The tests read pads, digits, beads, ducks, wakes, arrows and hints back from the canvas's pixels.

## The code, in site/src

| | |
|-|-|
| The rules | grid, pond, notes, moves |
| Solving and making ponds | needs, deduction, puzzle, generator, hints |
| Other plain code | gesture, journal, layout, lesson, wording, swim |
| The page's state | game, pointer, keyboard, hinting |
| Views and drawing | app, board, panel, help, and paint/ |

Saves and links name a pond by its number. So a change to the generator, or to what the solver can solve, changes the ponds that they refer to. A test pins one pond, to give warning of that.

The page uses Stet's look, tabs, dialog, tooltips, shortcuts, icons and extra/undo. It leaves out toasts, since messages have a place of their own beside the pond, and menus, since the four levels fit as tabs.
