# Wakes on the Pond

A logic puzzle on a canvas. Ducks are hiding on a pond, and each trails a V of ripples along the two diagonals behind it. A lily pad counts the arms that cross it, and reeds stop an arm short. Place every duck, facing the right way, and the flock swims off.

It's written in Stet, whose pages are experimental. It has only been tried in Chromium.

    stet run --watch    # serves the page, and prints its address
    stet prove          # proves the claims
    stet test           # runs the tests, which need Node 22.15 and Chromium
    stet test --scripts # also runs test/layouts.py, which needs Python 3.10
    stet release        # writes the site to site/dist

## Open question

**Is it right that Rule out leaves some twins?** It was asked to rub out every twin, but a twin can be a real duck. In a fresh Pond 10, E2 north fails only because it takes the cell that D1's duck needs, and its twin, E4 south, is in the flock. So a twin stays unless the trial rules it out too, as [Trials](#trials) says. In a sample of 370 ponds, about one twin in a hundred stayed, and most of those weren't real. Sparing just the real ones would mean looking at the hidden flock, and would give them away.

## Playing

- **Tap one of a cell's four arrows** to place a duck facing that way, or drag the way that it should face. Tap a duck to lift it.
- **Rub out arrows** with the pencil or a right click. Tapping a full pad, such as a 0, rubs out all that would reach it. Pointing at any pad lights them. A red pad, which has too many arms, refuses a tap until a duck is lifted or turned.
- **Hint** names two pads whose arms need the same source, or a count or a mistake to look at. Press it again for the reason, and once more to make the move.
- **What if** supposes a duck, and begins a trial. Play on, and then **Keep** the trial's work, **Take back** all of it, or **Rule out** the supposed duck and its twins once it has led to a dead end.
- **By keyboard,** the arrows move, W, A, S and D choose a heading, X taps, P swaps the duck and the pencil, and H hints. T chooses What if, and K, B and R end a trial. The swimming flock follows the cursor, as it does the pointer.

Puddles and ponds only need ripples traced back. Lakes also need two clues compared, and marshes need a "what if". Each pond has an address to share, such as `#lake-12`, and the browser keeps your notes on it. Each has its own Undo, which lasts until the page is reloaded or another tab changes that pond.

## The rules

1. Every pad's number is the exact count of arms that reach it.
2. No arm passes through reeds.
3. No duck could be moved or turned without changing a clue.

The brief left these open. Ducks face north, east, south or west, and sit on open water, one to a cell. An arm passes under pads and other ducks, and between reeds that only touch its corners. The number of ducks counts as a clue.

## Rules and limits of play

- **Start over** doesn't ask first. It can be undone, but not after a reload.
- **A "what if" reason** names just what leaves its clue short. That's each pad that the supposed duck would fill and that shuts out a gold arrow in some other cell, and the duck's own cell if another gold arrow is in it.
- **A letter key** goes by the Latin letter that it types, with or without Ctrl. One that types any other letter, or a combining mark as in Thai, acts as the key in its position on a US keyboard. A key that types punctuation does nothing, and that includes W's on a Hebrew layout. Nor does one that types two letters, as B's does on some Arabic layouts, so there a trial is taken back by its button.
- **"Put back"** restores all four arrows in its cell, since restoring one would give the heading away.
- **Ponds may repeat,** as Puddle 47 does Puddle 44. Every address keeps its pond.
- **A sheet that can't be read** costs only its own pond's notes and solved mark. If two sheets have one name, the first that can be read is kept. A journal that can't be read at all, such as one that isn't JSON, is set aside as `journal.unread`. Either way the page says so, until the next move or change of pond, though a reload may end that sooner. A damaged list of recent ponds is forgotten without a warning, since it costs no work.
- **Saving has two limits.** A killed browser may lose its last minute of moves, and two tabs that save at the same instant may lose one.

## Trials

- **Beginning.** Choosing an arrow with What if places the supposed duck and selects the Duck tool. It's refused in a cell that has a duck, when the notes are already at a dead end, and in a trial, and then What if stays selected. An arrow that was rubbed out can be supposed, just as a duck can be placed on it.
- **In a trial,** the supposed duck and earlier ducks can't be lifted or turned, arrows that were rubbed out earlier can't be put back, and Hint is off. Each refusal says why. The supposed duck has a ring and a question mark, the trial's other ducks have a dashed ring, and earlier ducks have a padlock. Arrows rubbed out in the trial leave a faint trace.
- **Ending.** Take back leaves exactly the ducks and arrows from before the trial. Rule out does too, but for the arrows of the supposed duck and its twins, and if the earlier notes were right, none of those is a real duck's. Finding the flock keeps the trial, even if the supposed duck is the last one. Start over ends it, and clears the pond. Beginning and ending are each one move to undo.
- **A dead end** is a pad with too many arms, a pad that needs more arms than there are ducks left, or a clue with fewer fitting arrows than it needs. A clue is a pad or the number of ducks, and an arrow fits if it's showing and its wake crosses no full pad. A clue with exactly as many as it needs forces them.
- **Rule out has to be earned.** The page starts from the earlier notes and the supposed duck, and adds the trial's other ducks as each becomes forced, in any order. It ignores unforced ducks and what the trial rubbed out, adds no ducks of its own, and never looks at the hidden flock. At the first dead end it names the forced ducks and one failing clue, whose counts leave out any other trial ducks. It marks that pad, or the count of ducks.
- **Twins** are arrows whose wakes reach exactly the same pads, and an arrow that reaches no pad has none. Rule out goes by the earlier notes. So a twin counts even if the trial rubbed it out or put a duck on it, but not if it was rubbed out earlier or lies under an earlier duck. A hint's "what if" still rubs out one arrow.
- **A twin goes only if the trial rules it out too.** The page supposes the twin instead, and follows the same ducks by the same rule. That always reaches a dead end, unless the trial's came from the supposed duck taking up its cell. While Rule out is allowed, the message says how many twins will go, if any will, even after a refusal.
- **A trial is saved with its pond,** beside the earlier notes. So a tab that still runs a page from before trials shows the earlier notes, and its next save takes every trial back. A saved trial that doesn't build on its earlier notes is dropped without a warning, as a saved duck on a pad is. A tab that missed a save only ends the trial that it was showing.

## What's proved

The claims rest on `contains`, `is_open`, `arm_reaches`, `wake_reaches` and `is_answer` in site/src/pond.stet, on `missing` and `duck_at` in notes.stet, on `is_at_dead_end` and `is_forced` in dead_ends.stet, on `has_twin` in trials.stet, and on the table of headings in grid.stet. Those define the rules, so a slip in one would change the claims too. Tests compare the counts, answers and hints that they lead to with a separate plain model.

| | Proved | Where the proof stops, and tests take over |
|-|-|-|
| Puzzles | Every puzzle has a flock that gives each pad exactly its number, and no other flock of that size does, however many ducks are moved or turned. | That the generator finds a puzzle at all. For the three smaller levels, some ponds are also solved by trying every flock. |
| Levels | A pond has its level's size and ducks, and no pad on the bank or in reeds. The solver can't finish a lake or a marsh with only the easier steps. | How many reeds it has, and that its number always gives the same pond. |
| Arms | An arm skips no cell, has no reeds, and has just the cells where a pad would count it. The length that it's drawn at, solid or dotted, ends no later than the near corner of any reeds. When the swimming flock's trails are drawn, none of their ripples is left out. | Which ducks get a wake, which way a solid arm points, and that its ripples keep to that length. The shape of a trail's ripple, and that it stops at reeds. |
| Pads | Whenever the pads are drawn, each has its own number written on it. | That they're drawn, and in their cells, and their beads, colors and flowers. |
| Winning | The test for a win passes exactly when the placed ducks are an answer. | That the page then says so, and the flock swims. |
| Hints | A hint's conclusion is true, and so are the counts and arrows that it reasons from. It never marks a real duck's arrow in coral or with a cross. Its move changes just the ducks and arrows that it's about, and never places a wrong duck, lifts a right one or rubs out a right arrow. The causes that are found for a "what if" are enough to leave its clue short, and each of their pads is one that the supposed duck would fill and that a gold arrow in another cell reaches. | Its words, including how those causes are worded, and its other marks. That there's always a hint, and that hints alone finish a pond, even from muddled notes. |
| Moves | A move changes just the ducks and arrows that it should, and is refused just when it's against the rules, in which case it changes nothing. None puts a duck on a pad or in reeds, puts two in a cell, or adds one too many. Tapping a pad changes the notes only when it has exactly its number of arms, and while they're right, it keeps them right. | Turning a tap or a key into a move, the reason given for a refusal, and undo. |
| Trials | A trial remembers the notes that it began from, and no move changes them, or ends it without a win. It always has the supposed duck and the earlier ducks, and no arrow that was rubbed out earlier. Take back leaves exactly the earlier notes, Keep leaves the trial's, and Rule out leaves the earlier notes without the supposed arrow and the twins that were found to fail. It changes no other arrow. If the earlier notes were right, Rule out never rubs out a real duck's arrow. | That each button and key asks for its ending, that Hint is off, Start over, undo, and how a trial is drawn and spoken. |
| Dead ends | A dead end is found just when the notes are at one, and never in right notes. Its clue does fail, with the counts that are given. A duck is found to be forced just when it is. Rule out is allowed if the supposed duck alone leads to a dead end, and the forced ducks that are reported are all the player's. | Following a chain of forced ducks: that Rule out is allowed just when some order of them reaches a dead end, and that the clue which is named fails there. Its words and marks. |
| Twins | Only twins of the supposed duck go with it, and only those that were showing before the trial. Each of those goes if it alone leads to a dead end. If the earlier notes were right, none that goes is a real duck. | Which twins go when it takes forced ducks to reach their dead end, and the count in the message. |
| Saves | Notes that are written to the journal read back with the same ducks and arrows, and so do a trial's supposed duck and earlier notes. They leave its other sheets alone. Noting which pond is open changes no sheet. A pond is marked as solved just when an answer has been written for it. Even a damaged journal never puts a duck where a move couldn't. No control saves notes without first asking to catch up with other tabs. | The journal's trip through JSON and the browser's storage, that damage costs no other sheet, that catching up gives a move the newest notes to start from, the names of its sheets, and adding up the solved ponds. |

The first row is claimed on the type `Puzzle`, which is all that the generator can return. That there's no second answer follows from solving the pond by steps that are proved to lose none. **That the counts are exact is checked at run time,** for every pond, and a pond that fails is thrown away.

The proofs about drawing and about the controls assume that Stet's experimental model of a page is right.

## How the rest is tested

- **The canvas** is read back from its pixels, in board.tests: all the digits, beads and reeds of a pond at each level, whole wakes of ducks, previews and hints, and a hint's marks. Digits are known by their shapes, which has only been tried with DejaVu Sans.
- **A hint's words and marks** are worked out again from the plain model, in tutor.tests, for each hint on the way through random ponds and notes. What a "what if" names has to be enough, by itself, to leave its clue short.
- **Rule out** is compared with the plain model, which tries every order of a trial's ducks, on random trials at each level. So are the twins that it takes, and a twin may only stay if the dead end needs the supposed duck's cell. Pond 10 and Lake 1 each have a real twin that has to stay. In Marshes 1 to 12, a trial makes each "what if" step that a hint would.
- **Trials** are played on the page by mouse and keys, with undo, reloads and two tabs. Their rings, badges and traces are read back from the canvas, and their longest messages have to fit a screen of 390 by 800.
- **The swimming flock** keeps off the bank and out of the reeds. On random ponds, each ripple of its trails ends where it meets a clump of reeds. Puddle 1's trails are read back from the canvas, where each fresh ripple in open water has to be in its place, and none in either clump.
- **Undo** is compared with a plain model, over shuffled sessions on two ponds that another tab is changing.
- **Damaged saves** are generated, and each sheet that's left whole has to read back. The warning is checked on opening, after another tab's save, and in a tab that missed one.
- **Other keyboard layouts** are played on the built page by test/layouts.py, since a page test can't give a key's position. The key that types two letters is sent as a scripted event, since Chromium can't be made to press it.
- **The page** is played by mouse, touch and keys, with undo, links, two tabs, a tab that missed a save, full or damaged storage, and a phone's screen.

## The code, in site/src

| | |
|-|-|
| The rules | grid, pond, notes, moves, dead_ends, trials |
| Solving and making ponds | needs, deduction, puzzle, generator, hints |
| Other plain code | gesture, journal, layout, lesson, wording, swim |
| The page's state | game, pointer, keyboard, hinting |
| Views and drawing | app, board, panel, help, and paint/ |

Saves and links name a pond by its number. So a change to the generator, or to what the solver can solve, changes the ponds that they refer to. To give warning of that, tests pin the first 200 puddles and ponds, 100 lakes and 40 marshes, and the last of each.

The page uses Stet's look, tabs, dialog, tooltips, shortcuts, icons and extra/undo. It leaves out toasts, since messages have a place of their own beside the pond, and menus, since the four levels fit as tabs.
