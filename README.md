# Wakes on the Pond

A logic puzzle on a canvas. Ducks are hiding on a pond, and each trails a V of ripples along the two diagonals behind it. A lily pad counts the arms that cross it, and reeds stop an arm short. Place every duck, facing the right way, and the flock swims off.

It's written in Stet, whose pages are experimental. It has only been tried in Chromium.

    stet run --watch    # serves the page, and prints its address
    stet prove          # proves the claims
    stet test           # runs the tests, which need Node 22.15 and Chromium
    stet test --scripts # also runs the scripts in test/, which need Python 3.10
    stet release        # writes the site to site/dist

## Playing

- **Tap one of a cell's four arrows** to place a duck facing that way, or drag the way that it should face. Tap a duck to lift it.
- **Rub out arrows** with the pencil or a right click. Tapping a full pad, such as a 0, rubs out all that would reach it. Pointing at any pad lights them. A red pad, which has too many arms, refuses a tap until a duck is lifted or turned.
- **Hint** names two pads whose arms need the same source, or a count or a mistake to look at. Press it again for the reason, and once more to make the move.
- **What if** supposes a duck, and begins a trial. Play on, and then **Keep** the trial's work, **Take back** all of it, or **Rule out** the supposed duck and its twins once it has led to a dead end.
- **By keyboard,** the arrows move, W, A, S and D choose a heading, X taps, P swaps the duck and the pencil, and H hints. T chooses What if, and K, B and R end a trial. The swimming flock follows the cursor, as it does the pointer.

Puddles and ponds only need ripples traced back. Lakes also need two clues compared, and marshes need a "what if". Each pond has an address to share, such as `#lake-12`, and the browser keeps your notes on it. Each has its own Undo, which lasts until the page is reloaded or another tab changes that pond.

## The rules

1. Every pad's number is the exact count of arms that reach it.
2. No arm passes through reeds.
3. No duck could be moved or turned without changing a clue.

The brief left these open. Ducks face north, east, south or west, and sit on open water, one to a cell. An arm passes under pads and other ducks, and between reeds that only touch its corners. The number of ducks counts as a clue.

## Rules and limits of play

- **Previous pond and Next pond stay where they are** on the screen as pages turn, at any width and however the page is scrolled. So they head the panel, and a scrolled page may end in some blank space.
- **Start over** doesn't ask first. It can be undone, but not after a reload.
- **Undo** goes back 1,000 moves on each pond.
- **A "what if" reason** names just what leaves its clue short. That's each pad that the supposed duck would fill and that shuts out a gold arrow in some other cell, and the duck's own cell if another gold arrow is in it.
- **A letter key** goes by the Latin letter that it types, with or without Ctrl. One that types any other letter, or a combining mark as in Thai, acts as the key in its position on a US keyboard. A key that types punctuation does nothing, and that includes W's on a Hebrew layout, but with Ctrl, a dead key or a sign such as « in Z's position is Undo. A key that types two letters does nothing, as B's does on some Arabic layouts, so there a trial is taken back by its button.
- **"Put back"** restores all four arrows in its cell, since restoring one would give the heading away.
- **Every picture comes back by itself** after the browser resets its graphics.
- **Ponds may repeat,** as Puddle 47 does Puddle 44. Every address keeps its pond.
- **A sheet that can't be read** costs only its own pond's notes and solved mark. If two sheets have one name, the first that can be read is kept. A journal that can't be read at all, such as one that isn't JSON, is set aside as `journal.unread`. Either way the page says so, until the next move or change of pond, though a reload may end that sooner. A damaged list of recent ponds is forgotten without a warning, since it costs no work.
- **Damage that leaves a sheet readable,** such as a misspelled name for its ducks, may lose notes without a warning.
- **While the latest save has failed,** the page says so, under the pager or in the margin of a phone that's on its side. That can't be dismissed. Each move or change of pond tries again, and a save that succeeds includes the missed moves and ends the warning. But if another tab has saved meanwhile, this one won't save over that. It goes on warning until it's reloaded, which loses the missed moves.
- **In a narrow, nearly square window,** such as 700 by 700, the warning of a failed save takes a scroll to see.
- **Saving has two limits.** A killed browser may lose its last minute of moves, and two tabs that save at the same instant may lose one.

## Trials

- **Beginning.** Choosing an arrow with What if places the supposed duck and selects the Duck tool. It's refused in a cell that has a duck, when the notes are already at a dead end, and in a trial, and then What if stays selected. An arrow that was rubbed out can be supposed, just as a duck can be placed on it.
- **In a trial,** the supposed duck and earlier ducks can't be lifted or turned, arrows that were rubbed out earlier can't be put back, and Hint is off. Each refusal says why. The supposed duck has a ring and a question mark, the trial's other ducks have a dashed ring, and earlier ducks have a padlock. Arrows rubbed out in the trial leave a faint trace.
- **Ending.** Take back leaves exactly the ducks and arrows from before the trial. Rule out does too, but for the arrows of the supposed duck and its twins, and if the earlier notes were right, none of those is a real duck's. Finding the flock keeps the trial, even if the supposed duck is the last one. Start over ends it, and clears the pond. Beginning and ending are each one move to undo.
- **A dead end** is a pad with too many arms, a pad that needs more arms than there are ducks left, or a clue with fewer fitting arrows than it needs. A clue is a pad or the number of ducks, and an arrow fits if it's showing and its wake crosses no full pad. A clue with exactly as many as it needs forces them.
- **Rule out has to be earned.** The page starts from the earlier notes and the supposed duck, and adds the trial's other ducks as each becomes forced, in any order. It ignores unforced ducks and what the trial rubbed out, adds no ducks of its own, and never looks at the hidden flock. At the first dead end it names the forced ducks and one failing clue, whose counts leave out any other trial ducks. It marks that pad, or the count of ducks.
- **Rule out trusts the earlier notes,** so after a mistake it can take a real duck's arrow. If they have any duck, or lack any arrow, then each message that says the duck can be ruled out adds "but only if the earlier notes are right". The words are the same whether they're right or wrong.
- **Twins** are arrows whose wakes reach exactly the same pads, and an arrow that reaches no pad has none. Rule out goes by the earlier notes. So a twin counts even if the trial rubbed it out or put a duck on it, but not if it was rubbed out earlier or lies under an earlier duck. A hint's "what if" still rubs out one arrow.
- **A twin goes only if the trial rules it out too.** The page supposes the twin instead, and follows the same ducks by the same rule. That always reaches a dead end, unless the trial's came from the supposed duck taking up its cell. Then the twin stays, since it could be a real duck: in a fresh Pond 10, E2 north fails, and its twin, E4 south, is in the flock. While Rule out is allowed, the message counts just the twins that will go, if any will, even after a refusal.
- **A trial is saved with its pond,** beside the earlier notes. So a tab that still runs a page from before trials shows the earlier notes. It won't save over a trial, and says that it couldn't save. A saved trial that doesn't build on its earlier notes is dropped without a warning, as a saved duck on a pad is. A tab that missed a save only ends the trial that it was showing.

## What's proved

Your *notes* are your ducks and arrows on a pond. They're *right* if they have no wrong duck, and every duck that's still hidden has its arrow. The *journal* is what the browser saves, with a *sheet* for each pond.

The proofs cover the rules behind the page. Unless a row says otherwise, **it's only tested that a tap or a key reaches the right rule, and that the page words and draws the answer correctly.** Undo and Start over are only tested too.

| | Proved | Not proved |
|-|-|-|
| Puzzles | Every puzzle has a flock that gives each pad exactly its number. No other flock of that size does, however many ducks are moved or turned. | That the generator finds a puzzle at all. |
| Levels | A pond has its level's size and ducks, and no pad on the bank or in reeds. The solver can't finish a lake or a marsh with only the easier steps. | That a pond needs no harder step than its level's. How many reeds it has, and that its number always gives the same pond. |
| Arms | An arm skips no cell, crosses no reeds, and covers just the cells where a pad would count it. The length that it's drawn at, solid or dotted, stops at reeds. Drawing the swimming flock's trails skips no ripple. | Which ducks get a wake, which way a solid arm points, and that its ripples keep to that length. The shape of a trail, and that it stops at reeds. |
| Pads | Whenever the pads are drawn, each has its own number written on it. | That they're drawn, and in their cells. Their beads, colors and flowers. |
| Winning | The test for a win passes just when the placed ducks solve the pond. | |
| Hints | A hint's conclusion is true, and so are the counts and arrows that it reasons from. It never picks a real duck's arrow to reject or cross out. Its move changes just what it's about, and never places a wrong duck, lifts a right one or rubs out a right arrow. | That there's always a hint, and that hints alone finish a pond. That a hint is dropped once it's out of date. |
| "What if" hints | The causes that a hint finds are enough to leave its clue short. Each pad that it blames would be filled by the supposed duck, and would shut out a gold arrow in another cell. | |
| Moves | A move changes just the ducks and arrows that it should. It's refused just when it's against the rules, and then changes nothing. None puts a duck on a pad or in reeds, puts two in a cell, or adds one too many. Only a pad with exactly its number of arms rubs out arrows, and it keeps right notes right. | The reason given for a refusal. |
| Trials | A trial always has the supposed duck and the earlier ducks, and no arrow that was rubbed out earlier. No move on the pond changes the earlier notes, or ends the trial without a win. Take back leaves exactly the earlier notes, and Keep leaves the trial's. | That Hint is off. |
| Dead ends | The test for a dead end passes just when the notes are at one, and never for right notes. The test for a forced duck is exact too. | That a trial's message is true: that the clue it names fails, with those counts, and that the ducks it names are forced. |
| Rule out | It leaves the earlier notes, and takes only the arrows of the supposed duck and its twins. If the earlier notes were right, it never takes a real duck's arrow. It's allowed if the supposed duck alone leads to a dead end, and the page adds no ducks of its own. | That it's refused until it's earned, and allowed once forced ducks reach a dead end. |
| The warning about earlier notes | A dead end counts as resting on earlier notes just when they have a duck or lack an arrow, right or wrong. When it doesn't, neither the supposed duck nor a twin that goes is a real duck. | That the message then has the warning's words. |
| Twins | A twin goes only if it was showing before the trial. Such a twin always goes if it would lead to a dead end by itself. | Which other twins go, and the count in the message. |
| Saves | Notes and trials read back from the journal as they were written. Writing one sheet leaves the others alone, and opening a pond changes none. A pond is marked as solved just when its answer has been written. Even a damaged journal never puts a duck where a move couldn't. Every control asks to catch up with other tabs before it saves notes. | The journal's trip through JSON and the browser's storage, and that each pond has a sheet of its own. That damage costs no other sheet, and that catching up gets the newest notes. The count of solved ponds. |

**That a puzzle's counts are exact is checked at run time,** for every pond, and a pond that fails is thrown away. That there's no second answer follows from solving the pond by steps that are proved to lose none.

The claims rest on a few definitions in site/src, and a slip in one of those would change the claims too. They are `contains`, `is_open`, `arm_reaches`, `wake_reaches` and `is_answer` in pond.stet, `missing`, `duck_at` and `lead_to` in notes.stet, `fits` and `sources_for` in needs.stet, `is_at_dead_end` and `is_forced` in dead_ends.stet, `has_twin` in trials.stet, and the table of headings in grid.stet. Tests compare the counts, answers and hints that they lead to with a separate plain model.

The proofs about drawing and about the controls assume that Stet's experimental model of a page is right.

## How the rest is tested

- **Puzzles** at the three smaller levels are also solved by trying every flock, for a few ponds of each.
- **The canvas** is read back from its pixels, in board.tests: all the digits, beads and reeds of a pond at each level, whole wakes of ducks, previews and hints, and a hint's marks. Digits are known by their shapes, which has only been tried with DejaVu Sans.
- **A hint's words and marks** are worked out again from the plain model, in tutor.tests, for each hint on the way through random ponds and notes. What a "what if" names has to be enough, by itself, to leave its clue short.
- **Rule out** is compared with the plain model, which tries every order of a trial's ducks, on random trials at each level. So are the twins that it takes, and a twin may only stay if the dead end needs the supposed duck's cell. Pond 10 and Lake 1 each have a real twin that has to stay. In Marshes 1 to 12, a trial makes each "what if" step that a hint would.
- **The warning about earlier notes** is checked on random trials, from fresh, right and wrong notes. No message may offer a real duck's arrow without it.
- **Trials** are played on the page by mouse and keys, with undo, reloads and two tabs. Their rings, badges and traces are read back from the canvas, and their longest messages have to fit a screen of 390 by 800, even beside the warnings of a damaged save and a failed one.
- **The swimming flock** keeps off the bank and out of the reeds. On random ponds, each ripple of its trails ends where it meets a clump of reeds. Puddle 1's trails are read back from the canvas, where each fresh ripple in open water has to be in its place, and none in either clump.
- **Paging** is tried on ten screens, scrolled and not, through ponds at every stage. Neither button may move, and no notes may change. test/scrollbars.py turns pages with scrollbars that take room.
- **Undo** is compared with a plain model, over shuffled sessions on two ponds that another tab is changing.
- **Failed saves** are met in shuffled sessions, with reloads, another tab, and storage that fills and frees. Whenever what's stored differs from a plain model, the page has to be warning.
- **Damaged saves** are generated, and each sheet that's left whole has to read back. The warning is checked on opening, after another tab's save, and in a tab that missed one.
- **A reset of the browser's graphics** is made by test/graphics_reset.py, which restarts Chromium's GPU process. Every canvas has to come back as it was, with no move or resize.
- **Other keyboard layouts** are played on the built page by test/layouts.py, since a page test can't give a key's position. The key that types two letters is sent as a scripted event, since Chromium can't be made to press it.
- **The page** is played by mouse, touch and keys, with undo, links, two tabs, a tab that missed a save, full or damaged storage, and a phone's screen.

## The code, in site/src

| | |
|-|-|
| The rules | grid, pond, notes, moves, dead_ends, trials |
| Solving and making ponds | needs, deduction, puzzle, generator, hints |
| Other plain code | gesture, journal, layout, lesson, wording, swim |
| The page's state | game, pointer, keyboard, hinting |
| Views and drawing | app, board, panel, help, and paint/ |

Saves and links name a pond by its number. So a change to the generator, or to what the solver can solve, changes the ponds that they refer to. To give warning of that, tests pin the first 200 puddles and ponds, 100 lakes and 40 marshes, and the last of each.

The page uses Stet's look, tabs, dialog, tooltips, shortcuts, icons and extra/undo. It leaves out toasts, since messages have a place of their own beside the pond, and a failed save's mustn't be dismissed or cover anything, and menus, since the four levels fit as tabs.
