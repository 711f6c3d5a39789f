# Wakes on the Pond

Wakes on the Pond is a logic puzzle that you play in a browser. Ducks are hiding on a pond, and each trails a V of ripples, its *wake*, along the two diagonals behind it. Each side of the V is an *arm*. A lily pad shows how many arms cross it, and reeds stop an arm short. You work out where every duck is and which way it faces, and then the flock swims off.

## Run it, and solve a pond

You need Stet, and Node 22.15 or later. Stet's pages are experimental, and this one has only been tried in Chromium. Run this in the project's folder:

    stet run --watch

Then open http://127.0.0.1:8080. A first visit shows Puddle 1, which hides three ducks. In this sketch of it, a digit is a pad, `#` is reeds and `.` is open water.

      A B C D E
    1 0 1 0 . .
    2 . . . # #
    3 1 0 2 . .
    4 . . 1 1 0
    5 0 1 1 . 1

Each open cell has four small arrows, one for each way that a duck there could face. North is up.

1. Tap each of the five pads that show 0. No arm crosses those, so that rubs out every arrow whose wake would.
2. Point at the pad at C4. It lights the only arrow left that reaches it, which is D3's east arrow. Tap that arrow to place a duck.
3. Point at the pad at E5. It lights only B2's north arrow, so tap that.
4. Now C3 and C5 each need one more arm, and the last duck has to send both. Tap B4's west arrow.

The page says "You found the flock!", and offers Puddle 2. If you get stuck there, press **Hint**, or try a duck out with **What if**.

## What's proved, and what's only tested

Your *notes* are your ducks and arrows on a pond. They're *right* if they have no wrong duck, and every duck that's still hidden has its arrow. Stet's compiler proves these things about the code behind the page:

- Every puzzle has exactly one answer. Each pond is solved at run time by steps that are proved to lose no answer, and is thrown away unless its counts then check out.
- The test for a win passes just when your ducks solve the pond.
- No arm passes through reeds.
- A hint's conclusion is true, and its move never places a wrong duck or rubs out a right arrow.
- A move changes just the ducks and arrows that it should, and Take back restores the notes from before a trial.
- If your notes were right before a trial, Rule out never takes a real duck's arrow.
- Notes read back from the *journal*, which is what the browser saves, as they were written to it.

It's only tested that a tap or a key reaches the right rule, and that the page words and draws the answer correctly. Undo, Start over, a save's trip through JSON and the browser's storage, and the warnings about saving are only tested too. So is that there's always a puzzle and a hint. [The details](#the-proofs-in-detail) follow the rules.

## The rules

### The puzzle

- Every pad's number is the exact count of arms that reach it, and the number of ducks is a clue too.
- Ducks face north, east, south or west, and sit on open water, one to a cell.
- No arm passes through reeds. An arm does pass under pads and other ducks, and between reeds that only touch its corners.
- No duck could be moved or turned without changing a clue.
- Puddles and ponds only need ripples traced back. Lakes also need two clues compared, and marshes need a "what if".
- Each pond has an address to share, such as `#lake-12`, which always gives the same pond. Ponds may repeat, as Puddle 47 does Puddle 44.

### Moves and Undo

- Tap an arrow to place a duck facing that way, or drag the way that it should face. Tap a duck to lift it.
- Rub out an arrow with the pencil or a right click.
- Pointing at a pad lights the arrows that would reach it, and tapping a full pad, such as a 0, rubs them out. A red pad has too many arms, and refuses a tap until a duck is lifted or turned.
- Each pond has its own Undo, which goes back 1,000 moves. It lasts until the page is reloaded or another tab changes that pond.
- Start over clears the pond without asking, and can be undone like any move.

### Keys

- The arrow keys move a cursor, W, A, S and D choose a heading, and X taps. P swaps the duck and the pencil, and H hints. T chooses What if, and K, B and R end a trial.
- A key goes by the Latin letter that it types, with or without Ctrl. One that types any other letter, or a combining mark as in Thai, acts as the key in its position on a US keyboard.
- A key that types punctuation does nothing, as W's does on a Hebrew layout. But with Ctrl, a dead key or a sign such as « in Z's position is Undo.
- A key that types two letters does nothing. B's does that on some Arabic layouts, so there a trial is taken back by its button.

### Hints

- Hint names two pads whose arms need the same source, or a count or a mistake to look at. Press it again for the reason, and once more to make the move.
- A "what if" hint rubs out one arrow. Its reason names just what leaves its clue short: each pad that the supposed duck would fill and that shuts out a gold arrow in another cell, and the duck's own cell if another gold arrow is in it.
- "Put back" restores all four arrows in its cell, since restoring one would give the heading away.

### Trials

- Choosing an arrow with What if places a *supposed* duck, begins a trial and selects the Duck tool. An arrow that was rubbed out can be supposed, just as a duck can be placed on it.
- That's refused in a cell that has a duck, when the notes are already at a dead end, and in a trial. What if then stays selected.
- In a trial, the supposed duck and earlier ducks can't be lifted or turned, arrows that were rubbed out earlier can't be put back, and Hint is off. Each refusal says why.
- The supposed duck has a ring and a question mark, the trial's other ducks have a dashed ring, and earlier ducks have a padlock. Arrows rubbed out in the trial leave a faint trace.
- Three buttons end a trial. **Keep** keeps its work, **Take back** leaves exactly the earlier notes, and **Rule out** takes it back and rubs out the arrows that it disproved. Finding the flock keeps the trial, even if the supposed duck is the last one, and Start over ends it. Beginning and ending are each one move to undo.

### Rule out

- An arrow *fits* if it's showing and its wake crosses no full pad. A clue with exactly as many fitting arrows as it needs *forces* them. A *dead end* is a clue with fewer than it needs, a pad with too many arms, or a pad that needs more arms than there are ducks left.
- Rule out has to be earned by a dead end. The page starts from the earlier notes and the supposed duck, and adds the trial's other ducks as each becomes forced, in any order. It ignores unforced ducks and what the trial rubbed out, adds no ducks of its own, and never looks at the hidden flock.
- At the first dead end, the message names the forced ducks and one failing clue, whose counts leave out any other trial ducks. The page marks that pad, or the count of ducks. The message also counts the twins that will go, if any will, even after a refusal.
- Rule out rubs out just the arrows of the supposed duck and of each *twin* that fails too. A twin is an arrow that was showing before the trial, whatever the trial did to it, and whose wake reaches exactly the same pads, and at least one. It fails if supposing it instead, and following the same ducks, also reaches a dead end. It always does, unless the trial's dead end came from the supposed duck taking up its cell. Then the twin stays, since it could be real: in a fresh Pond 10, E2 north fails, and its twin, E4 south, is in the flock.
- Rule out trusts the earlier notes, so it can take a real duck's arrow after a mistake, though never otherwise. If those notes have any duck or lack any arrow, right or wrong, each message that says the duck can be ruled out adds "but only if the earlier notes are right".

### Saving

The browser keeps your notes, and its journal has a *sheet* for each pond.

- A trial is saved on its pond's sheet, beside the earlier notes. A tab that runs a version of the page without trials shows the earlier notes, and says that it couldn't save instead of saving over the trial. A tab that missed a save only ends the trial that it was showing.
- While the latest save has failed, the page says so, under the pager or in the margin of a phone that's on its side. That can't be dismissed. Each move or change of pond tries again, and a save that succeeds includes the missed moves and ends the warning.
- A sheet that can't be read costs only its own pond's notes and solved mark. If two sheets have one name, the first that can be read is kept. A journal that can't be read at all, such as one that isn't JSON, is set aside as `journal.unread`. The page warns of such lost work until the next move or change of pond, though a reload may end that sooner.
- Other damage brings no warning. The page forgets a damaged list of recent ponds, which costs no work. It drops a saved duck that's on a pad, and a saved trial that doesn't build on its earlier notes. Damage that leaves a sheet readable, such as a misspelled name for its ducks, may lose notes.

Saving has these limits:

- If a save fails and another tab then saves, the first tab won't save over that. It goes on warning until it's reloaded, which loses the missed moves.
- In a narrow, nearly square window, such as 700 by 700, the warning of a failed save takes a scroll to see.
- A killed browser may lose its last minute of moves, and two tabs that save at the same instant may lose one.

### The screen

- Previous pond and Next pond stay where they are as pages turn, at any width and however the page is scrolled. So they head the panel, and a scrolled page may end in some blank space.
- In a trial, the pond, the three buttons and the message fit a screen of 390 by 800, even beside both warnings about saving.
- The swimming flock follows the pointer or the keys' cursor. It keeps off the bank and out of the reeds, and its ripples end at reeds.
- Every picture comes back by itself after the browser resets its graphics.

## The proofs in detail

This table adds to the short account above.

| | Proved | Not proved |
|-|-|-|
| Puzzles | One flock gives each pad exactly its number, and no other does. A pond has its level's size and ducks, and no pad on the bank or in reeds. The easier steps can't finish a lake or a marsh. | That a puzzle is found, or needs no harder step than its level's. Its number of reeds, and that its address always gives it. |
| Arms | An arm skips no cell, crosses no reeds, and covers just the cells where a pad would count it. Its drawn length stops at reeds. | Which ducks get a wake, which way a solid arm points, and that its ripples keep to that length. |
| Drawing | When pads are drawn, each gets its own number. Drawing the swimming flock's trails skips no ripple. | The rest of the picture. |
| Moves | A move is refused just when it's against the rules, and then changes nothing. None puts a duck on a pad or in reeds, two in a cell, or one too many. Tapping a pad only rubs out arrows if it's full, and keeps right notes right. | The reason given for a refusal. |
| Hints | The counts and arrows that a hint reasons from are true. It never rejects or crosses out a real duck's arrow, or lifts a right duck, and its move changes just what it's about. A "what if" finds causes enough to leave its clue short, and blames no pad that plays no part. | That hints alone finish a pond, and that one goes once it's out of date. |
| Trials | A trial always has the supposed duck and the earlier ducks, and no arrow that was rubbed out earlier. No move on the pond changes the earlier notes, or ends the trial without a win. Keep leaves the trial's notes. | That Hint is off. |
| Dead ends | The tests for a dead end and for a forced duck are exact. Right notes are never at a dead end. | That a trial's message names the right clue, counts and ducks. |
| Rule out | It's allowed if the supposed duck alone leads to a dead end, and the page adds no ducks. It takes only that duck's arrow and its twins', including each twin that fails alone. A dead end counts as resting on earlier notes just when they have a duck or lack an arrow, and otherwise no real duck's arrow goes. | That it's refused until it's earned, and allowed once forced ducks reach a dead end. Which other twins go. |
| Saves | Trials read back too. Writing one sheet leaves the others alone, and opening a pond changes none. A pond is marked as solved just when its answer has been written. No saved duck is put where a move couldn't put it. Every control asks to catch up with other tabs before it saves notes. | That each pond has its own sheet, that damage costs no other sheet, and that catching up gets the newest notes. The count of solved ponds. |

The claims rest on a few definitions in site/src, and a slip in one of those would change the claims too. They are `contains`, `is_open`, `arm_reaches`, `wake_reaches` and `is_answer` in pond.stet, `missing`, `duck_at` and `lead_to` in notes.stet, `fits` and `sources_for` in needs.stet, `is_at_dead_end` and `is_forced` in dead_ends.stet, `has_twin` in refutations.stet, and the table of headings in grid.stet. The proofs about drawing and about the controls also assume that Stet's experimental model of a page is right.

## Working on it

    stet prove          # proves the claims
    stet test           # runs the tests, which need Chromium
    stet test --scripts # also runs the scripts in test/, which need Python 3.10
    stet release        # writes the site to site/dist

| In site/src | Files |
|-|-|
| The rules | grid, pond, notes, moves, dead_ends, trials, refutations, work |
| Solving and making ponds | needs, deduction, puzzle, generator, hints |
| What's saved | pond_names, journal, sheets, notation, salvage |
| What's said | message, wording, lesson |
| Other plain code | gesture, layout, swim |
| The page's state | game, saving, pointer, keyboard, hinting |
| Views and drawing | app, board, panel, help, and paint/ |

There are three places for a test.

- **Tests of plain code** go beside it, as in moves.tests. They compare counts, answers, dead ends and twins with a separate plain model, model.tests, and tutor.tests works out each hint's words and marks again from that.
- **Tests that open the page** go in page_tests/, which has a file for each subject, such as hints, undo or failed_saves. They play by mouse, touch and keys, and read the canvas back from its pixels. They know digits by their shapes, which has only been tried with DejaVu Sans.
- **Scripts** in test/ drive the built page, for what a page test can't do: other keyboard layouts, scrollbars that take room, a reset of the graphics, and 1,000 moves of Undo.

Saves and links name a pond by its number. A change to the generator, or to what the solver can solve, would change those ponds, so tests pin the first 200 puddles and ponds, 100 lakes and 40 marshes, and the last of each.

The page uses Stet's look, tabs, dialog, tooltips, shortcuts, icons and extra/undo. It leaves out menus, since the four levels fit as tabs. It also leaves out toasts, since messages have a place of their own beside the pond, and a failed save's mustn't be dismissed or cover anything.
