# Reviews

## 2027-01-08, of 6007ad3

**No bug found.**

### What was tried

The built page was played in Chromium, and compared with a separate model of README's rules.

- The first 30 ponds of each level have exact counts, and just one answer.
- About 13,000 random moves, by mouse and by touch, gave the model's notes, wins, dead ends and counts of twins. They mixed trials, 226 Rule outs, Undo, Redo, Start over and reloads.
- Hints alone finished 60 ponds from muddled notes. 7,000 random clicks, drags and keys, with motion on, raised no error.
- Two tabs on one trial, full and blocked storage, 16 damaged journals, a killed browser, odd addresses, Back, a drag off the pond, and keys behind How to play.

### For the owner to decide

Each of these was seen, and could hurt a player. README allows them, or leaves them open.

1. **Should Rule out say that it trusts the earlier notes?** In Puddle 1, place D1 south, which is wrong, and suppose D3 east, which is real. The page says "The supposed duck can be ruled out", and Rule out rubs out the real duck's arrow. Neither the message nor How to play says that an earlier mistake could be the cause.
2. **Should Rule out leave some twins?** This is README's open question. In Pond 10, ruling out E2 north leaves E4 south, and in Lake 10, E3 north leaves E5 south. Both twins are real, so taking every twin would spoil those ponds. In Puddle 4, D2 north leaves C5 east, which isn't real. The message doesn't say that a twin stayed.
3. **Should Start over ask first?** Place a duck, press Start over, and reload. The notes are gone for good.
4. **Should a failed save keep warning?** With storage full, a move shows "Your changes couldn't be saved on this device." After Dismiss, the next move isn't saved either, and nothing says so.
5. **Should saves be sturdier?** A duck placed a second before the browser was killed was lost. One missing quote in one sheet sets aside every pond's notes and solved marks, and a reload ends the warning. A sheet whose `ducks` is misspelled loses its ducks with no warning.
6. **Should Undo go back further?** It keeps a pond's last 1,000 moves, a limit that README doesn't give. So Start over can't be undone after 1,000 more.

### Where README and the page differ, harmlessly

- README says that a tab from before trials takes every trial back when it saves. With ca85f58 in one tab, that tab said that it couldn't save, and the other's trial was kept.
- README says that a key which types punctuation does nothing. With Ctrl, a « or a dead key in Z's position is Undo. I found no real layout that has either there.

## 2027-01-08, second review, of f46b9d5

**Two bugs found,** both in the page around the rules. They were seen in Chromium, with phones emulated.

### Bugs, worst first

1. **On a phone, paging through the ponds can wipe one's notes.**
   - **Input.** On a touch screen of 390 by 844, solve Puddle 1 (B2 north, D3 east, B4 west). In Puddle 2, place C2 east and rub out B4's and D4's north arrows. Go back to Puddle 1. Tap Next pond (›), and a second later tap the same spot again.
   - **Right answer.** Puddle 3 opens and Puddle 2 keeps its notes, as when paging in a wide window. README says that the browser keeps your notes, and this player only meant to turn two pages.
   - **What it did.** After the first tap, Start over is exactly where Next pond was. So the second tap clears Puddle 2's duck and restores its arrows, and that's saved with no question or notice. Undo is the only way back, and after a reload the notes are gone for good. Paging past solved ponds to a half-done one is an ordinary way to get there.
   - **Also seen** at widths of 360, 375, 412 and 768, and at 768 it cleared a pond that was in a trial. A second touch within about half a second is ignored, but a mouse's quick second click in a narrow window isn't.
   - **Previous pond (‹) does the same with Undo.** Place D3 east in Puddle 1, solve Puddle 2, and tap Previous pond's spot twice. The second tap takes the duck off Puddle 1.
2. **After the browser resets its graphics, the pond has no water.**
   - **Input.** Open Puddle 1 in a Chromium whose canvases use the GPU, and restart its GPU process, as a driver reset would. I used `--enable-gpu --use-angle=swiftshader --enable-unsafe-swiftshader --ignore-gpu-blocklist`, and sent `Browser.crashGpuProcess` by the debugging protocol. Wait until the canvases are restored, and play on.
   - **Right answer.** The whole pond is drawn again, as its pads, reeds and ducks are. The puzzle can't be worked without reading its arrows and wakes.
   - **What it did.** The water and the bank stay missing, through moves and a change of pond, until the window is resized. The arrows, wakes and grid labels are then near white on pale green, and hard to make out. The example picture beside How to play is blank, even after a resize. No notes are lost.

### What else was tried, and held

- 5,000 puddles, ponds and lakes each, and 1,500 marshes, with numbers up to 999,999, from a native build of the generator. By a separate search, each has exact counts, just one answer, and its level's number of reeds. The slowest, Marsh 875, opens on the page in 0.2 s.
- Three presses on one spot, for Hint, Undo, Redo, Start over, On to, the pager and a trial's endings, at three widths. Only the pager led to harm.
- Keys after the focused button is removed or disabled, B with each modifier and with Caps Lock, and keys on the levels and in How to play.
- Taps on a scrolled or pinched page and at fractional pixel ratios, two mouse buttons at once, dark mode, forced colors, and a phone on its side.
- A journal of 3,000 sheets (2.9 MB), storage cleared by another tab, and Back to a pond that another tab had changed.
- 30 quick changes of pond while flocks swam, and then a swim of 90 seconds, with no error or growth in memory.

The first review's six questions stand. Bug 1 makes its third, on Start over, more pressing.
