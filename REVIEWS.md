# Reviews

## 2027-01-08, of 6007ad3

**No bug found.**

### What was tried

The built page was played in Chromium, and compared with a separate model of README's rules.

- The first 30 ponds of each level have exact counts, and just one answer.
- About 13,000 random moves, by mouse and by touch, gave the model's notes, wins, dead ends and counts of twins. They mixed trials, 226 Rule outs, Undo, Redo, Start over and reloads.
- Hints alone finished 60 ponds from muddled notes. 7,000 random clicks, drags and keys, with motion on, raised no error.
- Two tabs on one trial, full and blocked storage, 16 damaged journals, a killed browser, odd addresses, Back, a drag off the pond, and keys behind How to play.

### For the owner to decide

Each of these was seen, and could hurt a player. README allows them, or leaves them open.

1. **Should Rule out say that it trusts the earlier notes?** In Puddle 1, place D1 south, which is wrong, and suppose D3 east, which is real. The page says "The supposed duck can be ruled out", and Rule out rubs out the real duck's arrow. Neither the message nor How to play says that an earlier mistake could be the cause.
2. **Should Rule out leave some twins?** This is README's open question. In Pond 10, ruling out E2 north leaves E4 south, and in Lake 10, E3 north leaves E5 south. Both twins are real, so taking every twin would spoil those ponds. In Puddle 4, D2 north leaves C5 east, which isn't real. The message doesn't say that a twin stayed.
3. **Should Start over ask first?** Place a duck, press Start over, and reload. The notes are gone for good.
4. **Should a failed save keep warning?** With storage full, a move shows "Your changes couldn't be saved on this device." After Dismiss, the next move isn't saved either, and nothing says so.
5. **Should saves be sturdier?** A duck placed a second before the browser was killed was lost. One missing quote in one sheet sets aside every pond's notes and solved marks, and a reload ends the warning. A sheet whose `ducks` is misspelled loses its ducks with no warning.
6. **Should Undo go back further?** It keeps a pond's last 1,000 moves, a limit that README doesn't give. So Start over can't be undone after 1,000 more.

### Where README and the page differ, harmlessly

- README says that a tab from before trials takes every trial back when it saves. With ca85f58 in one tab, that tab said that it couldn't save, and the other's trial was kept.
- README says that a key which types punctuation does nothing. With Ctrl, a « or a dead key in Z's position is Undo. I found no real layout that has either there.
