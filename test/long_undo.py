#!/usr/bin/env python3
# Undo goes back 1,000 moves, and no further. A page test would take minutes over so many steps.
from chromium import built_page

CTRL = 2
SHOWING = "D3 has arrows: north, east, south, west."
RUBBED_OUT = "D3 has arrows: east, south, west."
IS_UNDO_OFF = "document.querySelector('.history button').disabled"

with built_page() as tab:
    tab.expect("0 of 3 ducks")
    for position, typed in [("KeyP", "p"), ("ArrowUp", "ArrowUp"), ("ArrowRight", "ArrowRight")]:
        tab.press(position, typed)
    tab.expect(SHOWING)

    for _ in range(1001):
        tab.press("KeyW", "w")
    tab.expect(RUBBED_OUT)

    for _ in range(999):
        tab.press("KeyZ", "z", CTRL)
    tab.expect(SHOWING)
    assert not tab.evaluate(IS_UNDO_OFF), "Undo went back fewer than 1,000 moves"

    tab.press("KeyZ", "z", CTRL)
    tab.expect(RUBBED_OUT)
    assert tab.evaluate(IS_UNDO_OFF), "Undo goes back more than 1,000 moves"
