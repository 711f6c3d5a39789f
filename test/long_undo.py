#!/usr/bin/env python3
# Undo goes back 1,000 moves, and no further. A page test would take minutes over so many steps.
import json
from chromium import built_page

CTRL = 2
SHOWING = "D3 has arrows: north, east, south, west."
RUBBED_OUT = "D3 has arrows: east, south, west."
IS_UNDO_OFF = "document.querySelector('.history button').disabled"


# The page sends itself these keys, since each real press would wait for a frame to be drawn.
def press_many(tab, count, **key):
    event = f"new KeyboardEvent('keydown', {json.dumps({**key, 'bubbles': True})})"
    tab.evaluate(f"for (let i = 0; i < {count}; i++) document.activeElement.dispatchEvent({event})")


with built_page() as tab:
    tab.expect("0 of 3 ducks")
    for position, typed in [("KeyP", "p"), ("ArrowUp", "ArrowUp"), ("ArrowRight", "ArrowRight")]:
        tab.press(position, typed)
    tab.expect(SHOWING)

    press_many(tab, 1001, key="w")
    tab.expect(RUBBED_OUT)

    press_many(tab, 999, key="z", ctrlKey=True)
    tab.expect(SHOWING)
    assert not tab.evaluate(IS_UNDO_OFF), "Undo went back fewer than 1,000 moves"

    tab.press("KeyZ", "z", CTRL)
    tab.expect(RUBBED_OUT)
    assert tab.evaluate(IS_UNDO_OFF), "Undo goes back more than 1,000 moves"
