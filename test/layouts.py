#!/usr/bin/env python3
# Plays the built page in Chromium, on other keyboard layouts. A page test can't, since it has no
# way to say where a key is as well as what it types.
from chromium import built_page

CTRL, SHIFT = 2, 8
LETTERS = "wasdxphztkbr"
US_POSITIONS = "KeyW KeyA KeyS KeyD KeyX KeyP KeyH KeyZ KeyT KeyK KeyB KeyR"
STATE = "[document.body.innerText, localStorage.journal]"

# For each of LETTERS, where the key that should act as it is, and what that key types. Thai and
# Hindi write some of their letters as combining marks.
LAYOUTS = {
    "French": ("KeyZ KeyQ KeyS KeyD KeyX KeyP KeyH KeyW KeyT KeyK KeyB KeyR", LETTERS),
    "Dvorak": ("Comma KeyA Semicolon KeyH KeyB KeyR KeyJ Slash KeyK KeyV KeyN KeyO", LETTERS),
    "Russian": (US_POSITIONS, "цфывчзряелик"),
    "Russian with Caps Lock": (US_POSITIONS, "ЦФЫВЧЗРЯЕЛИК"),
    "Greek": (US_POSITIONS, "ςασδχπηζτκβρ"),
    "Arabic": (US_POSITIONS, "\u0635\u0634\u0633\u064a\u0621\u062d\u0627\u0626\u0641\u0646\ufefb\u0642"),
    "Thai": (US_POSITIONS, "ไฟหกปย\u0e49ผะา\u0e34พ"),
    "Hindi": (US_POSITIONS, "\u0948\u094b\u0947\u094d\u0902जप\u0946\u0942कव\u0940"),
}


# This begins and ends with the cursor at D3, and no duck on the pond.
def press_every_letter(tab, positions, typed):
    keys = dict(zip(LETTERS, zip(positions.split(), typed), strict=True))
    for letter, held, shown in [
        ("w", 0, "D3 has a duck facing north."),
        ("a", 0, "D3 has a duck facing west."),
        ("s", 0, "D3 has a duck facing south."),
        ("d", 0, "D3 has a duck facing east."),
        ("x", 0, "0 of 3 ducks"),
        ("z", CTRL, "1 of 3 ducks"),
        ("z", CTRL | SHIFT, "0 of 3 ducks"),
        ("p", 0, "Tap an arrow to rub it out"),
        ("p", 0, "Tap an arrow to place a duck"),
        ("t", 0, "Tap an arrow to suppose a duck"),
        ("d", 0, "Supposing D3 east."),
        ("r", 0, "No dead end follows"),
        ("k", 0, "Tap an arrow to place a duck"),
        ("z", CTRL, "Supposing D3 east."),
        ("b", 0, "0 of 3 ducks"),
        ("h", 0, "One duck sends an arm to B1"),
    ]:
        tab.press(*keys[letter], held)
        tab.expect(shown)


# Other Latin letters and signs do nothing in these positions, so the hint goes on to its reason.
def press_idle_keys(tab):
    for typed in "éàıßq,1":
        tab.press("KeyW", typed)
        tab.press("KeyT", typed)
        tab.press("KeyZ", typed, CTRL)
    tab.press("KeyH", "h")
    tab.expect("So a duck at D3 faces east.")
    tab.expect("Tap an arrow to place a duck")

    # Nor do they end a trial.
    tab.press("KeyT", "t")
    tab.press("KeyD", "d")
    for typed in [*"éàıßq,1", "Dead"]:
        for position in ["KeyK", "KeyB"]:
            tab.press(position, typed)
    tab.press("KeyH", "h")
    tab.expect("Hint is off in a trial")


# This begins in a trial. Some Arabic layouts type lam and alef on B's key, and others their ligature.
def press_two_letter_key(tab):
    tab.press("KeyR", "r")
    tab.expect("No dead end follows")
    tab.send("KeyB", "\u0644\u0627")
    tab.press("KeyH", "h")
    tab.expect("Hint is off in a trial")
    tab.send("KeyB", "\ufefb")
    tab.expect("0 of 3 ducks")


# This begins on a fresh pond.
def press_sign_in_z_position(tab):
    for key in ["ArrowUp", "ArrowUp", "ArrowLeft"]:
        tab.press(key, key)
    tab.press("KeyW", "w")
    tab.expect("B2 has a duck facing north.")
    before = tab.evaluate(STATE)
    tab.press("KeyZ", "«")
    tab.wait_for_frames()
    assert tab.evaluate(STATE) == before, "« did something without Ctrl"
    tab.press("KeyZ", "«", CTRL)
    tab.expect("0 of 3 ducks")


def play(tab):
    # The first key only shows the cursor, at C3.
    tab.press("ArrowRight", "ArrowRight")
    tab.press("ArrowRight", "ArrowRight")
    for name, (positions, typed) in LAYOUTS.items():
        print(name, flush=True)
        press_every_letter(tab, positions, typed)
    press_idle_keys(tab)
    press_two_letter_key(tab)


for session in [play, press_sign_in_z_position]:
    with built_page() as tab:
        tab.expect("0 of 3 ducks")
        session(tab)
