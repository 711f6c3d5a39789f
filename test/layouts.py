#!/usr/bin/env python3
# Plays the built page in Chromium, on other keyboard layouts. A page test can't, since it has no
# way to say where a key is as well as what it types.
import functools, http.server, json, os, signal, subprocess, tempfile, threading, time

CTRL, SHIFT = 2, 8
LETTERS = "wasdxphztkbr"
US_POSITIONS = "KeyW KeyA KeyS KeyD KeyX KeyP KeyH KeyZ KeyT KeyK KeyB KeyR"

# For each of LETTERS, where the key that should act as it is, and what that key types. Thai and
# Hindi write some of their letters as combining marks.
LAYOUTS = {
    "French": ("KeyZ KeyQ KeyS KeyD KeyX KeyP KeyH KeyW KeyT KeyK KeyB KeyR", LETTERS),
    "Dvorak": ("Comma KeyA Semicolon KeyH KeyB KeyR KeyJ Slash KeyK KeyV KeyN KeyO", LETTERS),
    "Russian": (US_POSITIONS, "цфывчзряелик"),
    "Russian with Caps Lock": (US_POSITIONS, "ЦФЫВЧЗРЯЕЛИК"),
    "Greek": (US_POSITIONS, "ςασδχπηζτκβρ"),
    "Arabic": (US_POSITIONS, "\u0635\u0634\u0633\u064a\u0621\u062d\u0627\u0626\u0641\u0646\ufefb\u0642"),
    "Thai": (US_POSITIONS, "ไฟหกปย\u0e49ผะา\u0e34พ"),
    "Hindi": (US_POSITIONS, "\u0948\u094b\u0947\u094d\u0902जप\u0946\u0942कव\u0940"),
}


class QuietFiles(http.server.SimpleHTTPRequestHandler):
    def log_message(self, *_):
        pass


class Tab:
    """Chromium's only tab, driven by its debugging protocol over a pipe."""

    def __init__(self, profile):
        chromium = os.environ.get("CHROME") or os.environ.get("CHROME_PATH") or "chromium"
        flags = ["--headless", "--remote-debugging-pipe", f"--user-data-dir={profile}"]
        if os.geteuid() == 0:
            flags.append("--no-sandbox")  # Chromium's sandbox doesn't work for root.

        # Chromium reads from file 3 and writes to file 4, and it quits when they're closed.
        self.process = subprocess.Popen(
            ["sh", "-c", 'exec "$@" 3<&0 4>&1 >/dev/null 2>&1', "sh", chromium, *flags],
            stdin=subprocess.PIPE,
            stdout=subprocess.PIPE,
        )
        self.session = {}
        target = self.call("Target.createTarget", url="about:blank")
        self.session = self.call("Target.attachToTarget", flatten=True, **target)

    def call(self, method, **params):
        request = {"id": 1, "method": method, "params": params, **self.session}
        self.process.stdin.write(json.dumps(request).encode() + b"\0")
        self.process.stdin.flush()
        while True:
            reply = b""
            while (byte := self.process.stdout.read(1)) != b"\0":
                assert byte, "Chromium has gone"
                reply += byte
            if "id" in json.loads(reply):
                return json.loads(reply)["result"]

    def press(self, position, typed, held=0):
        for kind in ["keyDown", "keyUp"]:
            self.call("Input.dispatchKeyEvent", type=kind, code=position, key=typed, modifiers=held)

    # Chromium's protocol can't press a key that types two letters, so the page is sent its event.
    def send(self, position, typed):
        key = {"code": position, "key": typed, "bubbles": True}
        event = f"new KeyboardEvent('keydown', {json.dumps(key)})"
        self.call("Runtime.evaluate", expression=f"document.activeElement.dispatchEvent({event})")

    def expect(self, text):
        for _ in range(100):
            found = self.call("Runtime.evaluate", expression="document.body?.innerText ?? ''")
            if text in found["result"]["value"]:
                return
            time.sleep(0.1)
        raise AssertionError(f"the page doesn't say {text!r}")

    def close(self):
        self.process.stdin.close()
        self.process.wait()


# This begins and ends with the cursor at D3, and no duck on the pond.
def press_every_letter(tab, positions, typed):
    keys = dict(zip(LETTERS, zip(positions.split(), typed), strict=True))
    for letter, held, shown in [
        ("w", 0, "D3 has a duck facing north."),
        ("a", 0, "D3 has a duck facing west."),
        ("s", 0, "D3 has a duck facing south."),
        ("d", 0, "D3 has a duck facing east."),
        ("x", 0, "0 of 3 ducks"),
        ("z", CTRL, "1 of 3 ducks"),
        ("z", CTRL | SHIFT, "0 of 3 ducks"),
        ("p", 0, "Tap an arrow to rub it out"),
        ("p", 0, "Tap an arrow to place a duck"),
        ("t", 0, "Tap an arrow to suppose a duck"),
        ("d", 0, "Supposing D3 east."),
        ("r", 0, "No dead end follows"),
        ("k", 0, "Tap an arrow to place a duck"),
        ("z", CTRL, "Supposing D3 east."),
        ("b", 0, "0 of 3 ducks"),
        ("h", 0, "One duck sends an arm to B1"),
    ]:
        tab.press(*keys[letter], held)
        tab.expect(shown)


# Other Latin letters and signs do nothing in these positions, so the hint goes on to its reason.
def press_idle_keys(tab):
    for typed in "éàıßq,1":
        tab.press("KeyW", typed)
        tab.press("KeyT", typed)
        tab.press("KeyZ", typed, CTRL)
    tab.press("KeyH", "h")
    tab.expect("So a duck at D3 faces east.")
    tab.expect("Tap an arrow to place a duck")

    # Nor do they end a trial.
    tab.press("KeyT", "t")
    tab.press("KeyD", "d")
    for typed in [*"éàıßq,1", "Dead"]:
        for position in ["KeyK", "KeyB"]:
            tab.press(position, typed)
    tab.press("KeyH", "h")
    tab.expect("Hint is off in a trial")


# This begins in a trial. Some Arabic layouts type lam and alef on B's key, and others their ligature.
def press_two_letter_key(tab):
    tab.press("KeyR", "r")
    tab.expect("No dead end follows")
    tab.send("KeyB", "\u0644\u0627")
    tab.press("KeyH", "h")
    tab.expect("Hint is off in a trial")
    tab.send("KeyB", "\ufefb")
    tab.expect("0 of 3 ducks")


def play(tab):
    tab.expect("0 of 3 ducks")

    # The first key only shows the cursor, at C3.
    tab.press("ArrowRight", "ArrowRight")
    tab.press("ArrowRight", "ArrowRight")
    for name, (positions, typed) in LAYOUTS.items():
        print(name, flush=True)
        press_every_letter(tab, positions, typed)
    press_idle_keys(tab)
    press_two_letter_key(tab)


signal.alarm(120)
files = functools.partial(QuietFiles, directory=os.environ["SITE"])
server = http.server.ThreadingHTTPServer(("127.0.0.1", 0), files)
threading.Thread(target=server.serve_forever, daemon=True).start()
with tempfile.TemporaryDirectory(ignore_cleanup_errors=True) as profile:
    tab = Tab(profile)
    try:
        tab.call("Page.navigate", url=f"http://127.0.0.1:{server.server_port}/")
        play(tab)
    finally:
        tab.close()
