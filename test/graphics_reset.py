#!/usr/bin/env python3
# Restarts Chromium's GPU process under the built page, as a driver's reset would. That wipes every
# canvas. A page test can't do it.
import time
from chromium import built_page

GPU_FLAGS = [
    "--enable-gpu",
    "--use-angle=swiftshader",
    "--enable-unsafe-swiftshader",
    "--ignore-gpu-blocklist",
    "--disable-gpu-process-crash-limit",
]
CANVASES = "[...document.querySelectorAll('canvas')]"

# Reading a canvas's own pixels would move it off the GPU, so this reads a small copy of it.
READ_CANVAS = """canvas => {
  const pen = new OffscreenCanvas(32, 32).getContext('2d', { willReadFrequently: true })
  pen.drawImage(canvas, 0, 0, 32, 32)
  return [...pen.getImageData(0, 0, 32, 32).data]
}"""


def wait_until(is_done, failure):
    deadline = time.monotonic() + 20
    while not is_done():
        assert time.monotonic() < deadline, failure
        time.sleep(0.2)


def restart_gpu(tab):
    tab.evaluate(f"for (const it of {CANVASES}) it.oncontextrestored = () => window.wiped.delete(it)")
    tab.evaluate(f"window.wiped = new Set({CANVASES})")
    tab.call("Browser.crashGpuProcess")
    wait_until(lambda: tab.evaluate("wiped.size") == 0, "a canvas was never restored")


def pictures(tab):
    return tab.evaluate(f"{CANVASES}.map({READ_CANVAS})")


def set_motion(tab, preference):
    feature = {"name": "prefers-reduced-motion", "value": preference}
    tab.call("Emulation.setEmulatedMedia", features=[feature])


def press_all(tab, keys):
    for key in keys.split():
        tab.press(key if key.startswith("Arrow") else f"Key{key.upper()}", key)


def has_duck_at_d3(pond):
    return pond[(16 * 32 + 21) * 4 + 3] == 255


# The pond's own canvas never holds still, so only its duck is looked for.
def restart_in_motion(tab):
    set_motion(tab, "no-preference")
    press_all(tab, "ArrowUp ArrowRight d")
    wait_until(lambda: has_duck_at_d3(pictures(tab)[1]), "the duck was never drawn")
    backdrop, _, example = pictures(tab)
    assert any(backdrop) and any(example)
    for _ in range(2):
        restart_gpu(tab)
        wait_until(lambda: pictures(tab)[0] == backdrop, "the water and the bank didn't come back")
        wait_until(lambda: has_duck_at_d3(pictures(tab)[1]), "the duck didn't come back")
        wait_until(lambda: pictures(tab)[2] == example, "the example didn't come back")


# Without motion, each canvas that the page has must come back just as it was.
def expect_every_picture_back(tab, state):
    tab.expect(state)
    tab.wait_for_frames()
    before = pictures(tab)
    assert all(any(picture) for picture in before), f"a canvas is blank at {state!r}"
    restart_gpu(tab)
    wait_until(lambda: pictures(tab) == before, f"a picture didn't come back at {state!r}")


def restart_in_each_state(tab):
    set_motion(tab, "reduce")
    for keys, state in [
        ("", "0 of 3 ducks"),
        ("ArrowUp ArrowRight d", "1 of 3 ducks"),
        ("h h", "Place it"),
        ("t ArrowLeft ArrowUp s", "dead end"),
        ("b ArrowLeft w ArrowDown ArrowDown a", "You found the flock!"),
    ]:
        press_all(tab, keys)
        expect_every_picture_back(tab, state)

    tab.resize(390, 800)
    tab.evaluate("document.querySelector('.example button').click()")
    expect_every_picture_back(tab, "Working it out")


for restarts in [restart_in_each_state, restart_in_motion]:
    with built_page(*GPU_FLAGS) as tab:
        tab.resize(900, 450)
        tab.expect("0 of 3 ducks")
        restarts(tab)
