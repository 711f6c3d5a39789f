#!/usr/bin/env python3
# Turns pages in windows that a solved pond fits, and a fresh one doesn't. A page test can't, since
# its scrollbars take no room.
import json
from chromium import built_page

JOURNAL = {"sheets": {"puddle-1": {"ducks": ["B2n", "D3e", "B4w"], "was_solved": True}}}
SPOTS = "[...document.querySelectorAll('.pager button')].map(it => it.getBoundingClientRect().toJSON())"
PAGE_HEIGHT = "Math.ceil(document.querySelector('main').getBoundingClientRect().height)"


def turn_page(tab, button, shown):
    tab.evaluate(f"document.querySelector('[aria-label=\"{button}\"]').click()")
    tab.expect(shown)


with built_page() as tab:
    tab.expect("0 of 3 ducks")
    tab.evaluate(f"localStorage.journal = {json.dumps(json.dumps(JOURNAL))}")
    tab.call("Page.reload")
    tab.expect("You found the flock!")
    for width in [500, 768, 900, 1280]:
        tab.resize(width, 700)
        tab.resize(width, tab.evaluate(PAGE_HEIGHT) + 20)
        spots = tab.evaluate(SPOTS)
        turn_page(tab, "Next pond", "0 of 3 ducks")
        assert tab.evaluate("document.documentElement.scrollHeight > innerHeight"), "it still fits"
        assert tab.evaluate(SPOTS) == spots, f"the buttons moved at a width of {width}"
        turn_page(tab, "Previous pond", "You found the flock!")
