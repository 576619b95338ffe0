#!/usr/bin/env python3
"""Checks that the words on and above the built game's canvas can be read on a small screen. A page
test can't tell where the browser's font puts them."""
import itertools
import sys

sys.dont_write_bytecode = True
from chromium import open_site

SCREENS = [(320, 480), (320, 568), (375, 553), (390, 664), (568, 320), (667, 331), (1280, 720)]


def check_screen(tab, screen):
    tab.resize(*screen, 1)
    tab.play_for(0.1)
    width, height, texts = tab.run("(c => [c.clientWidth, c.clientHeight, texts])(document.querySelector('canvas'))")
    assert any(box["text"].startswith("The clerk’s square") for box in texts), texts
    for box in texts:
        is_whole = 0 <= box["left"] and box["right"] <= width and 0 <= box["top"] and box["bottom"] <= height
        assert is_whole, f"{screen}: {box} is cut off"
    for a, b in itertools.combinations(texts, 2):
        are_apart = (a["right"] <= b["left"] or b["right"] <= a["left"]
                     or a["bottom"] <= b["top"] or b["bottom"] <= a["top"])
        assert are_apart, f"{screen}: {a} runs into {b}"

    spill = tab.run("""document.querySelector(".speech p").getBoundingClientRect().bottom
      - document.querySelector("canvas").getBoundingClientRect().top""")
    assert spill <= 0, f"{screen}: the canvas covers {spill} pixels of what the clerk says"


with open_site() as (tab, address):
    tab.set_reduced_motion(True)
    tab.open_board(address, [])

    # A rank has all eight looks. Each is seen with an empty square, and with its tally.
    for poured in [400, 120, 1, 201, 99, 101, 37, 200]:
        for screen in SCREENS:
            check_screen(tab, screen)
        tab.pour(poured)
        tab.press("Enter")
        for screen in SCREENS:
            check_screen(tab, screen)
        tab.press("Enter")
