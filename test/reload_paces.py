#!/usr/bin/env python3
"""Checks that a reload of the built game draws a new pace only if the jar or the square was run down
to its last three grains. A page test is too slow to tap out the whole jar."""
import sys

sys.dont_write_bytecode = True
from chromium import open_site

# This board's first pace is nearly the fastest, and its taps reach each count below without passing it.
SEED = 1090
CASES = [([396], True), ([397], False), ([20, 4], True), ([20, 3], False), ([3], True)]


def squares_after_a_reload(tab, address):
    """Gives a picture of 18 taps. The same pace pours the same grains, in the same places."""
    tab.open_game(address)
    tab.tap(" ", 18)
    tab.play_for(1)
    return tab.run("document.querySelector('canvas').toDataURL()")


with open_site() as (tab, address):
    tab.resize(640, 480, 1)
    tab.open_board(address, [], SEED)
    at_first_pace = squares_after_a_reload(tab, address)
    assert tab.run("grains") == 25 + 28

    for counts, keeps_first_pace in CASES:
        tab.run("localStorage.clear()")
        tab.open_board(address, [], SEED)
        for count in counts:
            tab.pour(count)

        pictures = [squares_after_a_reload(tab, address) for _ in range(2)]
        if keeps_first_pace:
            assert pictures == [at_first_pace] * 2, f"{counts} lost the first pace"
        else:
            assert len({at_first_pace, *pictures}) == 3, f"{counts} brought a pace back"
