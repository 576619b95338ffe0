#!/usr/bin/env python3
"""Checks that each sound of the built game plays when it's due, or never. A browser holds sound back
until the page has had a click, a key or a finger lifted, and a page test can't hear that."""
import sys

sys.dont_write_bytecode = True
from chromium import Tab, open_site


def is_patter(pitches):
    return len(pitches) > 10 and min(pitches) >= 2200


def check_first_orders(tab, hold, seconds, has_march):
    hold(tab, "Hold to pour", seconds)
    first = tab.heard()
    assert is_patter(first) or hold == Tab.hold_finger, first
    tab.play_for(0.5)
    assert not tab.heard(), "there was patter after the pour"

    hold(tab, "Hand it in")
    tab.wait_for_the_count()

    # The march's steps rise from 330, and each of the bell's tunes has one of these.
    pitches = tab.heard()
    assert (330 in pitches) == has_march and {220, 440, 523.25} & set(pitches) and max(pitches) < 2200, pitches

    hold(tab, "Next order")
    tab.play_for(0.1)
    hold(tab, "Hold to pour", 2)
    assert is_patter(tab.heard())

    # A phone call can stop the sound later on too. Nothing is saved up then, and it comes back.
    tab.run("audio.suspend()")
    hold(tab, "Hold to pour", 2)
    assert is_patter(tab.heard())


# Each has a browser of its own, since one remembers that a site has been allowed sound.
for hold, seconds, has_march in [(Tab.hold_finger, 5, True), (Tab.hold_finger, 2, False), (Tab.hold_mouse, 2, False)]:
    with open_site() as (tab, address):
        tab.send("Emulation.setTouchEmulationEnabled", enabled=hold == Tab.hold_finger)
        tab.set_reduced_motion(not has_march)
        tab.resize(360, 640, 1)
        tab.open_board(address, [])
        check_first_orders(tab, hold, seconds, has_march)
