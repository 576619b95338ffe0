#!/usr/bin/env python3
"""Checks that each sound of the built game plays when it's due, or never. A browser holds sound back
until the page has had a click, a key or a finger lifted, and a page test can't hear that."""
import sys

sys.dont_write_bytecode = True
from chromium import open_site

# Keeps each note's pitch, and whether it was left to wait for a clock that had stopped.
WATCH_NOTES = """{
  const { start } = OscillatorNode.prototype;
  window.notes = [];
  OscillatorNode.prototype.start = function (when) {
    window.audio = this.context;
    notes.push({ pitch: this.frequency.value, is_held_back: this.context.state != "running" });
    start.call(this, when);
  };
}"""


def heard(tab):
    """Gives the pitches that have played since it was last asked."""
    notes = tab.run("notes.splice(0)")
    late = sum(note["is_held_back"] for note in notes)
    assert late == 0, f"{late} notes were left to play later"
    return [note["pitch"] for note in notes]


def is_patter(pitches):
    return len(pitches) > 10 and min(pitches) >= 2200


def middle_of(tab, name):
    return tab.run(f"""(box => ({{ x: box.x + box.width / 2, y: box.y + box.height / 2 }}))
      (document.querySelector('[aria-label="{name}"]').getBoundingClientRect())""")


def touch(tab, name, seconds=0):
    tab.send("Input.dispatchTouchEvent", type="touchStart", touchPoints=[middle_of(tab, name)])
    tab.play_for(seconds)
    tab.send("Input.dispatchTouchEvent", type="touchEnd", touchPoints=[])


def click(tab, name, seconds=0):
    place = middle_of(tab, name)
    tab.send("Input.dispatchMouseEvent", type="mousePressed", button="left", clickCount=1, **place)
    tab.play_for(seconds)
    tab.send("Input.dispatchMouseEvent", type="mouseReleased", button="left", clickCount=1, **place)


def check_first_orders(tab, press, seconds, has_march):
    press(tab, "Hold to pour", seconds)
    first = heard(tab)
    assert is_patter(first) or press == touch, first
    tab.play_for(0.5)
    assert not heard(tab), "there was patter after the pour"

    press(tab, "Hand it in")
    while not tab.run("document.querySelector('.speech h2').textContent").startswith("You poured"):
        tab.play_for(0.1)

    # The march's steps rise from 330, and each of the bell's tunes has one of these.
    pitches = heard(tab)
    assert (330 in pitches) == has_march and {220, 440, 523.25} & set(pitches) and max(pitches) < 2200, pitches

    press(tab, "Next order")
    tab.play_for(0.1)
    press(tab, "Hold to pour", 2)
    assert is_patter(heard(tab))

    # A phone call can stop the sound later on too. Nothing is saved up then, and it comes back.
    tab.run("audio.suspend()")
    press(tab, "Hold to pour", 2)
    assert is_patter(heard(tab))


# Each has a browser of its own, since one remembers that a site has been allowed sound.
for press, seconds, motion in [(touch, 5, "no-preference"), (touch, 2, "reduce"), (click, 2, "reduce")]:
    with open_site() as (tab, address):
        tab.send("Page.addScriptToEvaluateOnNewDocument", source=WATCH_NOTES)
        tab.send("Emulation.setTouchEmulationEnabled", enabled=press == touch)
        tab.send("Emulation.setEmulatedMedia", features=[{"name": "prefers-reduced-motion", "value": motion}])
        tab.resize(360, 640, 1)
        tab.open_board(address, [])
        check_first_orders(tab, press, seconds, has_march=motion != "reduce")
