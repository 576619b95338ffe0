#!/usr/bin/env python3
"""Checks that each sound of the built game plays when it's due, or never. A browser holds sound back
until the page has had a click, a key or a finger lifted, and a page test can't hear that."""
import sys

sys.dont_write_bytecode = True
from chromium import open_site

# Keeps each note's pitch, and whether it was left to wait for a clock that had stopped.
WATCH_NOTES = """{
  const { start } = OscillatorNode.prototype;
  window.notes = [];
  OscillatorNode.prototype.start = function (when) {
    notes.push({ pitch: this.frequency.value, is_held_back: this.context.state != "running" });
    start.call(this, when);
  };
}"""


def heard(tab):
    """Gives the pitches that have played since it was last asked."""
    notes = tab.run("notes.splice(0)")
    late = sum(note["is_held_back"] for note in notes)
    assert late == 0, f"{late} notes were left to play later"
    return [note["pitch"] for note in notes]


def is_patter(pitches):
    return len(pitches) > 10 and min(pitches) >= 2200


def touch(tab, name, seconds):
    x, y = tab.run(f"""(box => [box.x + box.width / 2, box.y + box.height / 2])
      (document.querySelector('[aria-label="{name}"]').getBoundingClientRect())""")
    tab.send("Input.dispatchTouchEvent", type="touchStart", touchPoints=[{"x": x, "y": y}])
    tab.play_for(seconds)
    tab.send("Input.dispatchTouchEvent", type="touchEnd", touchPoints=[])


def hand_in(tab):
    touch(tab, "Hand it in", 0)
    while not tab.run("document.querySelector('.speech h2').textContent").startswith("You poured"):
        tab.play_for(0.1)


with open_site() as (tab, address):
    tab.send("Page.addScriptToEvaluateOnNewDocument", source=WATCH_NOTES)
    tab.send("Emulation.setTouchEmulationEnabled", enabled=True)
    tab.resize(360, 640, 1)
    tab.open_board(address, [])

    touch(tab, "Hold to pour", 5)
    tab.play_for(0.5)
    heard(tab)

    # The march's steps rise from 330, and each of the bell's tunes has one of these.
    hand_in(tab)
    pitches = heard(tab)
    assert 330 in pitches and {220, 440, 523.25} & set(pitches) and max(pitches) < 2200, pitches

    touch(tab, "Next order", 0)
    tab.play_for(0.1)
    touch(tab, "Hold to pour", 1)
    assert is_patter(heard(tab))
