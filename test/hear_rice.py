#!/usr/bin/env python3
"""Checks that the sound of the built game can't stand in for looking at the rice. A page test can't
hear it."""
import re
import sys

sys.dont_write_bytecode = True
from chromium import open_site

COUNT_TICKS = """{
  const { start } = OscillatorNode.prototype;
  OscillatorNode.prototype.start = function (when) {
    window.ticks += 1;
    start.call(this, when);
  };
}"""


def pour_for(tab, seconds):
    """Gives the ticks that were heard, and the grains that the clerk then counts."""
    tab.run("window.ticks = 0")
    tab.send("Input.dispatchKeyEvent", type="keyDown", key=" ")
    tab.play_for(seconds)
    tab.send("Input.dispatchKeyEvent", type="keyUp", key=" ")
    ticks = tab.run("ticks")
    tab.press("Enter")
    tab.play_for(0.1)
    grains = int(re.search(r"\d+", tab.run("document.querySelector('.speech h2').textContent"))[0])
    tab.press("Enter")
    tab.play_for(0.1)
    return ticks, grains


with open_site() as (tab, address):
    tab.send("Page.addScriptToEvaluateOnNewDocument", source=COUNT_TICKS)
    tab.send("Emulation.setEmulatedMedia", features=[{"name": "prefers-reduced-motion", "value": "reduce"}])
    tab.open_board(address, [200, 120, 36])
    ticks, grains = pour_for(tab, 2)
    assert abs(ticks - grains) > 5, f"{ticks} ticks for {grains} grains"
