#!/usr/bin/env python3
"""Checks that the sound of the built game can't stand in for looking at the rice. A page test can't
hear it."""
import re
import sys

sys.dont_write_bytecode = True
from chromium import open_site

# Every frame takes a sixtieth of a second of the game's time, however busy the machine is.
STEADY_FRAMES = """{
  const request = requestAnimationFrame;
  let frames = 0, last;
  window.requestAnimationFrame = callback => request(now => {
    if (now !== last) [frames, last] = [frames + 1, now];
    callback(frames * 1000 / 60);
  });
}"""


def pour_for(tab, seconds):
    """Gives the ticks that were heard, and the grains that the clerk then counts."""
    tab.heard()
    tab.run("""(async () => {
      const send = type =>
        document.querySelector("#app").dispatchEvent(new KeyboardEvent(type, { key: " ", bubbles: true }));
      send("keydown");
      for (let frame = 0; frame < %d; frame++) await new Promise(requestAnimationFrame);
      send("keyup");
    })()""" % (60 * seconds))
    ticks = len(tab.heard())
    tab.press("Enter")
    tab.play_for(0.1)
    grains = int(re.search(r"\d+", tab.said("h2"))[0])
    tab.press("Enter")
    tab.play_for(0.1)
    return ticks, grains


with open_site() as (tab, address):
    tab.run_before_each_page(STEADY_FRAMES)
    tab.set_reduced_motion(True)
    tab.open_board(address, [])

    # The browser allows no sound until it has had a real key.
    tab.press("x")

    # A rank has all eight requests, and each of its jars has a pace of its own.
    ticks, grains = zip(*[pour_for(tab, 1.5) for _ in range(8)])
    assert max(grains) > 2 * min(grains), grains
    assert 0 < min(ticks) >= max(ticks) - 2, f"there were {ticks} ticks for {grains} grains"
