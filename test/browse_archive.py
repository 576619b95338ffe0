#!/usr/bin/env python3
"""Looks through an archive of 100 boards in the built game. It has to open in two seconds, have all
its words readable on a phone, and leave the rice as it was, even after a no to pouring a board again."""
import json
import random
import sys
import time

sys.dont_write_bytecode = True
from chromium import open_site

# What's asked in each order of board 1, and whether its grains are longer, shorter or the same.
READ_LEDGER = """[...document.querySelectorAll(".ledger tbody tr")].map(({ cells }) =>
  [+cells[3].textContent.match(/\\d+/), /longer/.test(cells[2].textContent) - /shorter/.test(cells[2].textContent)])"""

# Each line of text that's off the screen's side, clipped by a box round it, or under another. While
# a question is asked, only its own words count.
FIND_HIDDEN_WORDS = """(() => {
  const question = document.querySelector("dialog[open]");
  const faults = [], lines = [], walker = document.createTreeWalker(question ?? document.body, NodeFilter.SHOW_TEXT);
  while (walker.nextNode()) {
    const node = walker.currentNode, range = new Range(), text = node.data.trim();
    if (!text || !node.parentElement.checkVisibility() || node.parentElement.closest("thead, .sr-only")) continue;
    range.selectNode(node);
    for (const box of range.getClientRects()) {
      if (box.left < 0 || box.right > document.documentElement.clientWidth) faults.push(`${text} is off the screen`);
      if (question && (box.top < 0 || box.bottom > innerHeight)) faults.push(`${text} is off the screen`);
      for (let around = node.parentElement; around != document.body; around = around.parentElement) {
        if (getComputedStyle(around).overflow == "visible") continue;
        const edge = around.getBoundingClientRect();
        if (box.left < edge.left - 1 || box.right > edge.right + 1 || box.top < edge.top - 1 || box.bottom > edge.bottom + 1)
          faults.push(`${text} is cut off`);
      }

      // A line's box has some room above and below its letters.
      const room = box.height / 6;
      lines.push({ text, left: box.left + 1, right: box.right - 1, top: box.top + room, bottom: box.bottom - room });
    }
  }
  lines.forEach((a, i) => lines.slice(0, i).forEach(b => {
    if (a.left < b.right && b.left < a.right && a.top < b.bottom && b.top < a.bottom) faults.push(`${a.text} meets ${b.text}`);
  }));
  return lines.length > (question ? 4 : 50) ? faults : ["there are hardly any words"];
})()"""


def picture(tab):
    tab.play_for(1)
    return tab.run("document.querySelector('canvas').toDataURL()")


def check_words(tab):
    for width, height in [(320, 568), (667, 375), (800, 600), (880, 700), (1280, 720), (360, 640)]:
        tab.resize(width, height, 1)
        tab.play_for(0.1)
        faults = tab.run(FIND_HIDDEN_WORDS)
        assert not faults, f"at {width} × {height}: {faults[:5]}"


with open_site() as (tab, address):
    tab.resize(360, 640, 1)
    tab.open_board(address, [100] * 63)
    tab.pour(1)
    tab.press("Enter")
    tab.play_for(2)
    tab.press("Enter")
    tab.play_for(0.1)
    orders = tab.run(READ_LEDGER)

    # The player's eye improves, and one board is a friend's, who poured 100 each time.
    chance = random.Random(1)
    boards = [[min(400, round(asked * (0.55 + 0.002 * n) ** step * 2 ** chance.gauss(0, 0.25))) for asked, step in orders]
              for n in range(100)]
    boards[97] = [100] * 64
    entries = [{"number": n + 1, "board": {"seed": 1, "poured": poured}, "date": "2026-12-28"} for n, poured in enumerate(boards)]
    tab.run(f"localStorage.archive = '{json.dumps({'entries': entries})}'")
    tab.open_board(address, [100] * 4)
    tab.pour(30)
    before = picture(tab), tab.run("JSON.stringify(localStorage)")

    began = time.monotonic()
    tab.choose("The archive")
    seconds = time.monotonic() - began
    assert tab.run("document.querySelectorAll('.boards tbody tr').length") == 100
    assert seconds < 2, f"the archive took {seconds:.1f} seconds to open"
    assert tab.run("document.querySelector('.eyebrow').textContent").startswith("The joint verdict")
    check_words(tab)

    for board in ["Board 1", "Board 100"]:
        tab.choose(board)
        check_words(tab)
        for key in [" ", "Backspace"]:
            tab.press(key, seconds=0.5)
        tab.choose("Pour these orders again")
        check_words(tab)
        tab.choose("Cancel")
        tab.choose("The archive")

    tab.choose("Back to the table")
    assert (picture(tab), tab.run("JSON.stringify(localStorage)")) == before, "the rice or the save has changed"
    print(f"The archive opened in {seconds:.2f} seconds.")
