#!/usr/bin/env python3
"""Plays a rank of the built game, which has all eight looks and all eight requests, and counts every
grain on the canvas. A page test reads one pixel at a time, which is too slow for that."""
import pathlib
import re
import statistics
import sys

sys.dont_write_bytecode = True
from chromium import open_site

FIND_GRAINS = pathlib.Path(__file__).with_name("find_grains.js").read_text()
SCREENS = [(1280, 800, 2), (320, 568, 3), (568, 320, 3)]

# These cover a surplus, a shortfall, a single grain, the whole jar and each number of blocks.
POURS = [400, 120, 1, 201, 99, 101, 37, 200]


def is_on(square, grain):
    return (square["left"] < grain["left"] and grain["right"] < square["right"]
            and square["top"] < grain["top"] and grain["bottom"] < square["bottom"])


def look_on_each_screen(tab, shown, poured):
    """Gives the grains of each square, having checked that they're all there and all whole."""
    for screen in SCREENS:
        tab.resize(*screen)
        tab.play_for(0.15)
        found = tab.run(FIND_GRAINS)
        heaps = [[grain for grain in found["grains"] if is_on(square, grain)] for square in found["squares"]]
        counts = [len(heap) for heap in heaps]
        assert counts == [shown, poured], f"{screen}: {counts} are drawn, for {shown} and {poured}"
        assert len(found["grains"]) == shown + poured, f"{screen}: there's rice off the squares"
        for heap in heaps:
            # A square's grains are all one size, but for the pixels along their outlines.
            usual = statistics.median(grain["area"] for grain in heap)
            odd = [grain for grain in heap if abs(grain["area"] - usual) > 1.5 * usual ** 0.5]
            assert not odd, f"{screen}: these aren't whole grains of {usual} pixels: {odd}"
        yield heaps


def row_lengths(heap):
    """Splits upright grains into rows, where they stop being level or there's a wide gap."""
    height = heap[0]["bottom"] - heap[0]["top"]
    levels = []
    for grain in sorted(heap, key=lambda grain: grain["top"]):
        if not levels or grain["top"] - levels[-1][0]["top"] > height / 2:
            levels.append([])
        levels[-1].append(grain)

    lengths = []
    for level in levels:
        lefts = sorted(grain["left"] for grain in level)
        gaps = [right - left for left, right in zip(lefts, lefts[1:])]
        lengths.append(1)
        for gap in gaps:
            if gap > 3 * min(gaps):
                lengths.append(0)
            lengths[-1] += 1
    return sorted(lengths, reverse=True)


def play_order(tab, poured):
    demand, caution = tab.said("h2"), tab.said("p")
    print(demand, caution, f"Pouring {poured}.", flush=True)
    shown, multiple = re.match(r"Here lie (\d+)\. (\w+)", demand).groups()
    shown = int(shown)
    asked = shown * {"Double": 2, "Triple": 3, "Eight": 8}[multiple]
    size = 2 if "longer grains" in caution else 0.5 if "shorter grains" in caution else 1

    tab.pour(poured)
    tab.tap("Backspace", 3)
    tab.play_for(0.4)
    tab.pour(poured)
    tab.play_for(0.6)
    for clerks, players in look_on_each_screen(tab, shown, poured):
        areas = [statistics.mean(grain["area"] for grain in heap) for heap in [clerks, players]]
        assert abs(areas[1] / areas[0] / size - 1) < 0.1, f"the grains' areas are {areas}"

    tab.press("Enter")
    tab.wait_for_the_count()
    assert tab.said("h2").startswith(f"You poured {poured}."), tab.said("h2")
    for clerks, players in look_on_each_screen(tab, shown, poured):
        for heap in [clerks, players]:
            rows = [10] * (len(heap) // 10) + [len(heap) % 10] * (len(heap) % 10 > 0)
            assert row_lengths(heap) == rows, f"the rows have {row_lengths(heap)}"
        surplus = sum(grain["tint"] == "surplus" for grain in clerks + players)
        assert surplus == max(0, poured - asked), f"{surplus} are marked as too many"

    tab.press("Enter")
    tab.play_for(0.05)
    return caution


with open_site() as (tab, address):
    tab.resize(*SCREENS[0])
    tab.open_board(address, [])
    looks = {play_order(tab, poured) for poured in POURS}
    assert len(looks) == 8, looks
