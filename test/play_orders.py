#!/usr/bin/env python3
"""Plays the built game, and checks what a page test can't reach: the bell's notes, the words on the
canvas, silence, a right mouse button that's held, and a browser that refuses to copy."""
import sys

sys.dont_write_bytecode = True
from chromium import open_site

REMARKS = [
    (200, "I counted twice. I may have to sit down.", [523, 659, 784, 1047]),
    (220, "+10%. The king will never notice.", [523, 784]),
    (222, "+11%. A heavy hand.", [440]),
    (150, "−25%. The jar is not your own, you know.", [440]),
    (260, "+30%. This is how kingdoms go bankrupt.", [294, 220]),
]


def hand_in(tab):
    tab.press("Enter")
    tab.wait_for_the_count()
    tab.play_for(0.1)


def check_remarks_and_bells(tab, address):
    for poured, remark, bell in REMARKS:
        tab.open_board(address, [])
        tab.hold_mouse("Hold to pour")
        tab.pour(poured)
        tab.heard()
        hand_in(tab)
        assert tab.said("p") == remark, tab.said("p")

        # The march's steps come first, each a little higher than the last, from 330.
        pitches = [int(pitch + 0.5) for pitch in tab.heard()]
        steps = pitches[:-len(bell)]
        assert pitches[-len(bell):] == bell, f"{poured} grains rang {pitches}"
        assert steps[0] == 330 and steps == sorted(set(steps)) and len(steps) <= poured // 10, steps


def words_on_each_square(tab):
    """Gives the caption and the totals of the clerk's square, and then those of the player's."""
    middle = tab.run("texts.find(box => box.text == '×8').left")
    boxes = [box for box in tab.run("texts") if box["text"] != "×8"]
    return [[box["text"] for box in boxes if (box["left"] > middle) == is_players] for is_players in [False, True]]


def check_captions(tab, address):
    clerks = ["The clerk’s square: 25 grains"]
    tab.open_board(address, [])
    for poured, caption in [(399, "Your square: pour 200"), (400, "The jar is empty")]:
        tab.pour(poured)
        assert words_on_each_square(tab) == [clerks, [caption]], words_on_each_square(tab)

    tab.pour(37)
    hand_in(tab)
    counted = words_on_each_square(tab)
    assert counted == [clerks + ["10", "20"], ["Your square: 37 of 200", "10", "20", "30"]], counted


def check_silence(tab, address):
    tab.open_board(address, [])
    tab.hold_mouse("Turn sound off")
    for _ in range(2):
        tab.press(" ", seconds=2)
        hand_in(tab)
        assert not tab.heard(), "a note played with the sound off"
        tab.open_game(address)

    tab.hold_mouse("Turn sound on")
    tab.press(" ", seconds=2)
    patter = tab.heard()
    assert len(patter) > 10 and min(patter) >= 2200, patter


def check_right_button(tab, address):
    tab.open_board(address, [])
    tab.pour(10)
    for label in ["The clerk’s square", "Hold to pour", "Take back"]:
        tab.hold_mouse(label, seconds=1, button="right")
        assert tab.run("grains") == 25 + 10, f"the right button moved rice on {label}"

    hand_in(tab)
    assert tab.said("h2").startswith("You poured 10."), tab.said("h2")


def check_refused_copy(tab, address):
    tab.send("Browser.setPermission", permission={"name": "clipboard-write"}, setting="denied")
    tab.open_board(address, [100] * 16)
    tab.choose("Early reading")
    tab.choose("Copy the result")
    while not (notice := tab.run("document.querySelector('.toast')?.textContent")):
        tab.play_for(0.1)
    assert notice.removesuffix("×") == "This browser wouldn’t copy it.", notice


for check in [check_remarks_and_bells, check_captions, check_silence, check_right_button, check_refused_copy]:
    with open_site() as (tab, address):
        tab.resize(1280, 800, 1)
        check(tab, address)
