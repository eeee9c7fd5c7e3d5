#!/usr/bin/env -S python3 -B
"""The whole picture comes back after the browser resets its graphics."""
import time

from chromium import GPU, expect, launch
from graphics import expect_picture, picture, reset_graphics, settled_picture


def the_picture_comes_back_and_can_be_played(tab):
    tab.open("after-the-storm", 1280, 800)
    before, gap = settled_picture(tab), tab.gap(0, 2, "left")
    reset_graphics(tab)
    expect_picture(picture(tab), before)
    tab.click(gap)
    expect(tab.stars(), "3 of 3 stars")


def the_flip_the_hint_and_undo_outlast_two_resets(tab):
    hint = "Let everything drift. You can finish in 2 more moves, 3 in all."
    tab.open("cloudburst", 390, 700, is_flipped=True)
    tab.click(tab.gap(3, 2, "left"))
    tab.click(tab.button("Hint"))
    tab.wait_until("document.querySelector('.outlook').textContent.startsWith('Let')")
    time.sleep(1)
    before = settled_picture(tab)
    for _ in range(2):
        reset_graphics(tab)
        expect_picture(picture(tab), before)
        expect((tab.moves(), tab.outlook()), (1, hint))
    tab.click(tab.button("Undo"))
    expect(tab.moves(), 0)


with launch(GPU) as tab:
    the_picture_comes_back_and_can_be_played(tab)
    the_flip_the_hint_and_undo_outlast_two_resets(tab)
