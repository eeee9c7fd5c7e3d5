#!/usr/bin/env -S python3 -B
"""A stylus works as a finger does, whether or not it can hover."""
import time

from chromium import expect, launch

AWAY = (5, 5)
LEFT_ALONE = "Left alone, the boat meets a drain in 2 turns."
PREVIEWS = {
    "left": "With the twig here, the boat is home in 4 turns.",
    "right": "With the twig here, the boat meets a drain in 2 turns.",
}
TAP_AGAIN = " Tap again to drop it."


def seen(tab):
    tab.frames(2)
    return tab.moves(), tab.outlook()


def tap(tab, side, hovers=False):
    at = tab.gap(0, 2, side)
    if hovers:
        before = seen(tab)
        tab.hover(at, "pen")
        expect(seen(tab), before)
    tab.click(at, "pen")
    tab.hover(AWAY, "pen")


def one_tap_tries_a_gap_and_a_second_drops_the_twig(tab, hovers):
    tab.open("after-the-storm", 390, 700, has_touch=True)
    tap(tab, "right", hovers)
    time.sleep(1)
    expect(seen(tab), (0, PREVIEWS["right"] + TAP_AGAIN))
    tap(tab, "right", hovers)
    expect(seen(tab), (1, "Left alone, the boat meets a drain in 1 turn."))


def a_tap_on_another_gap_tries_that_and_a_mouse_needs_one_click(tab):
    tab.click(tab.button("Restart"), "pen")
    expect(seen(tab), (0, LEFT_ALONE))
    tap(tab, "right")
    tap(tab, "left")
    expect(seen(tab), (0, PREVIEWS["left"] + TAP_AGAIN))
    tap(tab, "left")
    expect((tab.stars(), tab.moves()), ("3 of 3 stars", 1))
    tab.click(tab.button("Sail again"), "pen")
    expect(seen(tab), (0, LEFT_ALONE))
    tab.click(tab.gap(0, 2, "left"))
    expect((tab.stars(), tab.moves()), ("3 of 3 stars", 1))


with launch() as tab:
    one_tap_tries_a_gap_and_a_second_drops_the_twig(tab, hovers=True)
    one_tap_tries_a_gap_and_a_second_drops_the_twig(tab, hovers=False)
    a_tap_on_another_gap_tries_that_and_a_mouse_needs_one_click(tab)
