#!/usr/bin/env -S python3 -B
"""A stylus works as a finger does, whether or not it can hover."""
import itertools
import time

from chromium import expect, launch

AWAY = (5, 5)
LEFT_ALONE = "Left alone, the boat meets a drain in 2 turns."
PREVIEWS = {
    "left": "With the twig here, the boat is home in 4 turns.",
    "right": "With the twig here, the boat meets a drain in 2 turns.",
}
TAP_AGAIN = " Tap again to drop it."


def seen(tab):
    tab.frames(2)
    return tab.moves(), tab.outlook()


def tap(tab, side, hovers=False):
    at = tab.gap(0, 2, side)
    if hovers:
        before = seen(tab)
        tab.hover(at, "pen")
        expect(seen(tab), before)
    tab.click(at, "pen")
    tab.hover(AWAY, "pen")


def one_tap_tries_a_gap_and_a_second_drops_the_twig(tab, hovers):
    tab.open("after-the-storm", 390, 700, has_touch=True)
    tap(tab, "right", hovers)
    time.sleep(1)
    expect(seen(tab), (0, PREVIEWS["right"] + TAP_AGAIN))
    tap(tab, "right", hovers)
    expect(seen(tab), (1, "Left alone, the boat meets a drain in 1 turn."))


def a_tap_on_another_gap_tries_that_and_a_mouse_needs_one_click(tab):
    tab.click(tab.button("Restart"), "pen")
    expect(seen(tab), (0, LEFT_ALONE))
    tap(tab, "right")
    tap(tab, "left")
    expect(seen(tab), (0, PREVIEWS["left"] + TAP_AGAIN))
    tap(tab, "left")
    expect((tab.stars(), tab.moves()), ("3 of 3 stars", 1))
    tab.click(tab.button("Sail again"), "pen")
    expect(seen(tab), (0, LEFT_ALONE))
    tab.click(tab.gap(0, 2, "left"))
    expect((tab.stars(), tab.moves()), ("3 of 3 stars", 1))


def take_step(tab, step, last_step):
    action, pointer, side = step
    if action == "arrow":
        tab.press("Escape")
        tab.press("ArrowUp")
    elif action == "hover":
        tab.hover(tab.gap(0, 2, side) if side else AWAY, pointer)
    else:
        tab.click(tab.gap(0, 2, side), pointer, count=2 if step == last_step else 1)


def by_the_rules(steps):
    """What the page should say after these steps, or None if they drop the twig."""
    words, tapped = LEFT_ALONE, None
    for action, pointer, side in steps:
        if action == "arrow":
            words, tapped = PREVIEWS[side] + " Enter drops it.", None
        elif action == "hover" and pointer == "mouse":
            words, tapped = PREVIEWS[side], None
        elif action == "tap" and side == tapped:
            return None
        elif action == "tap":
            words, tapped = PREVIEWS[side] + TAP_AGAIN, side
    return words


def takes_the_cursor_off_its_preview(steps):
    """Chromium's cursor follows a stylus. So at its next layout, it says that the mouse has left."""
    return any(step == ("hover", "pen", None) and by_the_rules(steps[:at]) in PREVIEWS.values()
               for at, step in enumerate(steps))


def in_any_order_only_a_second_tap_on_a_gap_drops_the_twig(tab):
    steps = [
        ("tap", "pen", "left"), ("tap", "pen", "right"), ("tap", "touch", "left"),
        ("hover", "pen", "right"), ("hover", "pen", None), ("hover", "mouse", "left"),
        ("arrow", None, "left"),
    ]
    tab.open("after-the-storm", 320, 420)
    for order in itertools.product(steps, repeat=3):
        if by_the_rules(order[:2]) is None or takes_the_cursor_off_its_preview(order):
            continue
        tab.press("r")
        for last_step, step in zip((None,) + order, order):
            take_step(tab, step, last_step)
        moves, words = seen(tab)
        expect((order, None if moves else words), (order, by_the_rules(order)))


with launch() as tab:
    one_tap_tries_a_gap_and_a_second_drops_the_twig(tab, hovers=True)
    one_tap_tries_a_gap_and_a_second_drops_the_twig(tab, hovers=False)
    a_tap_on_another_gap_tries_that_and_a_mouse_needs_one_click(tab)
    in_any_order_only_a_second_tap_on_a_gap_drops_the_twig(tab)
