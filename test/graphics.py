#!/usr/bin/env -S python3 -B
"""Whenever the browser resets its graphics, the picture ends up as if it hadn't."""
import time
from concurrent.futures import ThreadPoolExecutor

from chromium import GPU, expect, launch


def picture(tab):
    """The canvas's colors, in patches that are too coarse to show how an edge was smoothed."""
    return tab.run("""{
        const copy = new OffscreenCanvas(40, 40).getContext('2d', { willReadFrequently: true })
        copy.imageSmoothingQuality = 'high'
        copy.drawImage(document.querySelector('canvas'), 0, 0, 40, 40);
        [...copy.getImageData(0, 0, 40, 40).data]
    }""")


def settled_picture(tab):
    tab.frames(2)
    time.sleep(0.7)
    tab.frames(2)
    return picture(tab)


def expect_picture(seen, wanted):
    worst = max(abs(one - other) for one, other in zip(seen, wanted))
    assert worst <= 16, f"a patch of the picture is out by {worst} of 255"


def reset_graphics(tab, meanwhile=lambda tab: None):
    """Returns two frames after the browser has restored the canvas, which takes it half a second."""
    tab.run("""window.lost = window.restored = false
        document.querySelector('canvas').oncontextlost = () => { lost = true }
        document.querySelector('canvas').oncontextrestored = () => { restored = true }; 0""")
    tab.ask_browser("Browser.crashGpuProcess")
    tab.wait_until("lost")
    meanwhile(tab)
    tab.wait_until("restored")
    tab.frames(2)


def the_picture_comes_back_and_can_be_played(tab):
    tab.open("after-the-storm", 1280, 800)
    before, gap = settled_picture(tab), tab.gap(0, 2, "left")
    reset_graphics(tab)
    expect_picture(picture(tab), before)
    tab.click(gap)
    expect(tab.stars(), "3 of 3 stars")


def the_flip_the_hint_and_undo_outlast_two_resets(tab):
    hint = "Let everything drift. You can finish in 2 more moves, 3 in all."
    tab.open("cloudburst", 390, 700, is_flipped=True)
    tab.click(tab.gap(3, 2, "left"))
    tab.click(tab.button("Hint"))
    tab.wait_until("document.querySelector('.outlook').textContent.startsWith('Let')")
    time.sleep(1)
    before = settled_picture(tab)
    for _ in range(2):
        reset_graphics(tab)
        expect_picture(picture(tab), before)
        expect((tab.moves(), tab.outlook()), (1, hint))
    tab.click(tab.button("Undo"))
    expect(tab.moves(), 0)


def open_next_gutter(tab):
    tab.click(tab.button("Gutters"))
    tab.run("document.querySelector('.picker li:nth-child(2) button').click()")


# Each way to change what's painted.
CHANGES = [
    lambda tab: tab.press("d"),
    lambda tab: tab.press("f"),
    lambda tab: tab.resize(340, 440),
    open_next_gutter,
]


def a_change_while_the_graphics_are_lost_shows_as_it_would_have(tab):
    for change in CHANGES:
        tab.open("after-the-storm", 320, 420)
        change(tab)
        wanted = settled_picture(tab)
        tab.open("after-the-storm", 320, 420)
        reset_graphics(tab, meanwhile=change)
        expect_picture(settled_picture(tab), wanted)


def any_one_canvas_can_be_wiped(tab):
    """A browser needn't restore them all at once, and the page has some that it never shows."""
    tab.ask("Page.addScriptToEvaluateOnNewDocument", source="""{
        window.canvases = new Set()
        const getContext = HTMLCanvasElement.prototype.getContext
        HTMLCanvasElement.prototype.getContext = function (...options) {
            canvases.add(this)
            return getContext.apply(this, options)
        }
    }""")
    tab.open("after-the-storm", 320, 420)
    before = settled_picture(tab)
    for number in range(tab.run("canvases.size")):
        tab.run(f"""{{
            const canvas = [...canvases][{number}]
            canvas.getContext('2d').reset()
            for (const name of ['contextlost', 'contextrestored']) canvas.dispatchEvent(new Event(name))
        }}""")
        tab.frames(2)
        expect_picture(picture(tab), before)


def in_a_new_browser(checks):
    with launch(GPU) as tab:
        for check in checks:
            check(tab)


# One after another, these would take over a minute.
with ThreadPoolExecutor() as pool:
    list(pool.map(in_a_new_browser, [
        [the_picture_comes_back_and_can_be_played, the_flip_the_hint_and_undo_outlast_two_resets],
        [a_change_while_the_graphics_are_lost_shows_as_it_would_have, any_one_canvas_can_be_wiped],
    ]))
