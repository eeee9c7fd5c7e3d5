#!/usr/bin/env -S python3 -B
"""Whenever a reset comes, and whichever canvas it wipes, the picture ends up as if it hadn't."""
from chromium import GPU, launch
from graphics import expect_picture, picture, reset_graphics, settled_picture


def open_next_gutter(tab):
    tab.click(tab.button("Gutters"))
    tab.run("document.querySelector('.picker li:nth-child(2) button').click()")


# Each way to change what's painted.
CHANGES = [
    lambda tab: tab.press("d"),
    lambda tab: tab.press("f"),
    lambda tab: tab.resize(340, 440),
    open_next_gutter,
]


def a_change_while_the_graphics_are_lost_shows_as_it_would_have(tab):
    for change in CHANGES:
        tab.open("after-the-storm", 320, 420)
        change(tab)
        wanted = settled_picture(tab)
        tab.open("after-the-storm", 320, 420)
        reset_graphics(tab, meanwhile=change)
        expect_picture(settled_picture(tab), wanted)


def any_one_canvas_can_be_wiped(tab):
    """A browser needn't restore them all at once, and the page has some that it never shows."""
    tab.ask("Page.addScriptToEvaluateOnNewDocument", source="""{
        window.canvases = new Set()
        const getContext = HTMLCanvasElement.prototype.getContext
        HTMLCanvasElement.prototype.getContext = function (...options) {
            canvases.add(this)
            return getContext.apply(this, options)
        }
    }""")
    tab.open("after-the-storm", 320, 420)
    before = settled_picture(tab)
    for number in range(tab.run("canvases.size")):
        tab.run(f"""{{
            const canvas = [...canvases][{number}]
            canvas.getContext('2d').reset()
            for (const name of ['contextlost', 'contextrestored']) canvas.dispatchEvent(new Event(name))
        }}""")
        tab.frames(2)
        expect_picture(picture(tab), before)


with launch(GPU) as tab:
    a_change_while_the_graphics_are_lost_shows_as_it_would_have(tab)
    any_one_canvas_can_be_wiped(tab)
