#!/usr/bin/env -S python3 -B
"""Only the window's shape and the flip decide which way the water runs, at any size of text."""
import random

from chromium import expect, launch

GUTTERS = ["after-the-storm", "breaking-point", "a-light-touch", "home-by-lamplight", "drizzle-1"]
FONTS = [9, 16, 20, 24, 32, 72]


def direction(tab):
    (x, y), (later_x, later_y) = tab.drawn_at(0, 0), tab.drawn_at(1, 0)
    if abs(later_y - y) > abs(later_x - x):
        return "down" if later_y > y else "up"
    return "right" if later_x > x else "left"


def shows_whole_canvas(tab):
    return tab.run("""{
        const box = document.querySelector('canvas').getBoundingClientRect()
        const { clientWidth, clientHeight } = document.documentElement
        box.top >= 0 && box.bottom <= clientHeight && box.left >= 0 && box.right <= clientWidth
    }""")


def place_of(tab, color):
    """How far across and down the canvas the middle of a color's pixels is, each from 0 to 1."""
    return tab.run(f"""{{
        const board = document.querySelector('canvas'), {{ width, height }} = board
        const pixels = board.getContext('2d').getImageData(0, 0, width, height).data
        const found = [...Array(width * height).keys()]
            .filter(i => {color}.every((part, j) => pixels[4 * i + j] == part))
        const median = values => values.sort((a, b) => a - b)[values.length >> 1];
        [median(found.map(i => i % width)) / width, median(found) / width / height]
    }}""")


def ends(tab):
    """The ends of the canvas where the boat's hull and the child's coat are."""
    def end_near(x, y):
        near = {"top": y, "bottom": 1 - y, "left": x, "right": 1 - x}
        return {end for end, distance in near.items() if distance < 1 / 3}

    return end_near(*place_of(tab, [251, 247, 236])), end_near(*place_of(tab, [255, 203, 48]))


def on_a_short_phone_the_water_runs_up_or_down(tab):
    tab.open("after-the-storm", 375, 553, has_touch=True)
    expect((direction(tab), ends(tab)), ("up", ({"bottom"}, {"top"})))
    tab.open("after-the-storm", 375, 553, is_flipped=True, has_touch=True)
    expect((direction(tab), ends(tab)), ("down", ({"top"}, {"bottom"})))
    tab.drop_by_finger(0, 2, "left")
    expect(tab.stars(), "3 of 3 stars")


def in_a_wide_or_square_window_it_runs_across(tab):
    for width, height in [(553, 375), (600, 600)]:
        tab.open("after-the-storm", width, height, has_touch=True)
        expect((direction(tab), ends(tab)), ("right", ({"left"}, {"right"})))
        tab.open("after-the-storm", width, height, is_flipped=True, has_touch=True)
        expect((direction(tab), ends(tab)), ("left", ({"right"}, {"left"})))


def flipped_the_water_and_the_down_key_run_down(tab):
    twig = [169, 105, 47]
    for slug, width, height, font in [
        ("breaking-point", 412, 620, 16), ("a-light-touch", 412, 620, 16),
        ("home-by-lamplight", 320, 568, 16), ("home-by-lamplight", 390, 700, 20),
    ]:
        tab.open(slug, width, height, is_flipped=True, has_touch=True, font=font)
        expect(direction(tab), "down")
        tab.resize(width, height, pixel_ratio=2)  # Otherwise the twig is too thin to find.
        rows = []
        for _ in range(3):
            tab.press("ArrowDown")
            tab.frames(2)
            rows.append(place_of(tab, twig)[1])
        assert rows[0] + 0.03 < rows[1] < rows[2] - 0.03, f"in {slug}, the twig was held at {rows}"


def in_any_window(tab):
    draw = random.Random(1)
    for font in FONTS:
        for is_flipped in [False, True]:
            slug = draw.choice(GUTTERS)
            tab.open(slug, 600, 600, is_flipped, has_touch=draw.random() < 0.5, font=font)
            windows = [(600, 601), (600, 600), (601, 600), (320, 568), (375, 553), (568, 320)]
            windows += [(draw.randint(280, 900), draw.randint(280, 900)) for _ in range(6)]
            for width, height in windows:
                tab.resize(width, height)
                tab.frames(2)
                case = (slug, font, width, height)
                ways = ["up", "down"] if height > width else ["right", "left"]
                expect((case, direction(tab)), (case, ways[is_flipped]))
                assert height <= width or shows_whole_canvas(tab), f"some is out of view in {case}"


with launch() as tab:
    on_a_short_phone_the_water_runs_up_or_down(tab)
    in_a_wide_or_square_window_it_runs_across(tab)
    flipped_the_water_and_the_down_key_run_down(tab)
    in_any_window(tab)
