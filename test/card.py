#!/usr/bin/env -S python3 -B
"""Nothing lies over the buttons of the card that ends a voyage."""
import random

from chromium import expect, launch


def covered(tab):
    """Scrolls to each of the card's buttons, and says what else would take a tap anywhere on it."""
    return tab.run("""(async () => {
        const found = new Set()
        for (const button of document.querySelectorAll('.ending button')) {
            button.scrollIntoView({ block: 'nearest', inline: 'nearest', behavior: 'instant' })
            for (const _ of [1, 2]) await new Promise(requestAnimationFrame)
            const box = button.getBoundingClientRect()
            for (let x = box.left + 4; x < box.right - 4; x += 6) {
                for (let y = box.top + 4; y < box.bottom - 4; y += 6) {
                    const top = document.elementFromPoint(x, y)
                    if (button.contains(top)) continue
                    found.add(`${top?.textContent ?? 'the edge'} over ${button.textContent}`)
                }
            }
        }
        return [...found]
    })()""")


def win_home_by_lamplight(tab):
    tab.drop_by_finger(1, 1, "left")
    tab.press("d")
    for gap in [(2, 2, "left"), (3, 3, "left"), (7, 5, "right")]:
        tab.drop_by_finger(*gap)
    expect((tab.stars(), tab.moves()), ("3 of 3 stars", 4))


def either_end_of_sail_drizzle_takes_a_tap(tab):
    for width, height, end in [
        (800, 304, "right - 3"), (800, 304, "left + 3"), (740, 304, "right - 3"), (844, 340, "right - 3"),
    ]:
        tab.open("home-by-lamplight", width, height, has_touch=True)
        win_home_by_lamplight(tab)
        expect(covered(tab), [])
        tab.click(tab.run(f"""{{
            const box = document.querySelector('.ending > button').getBoundingClientRect();
            [box.{end}, box.y + box.height / 2]
        }}"""), "touch")
        tab.wait_until("!document.querySelector('.ending')")
        expect(tab.text(".level-name"), "Drizzle 1")


def win_after_the_storm(tab):
    tab.drop_by_finger(0, 2, "left")
    tab.stars()


def go_down_a_drain(tab):
    for _ in range(2):
        tab.press("d")
    tab.wait_until("document.querySelector('.ending')")


def expect_clear_on_any_screen(tab, draw):
    windows = [(800, 304), (568, 270), (320, 480)]
    windows += [(draw.randint(280, 1000), draw.randint(220, 800)) for _ in range(7)]
    for (width, height), font in zip(windows, [16] * 6 + [9, 20, 24, 32]):
        tab.set_font(font)
        tab.resize(width, height)
        tab.frames(2)
        expect((width, height, font, covered(tab)), (width, height, font, []))


def each_card_is_clear_on_any_screen_with_messages_or_without(tab):
    draw = random.Random(1)
    for slug, end_voyage in [
        ("home-by-lamplight", win_home_by_lamplight), ("after-the-storm", win_after_the_storm),
        ("after-the-storm", go_down_a_drain),
    ]:
        tab.open(slug, 800, 600, has_touch=True)
        end_voyage(tab)
        expect_clear_on_any_screen(tab, draw)

        # A flip that can't be saved brings a notice, and each copied link a toast, which is kept.
        tab.run("""Storage.prototype.setItem = () => { throw new DOMException('', 'QuotaExceededError') }
            navigator.clipboard.writeText = async () => {}
            window.setTimeout = () => 0""")
        tab.press("f")
        for _ in range(3):
            tab.run("document.querySelector('button.copy').click()")
        tab.wait_until("""document.body.innerText.includes("couldn't be saved")""")
        expect_clear_on_any_screen(tab, draw)
        expect(tab.text(".toasts").count("Copied."), 3)


with launch() as tab:
    either_end_of_sail_drizzle_takes_a_tap(tab)
    each_card_is_clear_on_any_screen_with_messages_or_without(tab)
