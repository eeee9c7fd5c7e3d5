#!/usr/bin/env -S python3 -B
"""Nothing lies over the buttons of the card that ends a voyage."""
from chromium import expect, launch


def covered(tab):
    """Scrolls to each of the card's buttons, and says what else would take a tap anywhere on it."""
    return tab.run("""(async () => {
        const found = new Set()
        for (const button of document.querySelectorAll('.ending button')) {
            button.scrollIntoView({ block: 'nearest', inline: 'nearest', behavior: 'instant' })
            for (const _ of [1, 2]) await new Promise(requestAnimationFrame)
            const box = button.getBoundingClientRect()
            for (let x = box.left + 4; x < box.right - 4; x += 6) {
                for (let y = box.top + 4; y < box.bottom - 4; y += 6) {
                    const top = document.elementFromPoint(x, y)
                    if (button.contains(top)) continue
                    found.add(`${top?.textContent ?? 'the edge'} over ${button.textContent}`)
                }
            }
        }
        return [...found]
    })()""")


def drop(tab, *gap):
    for _ in range(2):
        tab.click(tab.gap(*gap), "touch")


def win_home_by_lamplight(tab):
    drop(tab, 1, 1, "left")
    tab.press("d")
    for gap in [(2, 2, "left"), (3, 3, "left"), (7, 5, "right")]:
        drop(tab, *gap)
    expect((tab.stars(), tab.moves()), ("3 of 3 stars", 4))


def either_end_of_sail_drizzle_takes_a_tap(tab):
    for width, height, end in [
        (800, 304, "right - 3"), (800, 304, "left + 3"), (740, 304, "right - 3"), (844, 340, "right - 3"),
    ]:
        tab.open("home-by-lamplight", width, height, has_touch=True)
        win_home_by_lamplight(tab)
        expect(covered(tab), [])
        tab.click(tab.run(f"""{{
            const box = document.querySelector('.ending > button').getBoundingClientRect();
            [box.{end}, box.y + box.height / 2]
        }}"""), "touch")
        tab.wait_until("!document.querySelector('.ending')")
        expect(tab.text(".level-name"), "Drizzle 1")


with launch() as tab:
    either_end_of_sail_drizzle_takes_a_tap(tab)
