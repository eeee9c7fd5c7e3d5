# Reviews

## 2027-01-08, at 2186606

Two bugs, both in the picture. None was found in the rules, the hints or the results. Everything was
tried on the built page in headless Chromium, with emulated touch, and not on a real phone.

### Bugs, worst first

**1. After the browser resets its graphics, the gutter is drawn wrongly, and the pointer misses.**

- Input: open Cloudburst at 390 by 700, and have the browser lose the canvas's context and restore
  it. That can happen when a graphics driver resets, or a phone takes memory back from a browser in
  the background. To bring it about, start Chromium with `--enable-gpu --use-gl=angle
  --use-angle=swiftshader --enable-unsafe-swiftshader --ignore-gpu-blocklist
  --enable-gpu-rasterization`, and send the DevTools command `Browser.crashGpuProcess`. The canvas
  gets `contextlost` and then `contextrestored`.
- Right: the picture comes back as it was. README.md says that the whole gutter is in view, and that
  the twig lands in the gap that the player pointed at.
- Seen: the cobbles, moss, drains and curb are gone. The water is drawn too large and runs across
  the screen, with its figures on their sides, and the child and half the gutter are out of view.
  In After the Storm at 1280 by 800, what's left is drawn in the top left corner. Pointing at 12 of
  the 13 gaps that I tried there aims at nothing, and the other aims at a different gap.
- The page says nothing, and waiting, Drift and Restart don't mend it. A flip or another gutter does.

**2. On a short phone that's held upright, the flipped water runs sideways and not down.**

- Input: with a touch screen and a window of 375 by 553, which is about what an iPhone SE has between
  its browser's bars, turn on "Flip the view" and open After the Storm.
- Right: the boat is near the top and the child near the bottom. The ticket says that "the water runs
  from top to bottom on a tall screen", and README.md says the same.
- Seen: the boat is at the right, the child is at the left, and the water runs from right to left.
  So no setting makes it run down. It's the same in Home by Lamplight and Drizzle 1, at 375 by 590,
  and in Home by Lamplight at 320 by 568.
- The direction can also change from one gutter to the next. At 412 by 620, flipped, Breaking Point
  runs from right to left, and the next gutter, A Light Touch, runs down.

### For the owner to decide

- **A browser that's killed just after a win loses it,** with no warning. One that was killed 2
  seconds after a win in After the Storm came back with no stars. After 12 seconds or more, wins were
  kept. README.md says that nobody loses a star.
- **Restart can't be undone.** One stray R, which is just above F and D, throws away the voyage and
  its Undo steps. So does a reload, as README.md says.
- **On a small phone that's held sideways, the buttons are below the screen.** At 667 by 331, 640 by
  300 and 568 by 270, the player has to scroll to Hint, Restart, Undo and Drift. Play works after that.
- **The page is blank if it's served from a folder,** such as `/boat/`. It works only at the top of a
  site, which README.md doesn't say.
- **The tests of the figures don't use a touch phone's sizes.** At 390 by 700 they take the canvas to
  be 487 or 507 pixels tall, but with a touch screen it's 480 or 499. I ran their checks at those
  sizes, unflipped, and all 1,512 gutters passed. In the dealt ones, that took a fifth of the
  previews that lift the twig.

### What else was tried, and was right

- A model of the rules, written afresh from README.md, agrees with all 1,512 pars, and that each
  boat meets a drain if it's left alone.
- Some 3,600 random steps in 145 voyages, by mouse and by touch on six sizes of screen, mixed drops,
  Drift, Undo, Restart, hints, flips and resizes. Every preview, outlook, count of moves, hint's count
  and saved best that was read back matched the model.
- Keys behind each dialog, Caps Lock, a Cyrillic keyboard, a held Enter, and a win that ends while
  Gutters is open. A flip, Restart and Undo during a hint's search.
- Odd text in a weather's field, and links that are empty, doubled, badly escaped or very long.
- Wins in two tabs, and after Back. Storage that's full or blocked, which the page reports. A logbook
  that's cut short, which is set aside.
- The slowest hint that I could find took 1 second, or 7 with the processor slowed four times.
