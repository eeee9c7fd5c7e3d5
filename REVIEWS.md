# Reviews

## 2027-01-08, at 2186606

Two bugs, both in the picture. None was found in the rules, the hints or the results. Everything was
tried on the built page in headless Chromium, with emulated touch, and not on a real phone.

### Bugs, worst first

**1. After the browser resets its graphics, the gutter is drawn wrongly, and the pointer misses.**

- Input: open Cloudburst at 390 by 700, and have the browser lose the canvas's context and restore
  it. That can happen when a graphics driver resets, or a phone takes memory back from a browser in
  the background. To bring it about, start Chromium with `--enable-gpu --use-gl=angle
  --use-angle=swiftshader --enable-unsafe-swiftshader --ignore-gpu-blocklist
  --enable-gpu-rasterization`, and send the DevTools command `Browser.crashGpuProcess`. The canvas
  gets `contextlost` and then `contextrestored`.
- Right: the picture comes back as it was. README.md says that the whole gutter is in view, and that
  the twig lands in the gap that the player pointed at.
- Seen: the cobbles, moss, drains and curb are gone. The water is drawn too large and runs across
  the screen, with its figures on their sides, and the child and half the gutter are out of view.
  In After the Storm at 1280 by 800, what's left is drawn in the top left corner. Pointing at 12 of
  the 13 gaps that I tried there aims at nothing, and the other aims at a different gap.
- The page says nothing, and waiting, Drift and Restart don't mend it. A flip or another gutter does.

**2. On a short phone that's held upright, the flipped water runs sideways and not down.**

- Input: with a touch screen and a window of 375 by 553, which is about what an iPhone SE has between
  its browser's bars, turn on "Flip the view" and open After the Storm.
- Right: the boat is near the top and the child near the bottom. The ticket says that "the water runs
  from top to bottom on a tall screen", and README.md says the same.
- Seen: the boat is at the right, the child is at the left, and the water runs from right to left.
  So no setting makes it run down. It's the same in Home by Lamplight and Drizzle 1, at 375 by 590,
  and in Home by Lamplight at 320 by 568.
- The direction can also change from one gutter to the next. At 412 by 620, flipped, Breaking Point
  runs from right to left, and the next gutter, A Light Touch, runs down.

### For the owner to decide

- **A browser that's killed just after a win loses it,** with no warning. One that was killed 2
  seconds after a win in After the Storm came back with no stars. After 12 seconds or more, wins were
  kept. README.md says that nobody loses a star.
- **Restart can't be undone.** One stray R, which is just above F and D, throws away the voyage and
  its Undo steps. So does a reload, as README.md says.
- **On a small phone that's held sideways, the buttons are below the screen.** At 667 by 331, 640 by
  300 and 568 by 270, the player has to scroll to Hint, Restart, Undo and Drift. Play works after that.
- **The page is blank if it's served from a folder,** such as `/boat/`. It works only at the top of a
  site, which README.md doesn't say.
- **The tests of the figures don't use a touch phone's sizes.** At 390 by 700 they take the canvas to
  be 487 or 507 pixels tall, but with a touch screen it's 480 or 499. I ran their checks at those
  sizes, unflipped, and all 1,512 gutters passed. In the dealt ones, that took a fifth of the
  previews that lift the twig.

### What else was tried, and was right

- A model of the rules, written afresh from README.md, agrees with all 1,512 pars, and that each
  boat meets a drain if it's left alone.
- Some 3,600 random steps in 145 voyages, by mouse and by touch on six sizes of screen, mixed drops,
  Drift, Undo, Restart, hints, flips and resizes. Every preview, outlook, count of moves, hint's count
  and saved best that was read back matched the model.
- Keys behind each dialog, Caps Lock, a Cyrillic keyboard, a held Enter, and a win that ends while
  Gutters is open. A flip, Restart and Undo during a hint's search.
- Odd text in a weather's field, and links that are empty, doubled, badly escaped or very long.
- Wins in two tabs, and after Back. Storage that's full or blocked, which the page reports. A logbook
  that's cut short, which is set aside.
- The slowest hint that I could find took 1 second, or 7 with the processor slowed four times.

## 2027-01-08, a second review, at c6b07d7

This one looked where the first didn't: at what the figures and the boat hide, other ways to point,
the ending's card, browser settings, sound and the clipboard. It found four small bugs, and none
loses a result. The code hasn't changed, so the two above still stand. Everything was seen on the
built page in headless Chromium, with touch and a stylus emulated, and not on a real device.

A gap is named by the column and lane of the junction that it leaves, both from 0, and its side.

### Bugs, worst first

**1. On a phone, a figure hides a floating leaf, so that three leaves look like two.**

- Input: open Downpour 14 at 390 by 700 with a touch screen, and make no move. Look at junction
  (3,3), just past the dam that reads "3 > 2".
- Right: three leaves float there, as they're seen to at 1280 by 800. The player has to count them,
  since nothing else gives their number, and a dam of three never bursts where a dam of two can.
  README.md's list of what's kept clear leaves out floating leaves, but the picture misleads.
- Seen: two leaves. The third is wholly under the figure "3", and appears after one Drift.
- It's rare. Going by the page's own placing of figures, a leaf is all but hidden at the start of 1
  of the 1,512 gutters at this size, 2 at 360 by 640, and 10 at 844 by 340. It also happens in
  mid-voyage, as in Shower 70 after dropping the twig at (4,1) left and drifting once.

**2. A stylus on a touch screen drops the twig at its first tap, and its second takes another turn.**

- Input: open After the Storm at 390 by 700 with a touch screen. With a stylus that doesn't hover,
  tap the gap at (0,2) right, wait a second, and tap it again. In DevTools, that's
  `Input.dispatchMouseEvent` with `pointerType: "pen"`, pressed and released.
- Right: the first tap shows a preview, and the second drops the twig, as they do for a finger. Rules
  says "On a touch screen, tap once to try and again to drop."
- Seen: the first tap drops the twig and costs a move, with no preview. The second drifts, and the
  boat goes down the drain. A stylus that hovers does get a preview, as a mouse does.

**3. The boat covers a figure.**

- Input: in Breaking Point at 1280 by 800, Drift, drop the twig at (0,2) right, Drift, and drop it at
  (3,1) left. Look at the gap between the bursting dam and the boat.
- Right: its flow, 3, can be read. The ticket says that "every figure" stays "upright and readable".
- Seen: the boat hides about half of the digit, for as long as it rests there. At 390 by 700 it hides
  less, flipped or not. Downpour 52 does the same after Drift, (1,1) left and (2,2) left. The dam's
  own "3 > 2" still shows.

**4. On a phone that's held sideways, Hint lies over the last card's button, and swallows taps.**

- Input: win Home by Lamplight at 800 by 304 with a touch screen, and tap the right end of "Sail
  Drizzle 1".
- Right: Drizzle 1 opens, as it does from the button's left end.
- Seen: nothing happens. The disabled Hint is drawn on top of the card, so that the two labels run
  together. It covers 35% of the button there, 40% at 740 by 304 and 22% at 812 by 325.

### For the owner to decide

- **Larger text turns a phone's gutter sideways.** With the browser's font at 20 pixels and not 16,
  Home by Lamplight runs from left to right at 390 by 700, which is one of the two promised sizes.
  That widens the first review's second bug. At 24 pixels, the page is also wider than that screen.
- **A link has to be in small letters.** `?gutter=Shower-17` gets "There's no such gutter."
- **The game can't be played by ear.** The words never say which gap the arrows have reached, or
  which one has the gold ring.

### What else was tried, and was right

- Keys after the focused button is disabled or its card has gone, a held D, and D with Ctrl, Alt,
  Meta or Shift. Quick taps, a long press, two fingers, and taps after a pinch zoom.
- Copy link with the permission really denied, which shows the link, and with no clipboard API,
  where the link still pastes.
- Sound reaches the output after a tap, doesn't clip in a win, and obeys Mute. Nobody has listened.
- A hint still arrives if the tab is frozen during its search.
- Links through `/index.html`, or with a fragment. Forced colors, with less motion asked for.
- Windows up to 7680 by 4320. After 180 flips and restarts and 30 visits to Gutters, the page's
  heap and its count of nodes had stopped growing.
