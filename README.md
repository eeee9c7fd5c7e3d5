# Paper Boat, Leaf Dams

This is a puzzle for the browser. Rain is carrying a paper boat down a gutter, and you steer it past
the drains to a waiting child by moving one twig. It's written in Stet, whose pages are
experimental, and it has only been tried in Chromium.

## Try it

    stet run --watch

Open the address that it prints, in a wide window. The first gutter is After the Storm, and the page
says "Left alone, the boat meets a drain in 2 turns." Two streams leave the boat. Click the middle
of the upper one, which has the dashed line. The twig blocks it, the boat sails home the other way,
and a card gives you three stars and says "Safe home! 1 twig move. It can't be done in fewer."

## How to play

Water runs through the **gaps** between the cobbles, which meet at junctions. Dropping the twig in a
gap blocks it, and counts as one move. The currents are then worked out again, and everything afloat
travels on by one gap. Drift does that too, for free. Leaves lodge in a narrow, mossy gap and make a
**dam**, which blocks it until it bursts. A gutter's **par** is the fewest moves that bring the boat
home, and you'll mostly need dams to make it. Par earns three stars, one move more earns two, and
any more earn one.

The numbers on the picture are called **figures**. They give each gap's flow, what spills over the
curb, and the flow against each dam, so "3 > 2" is a flow of 3 that will burst 2 leaves. The dashed
line is the boat's course, and the orange dots are the leaves'.

| To | Mouse | Finger or stylus | Keys |
|-|-|-|-|
| Try the twig in a gap | point | tap | arrows |
| Stop trying it | point away | tap away | Escape |
| Drop it there | click | tap again | Enter |
| Drift, undo, restart or get a hint | their buttons | their buttons | D, Z, R, H |
| Flip the view | its switch, in Rules | its switch, in Rules | F |

Hints and Undo cost nothing, and a double click counts as one click. Once the way is clear, the boat
sails home by itself. The browser keeps your best results and the flip, but not a voyage that's
under way, and the card says so if a result couldn't be saved. Keys do nothing behind a dialog.

The Gutters button lists twelve that were drawn by hand, and three weathers of 500 each that are
dealt by number: Drizzle at par 2, Shower at par 3 and Downpour at par 4. Choosing the gutter that
you're in keeps your voyage, unless it's over. A weather's field starts at the number that you're
in, or else the lowest that isn't home, and its stars are counted apart from the twelve's. After a
win, the card offers the next gutter, and the twelfth's offers the first Drizzle that isn't home.

Each gutter has a link, such as `?gutter=shower-17`, which starts it afresh and doesn't carry the
flip. The address bar follows the gutter without adding to the history. An address that names no
gutter opens the first of the twelve that's unfinished, or else the very first.

## The rules that must always hold

1. **Water.** At every junction, the whole units that arrive equal those that leave, drain or spill.
   They divide evenly, and an odd unit goes left, which is the boat's left, toward the curb. A wide
   gap holds 8 and a narrow one 3. What won't fit takes the other gap, or else spills over the curb.
2. **Floating.** The boat and the leaves take the branch with the most flow, keep left on a tie, and
   wait where no water leaves. The boat fits any gap, but a leaf lodges in a narrow one.
3. **Dams.** A dam bursts just when the flow against it exceeds its leaves, which then float on.
   That flow is what its gap would carry if that dam alone were gone. Where either of two dams could
   burst and relieve the other, the one with fewer leaves does, or the left on a tie. Nothing passes
   the twig or a dam that holds. So a dam of three never bursts, and nor does one behind the twig.
4. **Par and hints.** Every gutter can be brought home in exactly its par, and never in fewer moves.
   A hint leads home in the fewest moves that are left, and arrives however slow the device is.
5. **Dealt gutters.** Each is different, loses its boat if it's left alone, and needs its floating
   leaves to make par. It has one child, at least two drains, no dead end and no junction that's cut
   off, and it's no longer or broader than Home by Lamplight.
6. **Names and results.** A name or a link always means the same gutter, so seeds.stet, sketch.stet,
   the weathers' extents and the gutters' names must never change. A result is saved only under the
   gutter where it was earned, and never replaces a better one.
7. **The view.** Only the window's shape and the flip decide which way the water runs. It runs up a
   window that's taller than it's wide, and otherwise to the right. A flip turns that half round
   without mirroring it, and ends any preview. Neither a flip nor a reset of the browser's graphics
   changes a voyage, a hint or a result.
8. **Aiming.** The twig lands in the gap that the player pointed at. A finger or a stylus drops it
   only at a second tap on the same gap.
9. **Keeping clear.** Two windows are promised, 390 by 700 and 1280 by 800, flipped or not and with
   or without a touch screen. In those, no figure covers another, a dam or the resting twig. Once
   things are at rest, none lies under the boat or hides more than half of a floating leaf. On any
   screen the whole gutter is drawn, figures are about 15 pixels tall or more, and nothing lies over
   the buttons of the card that ends a voyage.

## What's proved

These hold for any gutter, twig and leaves, in calls that return. The proofs stop short of the
screen, and those marked † rest on Stet's experimental model of a page.

- Rules 1 to 3 hold, no leaf is made or lost, and nothing goes upstream. Working out the water,
  drifting and forecasting always end and never panic, so long as everything is in the gutter and
  each dam is in a narrow gap. That condition is checked on every call, and drifting keeps it true.
- A move is counted just when the twig changes place, and stars follow from the moves and the par.
- The forecast is just what drifting does, and drifting never changes the boat's fate.
- A hint's plan brings the boat home in the fewest moves, and the search says that there's no way
  only when there is none. † A hint is right for the board when it's offered, and the search never
  gives up unless the player has moved on.
- † A win is recorded only when the way home is clear, and only for the voyage and the gutter that
  are being played. The twig can't then be dropped again, short of Undo or Restart.
- No two gutters have the same name. A better result is kept, and a new one never replaces a better
  one or changes another gutter's.
- The gutter that's found for a link has that link's name. A field's text is read as a number just
  when it's 1 to 500, and a weather's first unfinished gutter is the lowest that has no result.
- The camera's direction follows from whether the window is tall and from the flip. † A flip ends
  the preview, and takes no turn, undoes none, restarts nothing, asks no hint and records no result.
- † Moving a finger or a stylus doesn't change a tap's preview. Lifting one takes no turn, unless
  a tap is already trying the gap that it pressed.

## What's only tested

- Two separate searches agree with every gutter's par, and with hints from a sample of positions.
  That a search finishes, and that the rest of the code never panics, is only tested.
- Levels are read as they're drawn. All 1,500 dealt gutters are checked against rule 5, and a
  fingerprint of each weather pins what its names mean.
- Tests play the page by mouse, touch and keys, and read back its words, scores, links and saved
  results, and some of its pixels. So it's only tested that the picture and the words show the
  proved answers, that the twig lands where it's aimed, that a second tap does drop it, that every
  win is saved with the right moves, that good links are recognized, and that a hint goes when the
  position changes.
- The figures' places are checked in a sample of scenes from the twelve and from 60 dealt gutters.
  Beyond rule 9, two thirds of each gap's moss has to show, and a figure has to be nearest to its
  own dam or gap.
- Scripts drive Chromium through graphics resets, an emulated stylus, and many windows and sizes of
  text, to check the water's direction and the card's buttons. Nothing was tried on a real phone.
- Tests check which sounds a turn makes, but nobody has listened to them.

## Limits

- A browser that's killed within seconds of a win may lose it.
- Restart can't be undone.
- The site works only at the top of its host, and a link only in lower case.
- A small phone that's held sideways has to scroll to the buttons, and large text makes the page
  wider than a narrow phone.
- On screens smaller than the promised two, figures may overlap, or hide moss or a leaf.
- The words don't name the gap that's aimed at or hinted, so the game can't be played by ear.

## Working on it

    stet prove --thorough
    stet test --thorough --scripts    # needs Chromium and Python
    slow/every_preview.sh             # run this after changing the picture or a level

- site/src/rules/ has the rules and the levels. Start at fork.stet, then flow.stet and drift.stet.
  scripts/find_seeds.sh picked the dealt gutters' seeds, by the standards in seed_finder.tests.
- site/src/picture/ draws the canvas, starting from painter.stet. figures.stet says what the figures
  read, placement.stet finds them room, and legibility.tests checks that they keep clear.
- site/src/ has the state in session.stet, the input in aiming.stet and the views in app.stet.
  player.tests has the helpers for the page's tests, and test/ has the scripts.

The page uses Stet's look, icons, dialog, toasts, notices, shortcuts and undo. The card at the end
of a voyage isn't a dialog, since that's modal, and would dim the child and shut off Undo.
