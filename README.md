# Paper Boat, Leaf Dams

A puzzle on a 2D canvas, in twelve rainy gutters and 1,500 more that are dealt by number. You have
one twig. Wherever you drop it, every current is worked out again, and the boat and the leaves
travel on by one gap. Bring the boat past the drains to the child in as few twig moves as you can.
You can steer it by hand, but to make par you'll mostly need the leaves to build dams for you.

It's written in Stet, whose pages are experimental. It has only been tried in Chromium.

    stet run --watch                  # serves the page, and prints its address
    stet prove --thorough
    stet test --thorough --scripts    # the page's tests need Chromium, and the scripts Python
    slow/every_preview.sh             # run this after changing the picture or a level

## Playing

| To | Mouse | Finger or stylus | Keys |
|-|-|-|-|
| See what the twig would do in a gap | point | tap | arrows |
| Stop trying it | point away | tap away | Escape |
| Drop it there, for one move | click | tap again | Enter |
| Let everything travel on, for free | Drift | Drift | D |
| Undo, restart or get a hint | their buttons | their buttons | Z, R, H |
| Flip the view | its switch, in Rules | its switch, in Rules | F |

The dashed line is the boat's course, and the orange dots are the leaves'. Once the way is clear,
the boat sails home by itself. Par earns three stars, one move more earns two, and any other way
home earns one. Hints and Undo cost nothing. The browser keeps your best results, but not a voyage
that's under way. A mouse's double click on the gutter counts as one click.

A stylus works just as a finger does, and hovering with it does nothing. Either drops the twig only
at a second tap on the same gap, even if the mouse or the arrows were already trying that gap.

Nothing is drawn over the buttons of the card that ends a voyage, though a short window may have to
be scrolled to one. While it shows, toasts stack above its buttons, and a notice, such as that a
result couldn't be saved, is written on the card.

Choosing the gutter that you're in only closes the list, even while the boat sails home by itself.
Once the boat is home or down a drain, it starts that gutter afresh. A hint arrives however slow the
device, unless you've moved on. Once you've made a move, it gives both the moves to come and the
total.

In a window of 390 by 700 or 1280 by 800, with a touch screen or without, no figure covers another,
a dam's leaves or the resting twig. Once things are at rest, none hides more than half of a floating
leaf, or lies under the boat. To keep clear, a flow may be written upstream of a dam, or beside its
gap. On any screen the whole gutter is in view, and figures stay about 15 pixels tall or more. To
make room for them, a long gutter's lanes spread across a small screen. Where there's still too
little, each figure takes the spot where it hides the least, and would sooner hide something that
floats than a dam, the twig or another figure.

If the browser resets its graphics, the whole picture is back as soon as the browser allows, which
in Chromium is half a second. The voyage, its Undo steps and any hint stay as they were.

## Flipping the view

A tall screen is a window that's taller than it's wide, and any other counts as wide. The water runs
up a tall screen, and from left to right on a wide one. "Flip the view" turns the gutter half round,
at the same size, so that it runs down, or from right to left. It isn't a mirror image, so the curb
changes sides and stays on the boat's left. The boat, the child and the figures stay upright, and
the pointer and the arrows go by what's drawn. These must always hold:

- Only the window's shape and the flip decide which way the water runs.
- Flipping never changes a voyage, a hint or a result.
- The twig lands in the gap that the player pointed at.
- Figures keep clear in the flipped view as they do in the other.

The child stands a little further on, or further down, where the umbrella would otherwise hide the
boat or be cut off, and on a wide screen turns to face the boat.

On a short phone, or with large text, the gutter is drawn smaller and never turned. If the words
above it would take more than 45% of a tall screen, they scroll, so that it stays in view.

A flip takes effect at once, even while the boat is moving, and ends any preview. It's no move, and
no step for Undo. The switch starts off, and the browser keeps it for every gutter and every tab.
It's no part of a link, and the small pictures in Gutters don't follow it. Like D, F does nothing
while a dialog is open. Holding it down flips the view only once.

## Fresh gutters

Beside the twelve, the page deals gutters in three weathers: Drizzle at par 2, Shower at par 3 and
Downpour at par 4. Each has numbers 1 to 500, as in "Shower 17". These must always hold:

- Every dealt gutter can be brought home in exactly its par, and never in fewer moves.
- A name or a link always means the same gutter, on any device and in any later version.
- A result is saved only under the gutter where it was earned, and nobody loses a star.

Left alone, a dealt gutter's boat meets a drain, and par can't be made without the leaves that start
afloat. It has one child, at least two drains, no dead end and no junction that's cut off, and it's
no longer or broader than Home by Lamplight. No two are the same.

There's never a wait for one, so the page has no "Rain is falling…" and nothing to cancel. Each is
sketched from a seed that was picked beforehand. That takes a few milliseconds, and the gutter then
opens as one of the twelve does. So seeds.stet, sketch.stet, the weathers' extents and the gutters'
names must never change.

In Gutters, a weather's field starts at the gutter that you're in, or else at the lowest number that
you haven't brought home, or else at 1. It takes digits, with any spaces around them. Each weather
has its own tally, and "of 36 stars" counts only the twelve. After a win, the card offers the next
number, or the list after 500. Home by Lamplight's also offers the first Drizzle that isn't home, if
there is one.

Every gutter has an address, such as `?gutter=shower-17` or `?gutter=home-by-lamplight`, which
starts it afresh. The address bar follows the gutter, and adds nothing to the history. The bare
address opens the first of the twelve that's unfinished. So does one that names no gutter, and the
page then says so. Copy link copies the address, or shows it if the browser refuses.

## The rules

The brief gives three:

1. At every junction, the whole units of water that arrive equal those that leave or spill.
2. Floating things take the branch with the most flow, and keep left on a tie.
3. A dam bursts only when the flow exceeds its leaf count.

Where it's silent, this page decides:

- Left is the boat's left, toward the curb. That's up on a wide screen, and left on a tall one. In
  the flipped view it's down, and right.
- Water divides evenly, and an odd unit goes left. A wide gap holds 8 and a narrow one 3. What won't
  fit takes the other gap, or else spills over the curb, however far from it the junction is.
- Water that reaches a drain, or the child's puddle, counts as leaving.
- The flow against a dam is what its gap would carry if that dam alone were gone. The gap beside it
  counts as closed if it has the twig or a dam that holds, and as open if its dam is bursting. So a
  dam of three leaves never bursts, and nor does one that has the twig in front of it.
- A dam bursts just when that flow exceeds its leaves. Where either of two dams could burst and so
  relieve the other, only the one with fewer leaves does, or the left one on a tie.
- A dam that holds lets nothing through, so no more leaves reach it. Leaves have to meet first to
  make a bigger one. When it bursts, its leaves float on.
- The boat fits any gap. Where no water leaves a junction, whatever floats there waits.

## Limits

- A browser that's killed within seconds of a win may lose it.
- Restart can't be undone.
- The site works only at the top of its host, and a link only in lower case.
- A small phone that's held sideways has to scroll to the buttons, and large text makes the page
  wider than a narrow phone.
- On screens smaller than the promised two, figures may overlap, or hide moss or a leaf.
- The words don't name the gap that's aimed at or hinted, so the game can't be played by ear.

## What's proved

These hold for any gutter, twig and leaves, in calls that return. Working out the water, drifting
and forecasting are also proved to end, and never to panic, on a scene that fits its gutter.

The proofs stop short of the screen. That the figures, the dashed line, the gold ring and the words
show these answers, and that the twig lands where the player pointed, is only tested. The rules that
are marked † rest on Stet's experimental model of a page.

**The water:**

- What arrives at a junction is its rain, plus what the junctions upstream send it. That equals
  what leaves it or spills.
- A drain or the puddle takes all that reaches it, and no other junction drains any. All the rain
  ends up there, or over the curb.
- Water divides evenly, with an odd unit going left, up to 8 in a wide gap and 3 in a narrow one.
  None passes the twig or a dam that holds, and it spills only when no open gap has room.
- The flow against a dam is what its gap would carry if that dam alone were gone, with a holding dam
  beside it closing its gap as the twig would. The dam bursts just when that exceeds its leaves.
  Where either of two could burst, it's the one with fewer leaves, or the left on a tie.
- A dam that bursts carries more water than it has leaves. No dam holds while enough water to burst
  it spills past, counting only as much as its gap could carry. A gap with the twig carries none.

**A turn:**

- The boat and each floating leaf take the branch with the most flow, or the left on a tie, and stay
  put only if no water leaves. A leaf lodges just when that branch is narrow, and is freed just when
  its dam bursts. No leaf is made or lost, and nothing goes upstream.
- A dam of three or more leaves stays, and so does one that has the twig in front of it.
- A move is counted just when the twig changes place, and things then travel on the new flow.

**The forecast and the win:**

- The forecast is just what drifting does, until the boat leaves the gutter or nothing moves. The
  boat's fate is where it is then, and drifting never changes that.
- † Once the way home is clear, the twig can't be dropped again, short of Undo or Restart.
- † The page records a win only when the way home is clear, and only for the voyage that's on the
  board and the gutter that's being played. That every win does get saved, with the right moves and
  under the right name, is only tested.
- No two of the 1,512 gutters have the same name, which is what results are kept under.
- A new result never replaces a better one, or changes another gutter's. A better one is kept.
- Par earns three stars, one move more earns two, and any more earn one. That each gutter's par
  really is its fewest moves is only tested.

**Choosing a gutter:**

- A field's text is read as a number just when it's digits for 1 to 500, apart from spaces round it.
- The search for a weather's first unfinished gutter finds the lowest number that has no result. It
  finds none only if all 500 have one.
- If a link's name is recognized, the gutter that's found has that name. That good links are
  recognized, and that no two gutters share one, is only tested.

**Hints,** from any position:

- A hint's plan brings the boat home, and no way home drops the twig fewer times.
- If the search says that there's no way home, there is none.
- † A hint is right for the position on the board at the moment when it's offered. That it goes when
  the position changes is only tested.
- † A search never gives up without an answer, however slow the device, unless the player has moved
  on. That it does finish, and that nothing else on the page stops it, is only tested.

**A finger or a stylus:**

- † Moving one over the gutter, or off it, doesn't change a tap's preview. Lifting one takes no
  turn, unless the gap that it pressed is already being tried by a tap. That a first tap does show a
  preview, and that a second does drop the twig, is only tested.

**A flip:**

- † Flipping ends this tab's preview. It takes no turn, undoes none, restarts nothing, asks for no
  hint and records no result. That the view does turn, and that the voyage and the hint are the same
  afterwards, is only tested.

## What's checked as it runs

That a scene fits its gutter: the boat and the leaves are in it, and each dam is in a narrow gap.
That's checked when a level is read, and whenever the water is worked out. Drifting is proved to
keep it true.

## What's only tested

- That the search reaches a verdict, and that the other code never panics. Hints are set beside a
  separate, exhaustive search at up to 250 positions in each level, and in random gutters. In those,
  asking afresh at every turn also gets home in the moves that were first promised.
- Reading the levels, which are drawn again and compared with their pictures. A picture with any one
  slip is refused, or read as it's drawn. Both searches agree with each par.
- The dealt gutters, all 1,500 of them. The proved search and the separate one both find that each
  takes exactly its par, and more than that, or can't be won, without the leaves that start afloat.
  Each has the shape that's promised above, no two have the same junctions and gaps, and the pointer
  and the arrows reach every gap. A fingerprint of each weather pins what its names mean, as native
  code and as JavaScript.
- The list's fields, tallies and refusals, the cards' offers, links, the history and Copy link. A
  browser that refuses to copy is a pretend one. Dealt gutters are won on the page in each weather.
- The page: that a won boat does sail on, that its result reaches the browser's storage with the
  right moves and under the right name, that a hint goes when the position changes, Undo, and
  choosing the gutter that you're in. On a pretend slow device, a hint arrives after several frames,
  and none does if the player drifts meanwhile.
- What the page shows. Tests play all twelve levels by mouse and the first by touch and by keys, and
  read back the words, scores and saved results. On the canvas they check pixels for the boat, its
  course, the water, the strongest branch and the hint. The figures there are checked before they're
  drawn, for every kind of fork, and the rest by eye.
- Where the figures go, at 390 by 700 and 1280 by 800. With every set of dams that play can bring
  about, and the twig in every gap, they cover nothing that they mustn't, at least two thirds of
  each gap's moss shows, and a dam's figure is nearest its own dam. The gate samples the previews
  that lift the twig out of a gap, and slow/every_preview.sh checks them all for what's covered.
  Both take the twelve, and a sample of 60 dealt gutters, which is every 25th. All 1,500 passed the
  whole check when their seeds were picked.
- That the figures still do all that wherever the boat and the leaves float, that no leaf is more
  than half hidden, and that a flow is nearest its own gap and out from under the boat. This is
  sampled, in the same 72 gutters, in both views, and on a touch phone's canvas too. The slow script
  takes a sample that's 30 times as large. One run took 59 million scenes from all 1,512 gutters,
  and no leaf in them was more than a tenth hidden.
- The flipped view. The twelve's figures get the same checks there. In the 60 dealt gutters, each
  figure is on the same spot of the street as in the usual view. In all 1,512, on six sizes of
  canvas, the boat and the child are wholly in view, and the child doesn't hide the boat. On the
  page, a flip leaves the voyage, Undo, a hint, the search for one and the result as they were, and
  lasts through a reload.
- That the pointer, the arrows and the picture agree on a canvas of any shape, flipped or not, and
  that a preview's words fit on seven sizes of screen.
- That the picture comes back after a graphics reset. Scripts crash Chromium's GPU process, also
  while the player drifts, flips, resizes or changes gutter, and wipe each canvas by itself.
- Which way the water runs, in 144 windows with fonts from 9 to 72 pixels, and that a tall one has
  the whole canvas in view.
- That nothing lies over a card's buttons, in 60 windows, half of them with toasts and a notice.
- An emulated stylus, in runs of three taps, hovers and arrows, mixed with a finger and a mouse. If
  it leaves the gutter during a mouse's preview, Chromium says that the mouse has left too.
- Which sounds a turn makes. Nobody has listened to them.

## The code

site/src/rules/ has the rules and the levels, with no vars or views. Start at fork.stet, then
flow.stet and drift.stet. search_proof.stet has the lemmas for the hints' search. deal.stet
deals a gutter, and scripts/find_seeds.sh picked its seed, by the standards in seed_finder.tests.
site/src/picture/ draws the canvas, from painter.stet, and placement.stet places its figures. The files
beside them have the state (session.stet), the address (link.stet), which way round the view is
(flip.stet) and the views (app.stet).

The Python scripts in test/ drive the built page through test/chromium.py, for what a page test
can't play: a graphics reset, a stylus, the browser's font, and what's on top at a point.

It uses Stet's look, icons, dialog, toasts, notices, shortcuts and undo. The card at the end of a
voyage isn't a dialog, since that's modal, and would dim the child and shut off Undo.
