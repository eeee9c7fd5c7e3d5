# Paper Boat, Leaf Dams

A puzzle on a 2D canvas, in twelve rainy gutters. You have one twig. Wherever you drop it, every
current is worked out again, and the boat and the leaves travel on by one gap. Bring the boat past
the drains to the child in as few twig moves as you can. You can steer it by hand, but to make par
you'll mostly need the leaves to build dams for you.

It's written in Stet, whose pages are experimental. It has only been tried in Chromium.

    stet run --watch                  # serves the page, and prints its address
    stet prove --thorough
    stet test --thorough --scripts    # the page's tests need Chromium

## Playing

| To | Mouse | Touch | Keys |
|-|-|-|-|
| See what the twig would do in a gap | point | tap | arrows |
| Drop it there, for one move | click | tap again | Enter |
| Let everything travel on, for free | Drift | Drift | D |
| Undo, restart or get a hint | their buttons | their buttons | Z, R, H |

The dashed line is the boat's course, and the orange dots are the leaves'. Once the way is clear,
the boat sails home by itself. Par earns three stars, one move more earns two, and any other way
home earns one. Hints and Undo cost nothing. The browser keeps your best results, but not a voyage
that's under way.

## The rules

The brief gives three:

1. At every junction, the whole units of water that arrive equal those that leave or spill.
2. Floating things take the branch with the most flow, and keep left on a tie.
3. A dam bursts only when the flow exceeds its leaf count.

Where it's silent, this page decides:

- Left is the boat's left, toward the curb. That's up on a wide screen, and left on a tall one.
- Water divides evenly, and an odd unit goes left. A wide gap holds 8 and a narrow one 3. What won't
  fit takes the other gap, or else spills over the curb, however far from it the junction is.
- Water that reaches a drain, or the child's puddle, counts as leaving.
- The flow against a dam is what its gap would carry if that junction had no dams. So a dam of three
  leaves never bursts, and nor does one that has the twig in front of it.
- A dam that holds lets nothing through, so no more leaves reach it. Leaves have to meet first to
  make a bigger one. When it bursts, its leaves float on.
- The boat fits any gap. Where no water leaves a junction, whatever floats there waits.

## What's proved

These hold for any gutter, twig and leaves. They cover calls that return: that the code never
panics is only tested.

- What arrives at a junction is its rain, plus what the junctions upstream send it. That equals
  what leaves it or spills.
- In a turn, the boat and each floating leaf take the branch with the most flow, or the left on a
  tie, and stay put only if no water leaves. A leaf lodges just when that branch is narrow. No leaf
  is made or lost, and the boat never goes upstream.
- A dam's leaves are freed just when the flow in its gap exceeds their number. No water passes the
  twig, or a dam that holds.
- Given the room in a junction's two gaps, neither carries more than that, and water spills only if
  both are full or dammed. Looking up that room is only tested.
- A move is counted just when the twig changes place, and things then travel on the new flow.

## What's only tested

- That water divides evenly, against dealing it out a unit at a time.
- Reading the levels, the forecast, the hints' search and the stars. Each par is reached by the
  search, and a separate, exhaustive one finds no shorter way.
- The page. Tests play all twelve levels by mouse and the first by touch and by keys, and read back
  the words, scores and saved results. On the canvas they check pixels for the boat, its course, the
  water, the strongest branch and the hint. The figures there are checked before they're drawn, and
  the rest by eye.
- Which sounds a turn makes. Nobody has listened to them.

## The code

site/src/rules/ has the rules and the levels, with no vars or views. Start at fork.stet, then
flow.stet and drift.stet. site/src/picture/ draws the canvas, from painter.stet. The files beside
them have the state (session.stet) and the views (app.stet).

It uses Stet's look, icons, dialog, shortcuts and undo. The card at the end of a voyage isn't a
dialog, since that's modal, and would dim the child and shut off Undo.
