import ./drift { Scene }
import ./gutter { Gutter }
import ./solving { fewest_moves, solve }
import ./vetting { without_leaves_afloat }
import ./voyage { Voyage }

fn best_voyage(gutter: Gutter, start: Scene) -> Voyage? {
  :found(plan) = solve(gutter, start) else return none
  var voyage = Voyage { scene: start }
  for turn in plan { voyage = voyage.after(turn, gutter) }
  voyage
}

test "the search sails each level home in exactly its par" {
  level = all[each(0..all.size)]
  Chart { gutter, start } = level.chart()
  best = best_voyage(gutter, start) else panic("there's no way home")
  expect gutter.junctions[best.scene.boat].kind == :home
  expect best.moves == level.par
}

// Whether some turn of a level's best voyage fits a description of its scenes, before and after.
fn happens(name: Str, fits: fn(Gutter, Scene, Scene) -> Bool) -> Bool {
  level = all.first_where(it => it.name == name) else panic("there's no such level")
  Chart { gutter, start } = level.chart()
  :found(plan) = solve(gutter, start) else return false
  var voyage = Voyage { scene: start }
  for turn in plan {
    next = voyage.after(turn, gutter)
    if fits(gutter, voyage.scene, next.scene) { return true }
    voyage = next
  }

  false
}

test "the tricks that the tips describe are in the best voyages" {
  for name in ["Breaking Point", "Old Dam, New Dam", "Home by Lamplight"] {
    expect happens(
      name,
      (gutter, before, after) => gutter.gap_ids()
        .any(id => after.dam_size(id) < before.dam_size(id)),
    )
  }

  expect happens(
    "Stronger Together",
    (gutter, _, after) => gutter.gap_ids().any(id => after.dam_size(id) == 4),
  )
  expect happens(
    "Wait for It",
    (gutter, before, after) => after.water(gutter)[after.boat].arriving == 0
      and after.boat == before.boat
      and after.leaves != before.leaves,
  )
}

test "no level can be sailed under par" {
  level = all[each(0..all.size)]
  Chart { gutter, start } = level.chart()
  expect fewest_moves(gutter, start) == level.par
}

test "where leaves are drifting, par can't be made without them" {
  level = all[each(0..all.size)]
  Chart { gutter, start } = level.chart()
  swept = without_leaves_afloat(start)
  if swept != start {
    expect not (fewest_moves(gutter, swept) is some(moves) and moves <= level.par)
  }
}

test "all the rain is accounted for, however a level is played" (number: u8, drops: List<u8>) {
  level = all[number % all.size]
  Chart { gutter, start } = level.chart()
  gaps = gutter.gap_ids()
  var voyage = Voyage { scene: start }
  for drop in drops {
    voyage = voyage.after(:drop(gaps[drop % gaps.size]), gutter)
    expect voyage.scene.water(gutter).sum(split => split.drained + split.spilled)
      == level.rain.sum()
  }
}

// Draws a chart again, as the mark at each x and y.
pub fn marks(chart: Chart) -> Map<(Int, Int), u8> {
  (gutter, start) = (chart.gutter, chart.start)
  var drawn = Map<(Int, Int), u8>()
  for at, junction in gutter.junctions {
    leaves = start.leaves.count(leaf => leaf == :afloat(at))
    drawn[(2 * junction.column, 2 * junction.lane)] = match junction.kind {
      :drain => '#'
      :home => 'H'
      :open if at == start.boat => 'B'
      :open => if leaves > 0 { '0' + u8(leaves) } else { 'o' }
    }
  }

  for id in gutter.gap_ids() {
    (from, to) = (gutter.junctions[id.from], gutter.junctions[gutter.gap(id).to])
    drawn[(from.column + to.column, from.lane + to.lane)] = match gutter.gap(id).width {
      :wide => if to.lane < from.lane { '/' } else { '\\' }
      :narrow => if start.dam_size(id) > 0 { '0' + u8(start.dam_size(id)) } else { ':' }
    }
  }

  drawn
}

pub fn written_marks(picture: Str) -> Map<(Int, Int), u8> {
  var written = Map<(Int, Int), u8>()
  for y, row in picture.lines() {
    for x, mark in row.bytes {
      if mark != ' ' { written[(x, y)] = mark }
    }
  }

  written
}

test "every mark in a level's picture is read as it's drawn, and there's one home" {
  level = all[each(0..all.size)]
  written = written_marks(level.picture)
  expect marks(level.chart()) == written
  expect written.count((_, mark) => mark == 'H') == 1
}

test "with any one slip, a level's picture is either refused or read as it's drawn" {
  level = all[each(0..all.size)]
  for at in 0..level.picture.size {
    for slip in ["", " ", "o", "B", "H", "#", "/", "\\", ":", "0", "2", "x"] {
      picture = "{level.picture[..at]}{slip}{level.picture[at + 1..]}"
      slipped = chart.parse(picture, level.rain) catch _ { continue }
      expect marks(slipped) == written_marks(picture)
    }
  }
}
