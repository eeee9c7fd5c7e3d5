// What a dealt gutter has to be, for the tests and for finding seeds.
import ./chart { Chart }
import ./drift { Scene }
import ./gutter { Gutter }
import ./solving { promised_moves, solve }

// Gaps lead to every junction from the first column, and on from all but a drain or the puddle.
pub fn is_joined_up(gutter: Gutter) -> Bool {
  var reached = gutter.junctions.map(junction => junction.column == 0)
  for id in gutter.gap_ids() {
    if reached[id.from] { reached[gutter.gap(id).to] = true }
  }

  not reached.has(false)
    and gutter.junctions.all(
      it => (it.kind == :open) == (it.left is not none or it.right is not none)
    )
}

// The picture leaves room for the child only past the last column.
pub fn has_one_home_at_its_end(gutter: Gutter) -> Bool {
  [home] = gutter.junctions.filter(junction => junction.kind == :home) else return false
  gutter.junctions.all(junction => junction.column <= home.column)
}

pub fn drains(gutter: Gutter) -> Int { gutter.junctions.count(junction => junction.kind == :drain) }

pub fn without_leaves_afloat(start: Scene) -> Scene {
  Scene { ..start, leaves: start.leaves.filter(leaf => leaf is :lodged(_)) }
}

pub fn needs_its_leaves(chart: Chart, par: Int) -> Bool {
  by_hand = promised_moves(solve(chart.gutter, without_leaves_afloat(chart.start)))
  not (by_hand is some(moves) and moves <= par)
}

// Like the twelve, it runs along the curb, is no mere thread, and starts wet but not spilling.
pub fn looks_like_the_twelve(chart: Chart) -> Bool {
  (gutter, gaps, water) = (chart.gutter, chart.gutter.gap_ids(), chart.start.water(chart.gutter))
  last_column = gutter.junctions.map(junction => junction.column).max() else 0
  gutter.junctions.any(junction => junction.lane == 0)
    and 2 * gaps.size >= 7 * last_column
    and drains(gutter) <= 6
    and 10 * gaps.count(id => water[id.from].current(id.side).flow > 0) >= 9 * gaps.size
    and water.all(split => split.spilled == 0)
}
