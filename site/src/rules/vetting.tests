// What a dealt gutter has to be, for the tests and for finding seeds.
import ./gutter { Gutter }

// Gaps lead to every junction from the first column, and on from all but a drain or the puddle.
pub fn is_joined_up(gutter: Gutter) -> Bool {
  var reached = gutter.junctions.map(junction => junction.column == 0)
  for id in gutter.gap_ids() {
    if reached[id.from] { reached[gutter.gap(id).to] = true }
  }

  not reached.has(false)
    and gutter.junctions.all(it => (it.kind == :open) == (it.left is not none or it.right is not none))
}
