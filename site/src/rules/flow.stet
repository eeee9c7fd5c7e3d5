// Works out every current in a gutter.
import ./fork { Branch, Current, Side, Split }
import ./gutter { Gap, GapId, Gutter, Junction }

// How many leaves are lodged in each of the gaps that lead out of one junction.
pub data Dams { left: Size = 0, right: Size = 0 }

pub fn Dams.leaves(self, side: Side) -> Size {
  if side == :left { @left } else { @right }
}

fn branch(junction: Junction, id: GapId, dams: Dams, twig: GapId?) -> Branch {
  gap = junction.gap(id.side) else return Branch { leaves: dams.leaves(id.side) }
  Branch { room: if twig == id { 0 } else { gap.width.room }, leaves: dams.leaves(id.side) }
}

fn split_at(junction: Junction, at: Size, arriving: Size, dams: Dams, twig: GapId?) -> Split {
  if junction.kind != :open { return fork.drain(arriving) }
  left = branch(junction, GapId { from: at, side: :left }, dams, twig)
  right = branch(junction, GapId { from: at, side: :right }, dams, twig)
  fork.divide(arriving, left, right)
}

// The water that one junction sends straight to another.
spec fn sent(junction: Junction, split: Split, to: Int) -> Int {
  (if junction.left is some(gap) and gap.to == to { split.left.flow } else { 0 })
    + (if junction.right is some(gap) and gap.to == to { split.right.flow } else { 0 })
}

// The water that the junctions worked out so far send to the one at `at`.
spec fn received(junctions: [Junction], splits: [Split], at: Int) -> Int {
  if splits.is_empty() or splits.size > junctions.size { return 0 }
  last = splits.size - 1
  received(junctions, splits[..last], at) + sent(junctions[last], splits[last], at)
}

// A Split accounts for all that arrives. This says that nothing is lost or gained on the way.
pub spec fn is_balanced(gutter: Gutter, splits: [Split]) -> Bool {
  splits.size == gutter.junctions.size and every at in 0..splits.size {
    splits[at].arriving == gutter.junctions[at].rain + received(gutter.junctions, splits, at)
  }
}

// The room in a gap, with README.md's numbers and apart from the code that looks it up.
spec fn room(junction: Junction, id: GapId, twig: GapId?) -> Size {
  gap = junction.gap(id.side) else return 0
  if twig == id { 0 } else if gap.width == :narrow { 3 } else { 8 }
}

// A drain or the puddle takes all that arrives, and any other junction divides all of it.
pub spec fn is_split_at(
  junction: Junction,
  at: Size,
  dams: Dams,
  twig: GapId?,
  split: Split,
) -> Bool {
  if junction.kind != :open {
    return split.drained == split.arriving
      and split.left == Current {}
      and split.right == Current {}
  }

  left = Branch { room: room(junction, GapId { from: at, side: :left }, twig), leaves: dams.left }
  right = Branch {
    room: room(junction, GapId { from: at, side: :right }, twig),
    leaves: dams.right,
  }

  fork.is_division(split, left, right)
}

// Returns what the water does at each junction.
pub fn work_out(gutter: Gutter, dams: [Dams], twig: GapId?) -> List<Split> {
  require dams.size == gutter.junctions.size
  claim is_balanced(gutter, result)
  claim every at in 0..result.size {
    is_split_at(gutter.junctions[at], at, dams[at], twig, result[at])
  }

  claim result.sum(split => split.drained + split.spilled)
    == gutter.junctions.sum(junction => junction.rain)

  var arriving: List<Size> = gutter.junctions.map(junction => junction.rain)
  var splits = List<Split>()
  for at, junction in gutter.junctions {
    invariant splits.size == at and arriving.size == gutter.junctions.size
    invariant every to in 0..arriving.size {
      arriving[to] == gutter.junctions[to].rain + received(gutter.junctions, splits, to)
    }

    // The water that hasn't left yet is waiting at the junctions that are still to come.
    invariant splits.sum(it => it.drained + it.spilled) + arriving[at..].sum()
      == gutter.junctions.sum(it => it.rain)

    split = split_at(junction, at, arriving[at], dams[at], twig)
    if junction.left is some(gap) { arriving[gap.to] += split.left.flow }
    if junction.right is some(gap) { arriving[gap.to] += split.right.flow }
    splits.push(split)
  }

  splits
}
