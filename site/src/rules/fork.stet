// What the water does at one junction. Left and right are as the boat sees them, facing downstream.

pub table Side | lane_step: Int {
  left         | -1
  right        | 1
}

// One way out of a junction. `room` is the most water that it can carry, which is 0 if there's no
// gap there or the twig lies across it. `leaves` is the size of its dam, which is 0 if it has none.
pub data Branch { room: Size = 0, leaves: Size = 0 }

// `pressure` is the flow that the branch would have if its own dam alone were gone.
pub data Current { flow: Size = 0, pressure: Size = 0, bursts: Bool = false }

// `drained` is the water that leaves the gutter here, down a drain or into the child's puddle.
pub type Split {
  pub readonly arriving: Size,
  pub readonly left: Current = Current {},
  pub readonly right: Current = Current {},
  pub readonly drained: Size = 0,
  pub readonly spilled: Size = 0,
}
  claim @arriving == @left.flow + @right.flow + @drained + @spilled

pub fn Split.current(self, side: Side) -> Current {
  if side == :left { @left } else { @right }
}

// Halves the water, with an odd unit going left. What one side can't hold goes to the other.
fn share(water: Size, left_room: Size, right_room: Size) -> (Size, Size) {
  right = min(right_room, max(water / 2, water - left_room))
  (min(left_room, water - right), right)
}

fn Branch.holds_back(self, pressure: Size) -> Bool { @leaves > 0 and pressure <= @leaves }

// Even sharing, said apart from the sums in `share`. Only one pair of flows fits it.
spec fn is_even_share(water: Int, left_room: Int, right_room: Int, left: Int, right: Int) -> Bool {
  left <= left_room
    and right <= right_room
    and left + right == min(water, left_room + right_room)
    and (if left < left_room { right <= left })
    and (if right < right_room { left <= right + 1 })
}

spec fn open_room(branch: Branch, current: Current) -> Int {
  if branch.leaves > 0 and not current.bursts { 0 } else { branch.room }
}

spec fn obeys_dam(branch: Branch, current: Current) -> Bool {
  current.bursts == (branch.leaves > 0 and current.pressure > branch.leaves)
    and (if current.bursts { current.flow > branch.leaves })
    and (if branch.leaves > 0 and not current.bursts { current.flow == 0 })
}

spec fn is_full(branch: Branch, current: Current) -> Bool {
  current.flow == branch.room or (branch.leaves > 0 and not current.bursts)
}

spec fn stands_spill(branch: Branch, current: Current, spilled: Int) -> Bool {
  if branch.leaves > 0 and not current.bursts { min(spilled, branch.room) <= branch.leaves }
}

// Whether an even share between these rooms gives `units` to one side.
spec fn is_share_of(side: Side, units: Int, water: Int, left_room: Int, right_room: Int) -> Bool {
  rest = min(water, left_room + right_room) - units
  if side == :left {
    is_even_share(water, left_room, right_room, units, rest)
  } else {
    is_even_share(water, left_room, right_room, rest, units)
  }
}

// Whether the dam on this side has burst and relieved the other, where it could have been the other
// way round: with this gap closed the other dam would burst, and this one would then hold.
spec fn could_swap(split: Split, side: Side, burst: Branch, other: Branch) -> Bool {
  beside = if side == :left { split.right } else { split.left }
  own_share = min(split.arriving, burst.room + other.room) - beside.pressure
  split.current(side).bursts
    and not beside.bursts
    and 0 < other.leaves < min(split.arriving, other.room)
    and own_share <= burst.leaves
}

// The whole rule for an open junction. Each dam is pressed by what its gap would carry if it alone
// were gone, and the weak ones burst. Where either of two could, it's the one with fewer leaves, or
// the left. The water is then shared among the gaps that are open.
pub spec fn is_division(split: Split, left: Branch, right: Branch) -> Bool {
  (left_open, right_open) = (open_room(left, split.left), open_room(right, split.right))
  split.drained == 0
    and is_share_of(:left, split.left.pressure, split.arriving, left.room, right_open)
    and is_share_of(:right, split.right.pressure, split.arriving, left_open, right.room)
    and obeys_dam(left, split.left)
    and obeys_dam(right, split.right)
    and (if could_swap(split, :left, left, right) { left.leaves <= right.leaves })
    and (if could_swap(split, :right, right, left) { right.leaves < left.leaves })
    and is_even_share(split.arriving, left_open, right_open, split.left.flow, split.right.flow)
}

pub fn divide(arriving: Size, left: Branch, right: Branch) -> Split {
  claim result.arriving == arriving and is_division(result, left, right)
  claim result.left.flow <= left.room and result.right.flow <= right.room

  // Water spills only when it has nowhere else to go, and never past a dam that it would burst.
  claim if result.spilled > 0 { is_full(left, result.left) and is_full(right, result.right) }
  claim stands_spill(left, result.left, result.spilled)
    and stands_spill(right, result.right, result.spilled)

  // No dam is pressed by water that isn't there, and one that bursts carries all that pressed it.
  claim every side: Side {
    current = result.current(side)
    current.pressure <= arriving and (if current.bursts { current.flow == current.pressure })
  }

  (left_room, right_room) = open_rooms(arriving, left, right)
  (left_flow, right_flow) = share(arriving, left_room, right_room)

  Split {
    arriving,
    left: left.carry(left_flow, share(arriving, left.room, right_room).0),
    right: right.carry(right_flow, share(arriving, left_room, right.room).1),
    spilled: arriving - left_flow - right_flow,
  }
}

// The room in each gap, which is none where a dam holds.
fn open_rooms(arriving: Size, left: Branch, right: Branch) -> (Size, Size) {
  (left_share, right_share) = share(arriving, left.room, right.room)
  if not left.holds_back(left_share) {
    return (left.room, if right.holds_back(right_share) { 0 } else { right.room })
  }

  if not right.holds_back(right_share) { return (0, right.room) }

  // Each dam stands its own share, and turns it on the other. If one bursts, the other is relieved.
  left_gives = not left.holds_back(min(arriving, left.room))
  right_gives = not right.holds_back(min(arriving, right.room))
  if left_gives and (left.leaves <= right.leaves or not right_gives) { return (left.room, 0) }
  (0, if right_gives { right.room } else { 0 })
}

fn Branch.carry(self, flow: Size, pressure: Size) -> Current {
  Current { flow, pressure, bursts: @leaves > 0 and flow > 0 }
}

// The rule leaves nothing open, even between two dams: only one split fits it.
pub proof fn the_rule_settles_every_fork(split: Split, left: Branch, right: Branch) {
  require is_division(split, left, right)
  claim split == divide(split.arriving, left, right)
}

// A dam that holds turns water aside just as the twig does, and one that bursts is as good as gone.
pub proof fn a_holding_dam_is_like_the_twig(arriving: Size, left: Branch, right: Branch) {
  split = divide(arriving, left, right)
  left_bare = Branch { room: if left.leaves > 0 and not split.left.bursts { 0 } else { left.room } }
  right_bare = Branch {
    room: if right.leaves > 0 and not split.right.bursts { 0 } else { right.room },
  }

  claim split.left == divide(arriving, left, right_bare).left
  claim split.right == divide(arriving, left_bare, right).right
}

pub fn drain(arriving: Size) -> Split { Split { arriving, drained: arriving } }

// The branch that floating things take. With no water leaving, they stay where they are.
pub fn Split.strongest(self) -> Side? {
  claim (result is none) == (@left.flow == 0 and @right.flow == 0)
  claim if result is some(side) {
    every other: Side { @current(side).flow >= @current(other).flow }
  }

  claim if @left.flow == @right.flow { result != some(Side.right) }

  if @right.flow > @left.flow { :right } else if @left.flow > 0 { :left } else { none }
}
