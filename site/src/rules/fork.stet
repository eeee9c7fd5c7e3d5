// What the water does at one junction. Left and right are as the boat sees them, facing downstream.

pub table Side | lane_step: Int {
  left         | -1
  right        | 1
}

// One way out of a junction. `room` is the most water that it can carry, which is 0 if there's no
// gap there or the twig lies across it. `leaves` is the size of its dam, which is 0 if it has none.
pub data Branch { room: Size = 0, leaves: Size = 0 }

// `pressure` is the flow that the branch would have if the junction had no dams.
pub data Current { flow: Size = 0, pressure: Size = 0, bursts: Bool = false }

// `drained` is the water that leaves the gutter here, down a drain or into the child's puddle.
pub type Split {
  pub readonly arriving: Size,
  pub readonly left: Current = Current {},
  pub readonly right: Current = Current {},
  pub readonly drained: Size = 0,
  pub readonly spilled: Size = 0,
}
  claim @arriving == @left.flow + @right.flow + @drained + @spilled

pub fn Split.current(self, side: Side) -> Current {
  if side == :left { @left } else { @right }
}

// Halves the water, with an odd unit going left. What one side can't hold goes to the other.
fn share(water: Size, left_room: Size, right_room: Size) -> (Size, Size) {
  right = min(right_room, max(water / 2, water - left_room))
  (min(left_room, water - right), right)
}

fn Branch.holds_back(self, pressure: Size) -> Bool { @leaves > 0 and pressure <= @leaves }

// Even sharing, said apart from the sums in `share`. Only one pair of flows fits it.
spec fn is_even_share(water: Int, left_room: Int, right_room: Int, left: Int, right: Int) -> Bool {
  left <= left_room
    and right <= right_room
    and left + right == min(water, left_room + right_room)
    and (if left < left_room { right <= left })
    and (if right < right_room { left <= right + 1 })
}

spec fn open_room(branch: Branch, current: Current) -> Int {
  if branch.leaves > 0 and not current.bursts { 0 } else { branch.room }
}

spec fn obeys_dam(branch: Branch, current: Current) -> Bool {
  current.bursts == (branch.leaves > 0 and current.pressure > branch.leaves)
    and (if current.bursts { current.flow > branch.leaves })
    and (if branch.leaves > 0 and not current.bursts { current.flow == 0 })
}

spec fn is_full(branch: Branch, current: Current) -> Bool {
  current.flow == branch.room or (branch.leaves > 0 and not current.bursts)
}

// The whole rule for an open junction. The water presses as if there were no dams, the weak ones
// burst, and it's then shared among the gaps that are open.
pub spec fn is_division(split: Split, left: Branch, right: Branch) -> Bool {
  (left_open, right_open) = (open_room(left, split.left), open_room(right, split.right))
  split.drained == 0
    and is_even_share(
      split.arriving, left.room, right.room, split.left.pressure, split.right.pressure,
    )
    and obeys_dam(left, split.left)
    and obeys_dam(right, split.right)
    and is_even_share(split.arriving, left_open, right_open, split.left.flow, split.right.flow)
}

pub fn divide(arriving: Size, left: Branch, right: Branch) -> Split {
  claim result.arriving == arriving and is_division(result, left, right)
  claim result.left.flow <= left.room and result.right.flow <= right.room

  // Water spills only when it has nowhere else to go.
  claim if result.spilled > 0 { is_full(left, result.left) and is_full(right, result.right) }

  // No dam is pressed by water that isn't there.
  claim result.left.pressure + result.right.pressure <= arriving

  (left_pressure, right_pressure) = share(arriving, left.room, right.room)
  left_room = if left.holds_back(left_pressure) { 0 } else { left.room }
  right_room = if right.holds_back(right_pressure) { 0 } else { right.room }
  (left_flow, right_flow) = share(arriving, left_room, right_room)

  Split {
    arriving,
    left: left.carry(left_flow, left_pressure),
    right: right.carry(right_flow, right_pressure),
    spilled: arriving - left_flow - right_flow,
  }
}

fn Branch.carry(self, flow: Size, pressure: Size) -> Current {
  Current { flow, pressure, bursts: @leaves > 0 and flow > 0 }
}

// The flow against a dam is what its gap would carry if the junction had no dams.
pub proof fn pressure_is_the_undammed_flow(
  arriving: Size,
  left: Branch,
  right: Branch,
  side: Side,
) {
  claim divide(arriving, left, right).current(side).pressure
    == divide(arriving, Branch { room: left.room }, Branch { room: right.room }).current(side).flow
}

pub fn drain(arriving: Size) -> Split { Split { arriving, drained: arriving } }

// The branch that floating things take. With no water leaving, they stay where they are.
pub fn Split.strongest(self) -> Side? {
  claim (result is none) == (@left.flow == 0 and @right.flow == 0)
  claim if result is some(side) {
    every other: Side { @current(side).flow >= @current(other).flow }
  }

  claim if @left.flow == @right.flow { result != some(Side.right) }

  if @right.flow > @left.flow { :right } else if @left.flow > 0 { :left } else { none }
}
