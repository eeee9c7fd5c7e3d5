const wide = Branch { room: 8 }
const narrow = Branch { room: 3 }
const shut = Branch {}

fn dam(leaves: Size) -> Branch { Branch { room: 3, leaves } }

// The units that go left, go right and spill.
fn flows(split: Split) -> (Int, Int, Int) { (split.left.flow, split.right.flow, split.spilled) }

test "water divides evenly, and an odd unit goes left" {
  expect flows(divide(6, wide, wide)) == (3, 3, 0)
  expect flows(divide(7, wide, wide)) == (4, 3, 0)
  expect flows(divide(0, wide, wide)) == (0, 0, 0)
}

test "what one gap can't hold takes the other, and the rest spills" {
  expect flows(divide(9, narrow, wide)) == (3, 6, 0)
  expect flows(divide(13, wide, narrow)) == (8, 3, 2)
  expect flows(divide(5, shut, shut)) == (0, 0, 5)
}

test "floating things take the most flow, and keep left on a tie" {
  expect divide(7, narrow, wide).strongest() == :right
  expect divide(6, narrow, wide).strongest() == :left
  expect divide(6, shut, shut).strongest() is none
}

test "a dam holds a flow equal to its leaves, and bursts at one more" {
  expect divide(4, dam(2), wide).left == Current { flow: 0, pressure: 2 }
  expect flows(divide(4, dam(2), wide)) == (0, 4, 0)
  expect divide(5, dam(2), wide).left == Current { flow: 3, pressure: 3, bursts: true }
}

test "shutting the other gap turns its water on the dam" {
  expect divide(4, dam(2), shut).left.bursts
}

test "of two dams, the weaker can burst alone" {
  split = divide(4, dam(2), dam(1))
  expect split.right.bursts and not split.left.bursts
  expect flows(split) == (0, 3, 1)
}

test "the water that one dam turns aside presses on the other" {
  split = divide(4, dam(3), dam(2))
  expect split.left == Current { flow: 0, pressure: 2 }
  expect split.right == Current { flow: 3, pressure: 3, bursts: true }
  expect flows(split) == (0, 3, 1)
}

// The rule as README.md words it. It tries each choice of dams to burst, and keeps those that fit.
fn slow_currents(water: Size, left: Branch, right: Branch) -> (Current, Current) {
  var fitting = List<(Current, Current)>()
  for (left_bursts, right_bursts) in [(false, false), (true, false), (false, true), (true, true)] {
    left_room = if left.leaves == 0 or left_bursts { left.room } else { 0 }
    right_room = if right.leaves == 0 or right_bursts { right.room } else { 0 }
    on_left = share(water, left.room, right_room).0
    on_right = share(water, left_room, right.room).1
    if left_bursts != (0 < left.leaves < on_left) { continue }
    if right_bursts != (0 < right.leaves < on_right) { continue }
    (left_flow, right_flow) = share(water, left_room, right_room)
    fitting.push(
      (
        Current { flow: left_flow, pressure: on_left, bursts: left_bursts },
        Current { flow: right_flow, pressure: on_right, bursts: right_bursts },
      )
    )
  }

  match fitting {
    [only] => only
    [by_left, by_right] => if left.leaves <= right.leaves { by_left } else { by_right }
    else => panic("the rule doesn't settle this fork")
  }
}

test "the dams that burst are those that trying every choice finds" {
  (left_room, right_room) = (each(0, 3, 8), each(0, 3, 8))
  for water in 0..=17 {
    for leaves in 0..36 {
      left = Branch { room: left_room, leaves: leaves / 6 }
      right = Branch { room: right_room, leaves: leaves % 6 }
      split = divide(water, left, right)
      expect (split.left, split.right) == slow_currents(water, left, right)
    }
  }
}

test "sharing is the same as dealing out units in turn" (water: u8, left_room: u8, right_room: u8) {
  var left = 0, right = 0
  for _ in 0..water {
    if left < left_room and (left <= right or right == right_room) {
      left += 1
    } else if right < right_room {
      right += 1
    }
  }

  expect share(water, left_room, right_room) == (left, right)
}
