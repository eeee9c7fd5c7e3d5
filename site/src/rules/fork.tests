const wide = Branch { room: 8 }
const narrow = Branch { room: 3 }
const shut = Branch {}

fn dam(leaves: Size) -> Branch { Branch { room: 3, leaves } }

// The units that go left, go right and spill.
fn flows(split: Split) -> (Int, Int, Int) { (split.left.flow, split.right.flow, split.spilled) }

test "water divides evenly, and an odd unit goes left" {
  expect flows(divide(6, wide, wide)) == (3, 3, 0)
  expect flows(divide(7, wide, wide)) == (4, 3, 0)
  expect flows(divide(0, wide, wide)) == (0, 0, 0)
}

test "what one gap can't hold takes the other, and the rest spills" {
  expect flows(divide(9, narrow, wide)) == (3, 6, 0)
  expect flows(divide(13, wide, narrow)) == (8, 3, 2)
  expect flows(divide(5, shut, shut)) == (0, 0, 5)
}

test "floating things take the most flow, and keep left on a tie" {
  expect divide(7, narrow, wide).strongest() == :right
  expect divide(6, narrow, wide).strongest() == :left
  expect divide(6, shut, shut).strongest() is none
}

test "a dam holds a flow equal to its leaves, and bursts at one more" {
  expect divide(4, dam(2), wide).left == Current { flow: 0, pressure: 2 }
  expect flows(divide(4, dam(2), wide)) == (0, 4, 0)
  expect divide(5, dam(2), wide).left == Current { flow: 3, pressure: 3, bursts: true }
}

test "shutting the other gap turns its water on the dam" {
  expect divide(4, dam(2), shut).left.bursts
}

test "of two dams, the weaker can burst alone" {
  split = divide(4, dam(2), dam(1))
  expect split.right.bursts and not split.left.bursts
  expect flows(split) == (0, 3, 1)
}

test "the water that one dam turns aside doesn't press on the other" {
  split = divide(4, dam(3), dam(2))
  expect split.right == Current { flow: 0, pressure: 2 }
  expect flows(split) == (0, 0, 4)
}

test "sharing is the same as dealing out units in turn" (water: u8, left_room: u8, right_room: u8) {
  var left = 0, right = 0
  for _ in 0..water {
    if left < left_room and (left <= right or right == right_room) {
      left += 1
    } else if right < right_room {
      right += 1
    }
  }

  expect share(water, left_room, right_room) == (left, right)
}
