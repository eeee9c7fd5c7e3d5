fn wide(to: Size) -> Gap { Gap { to, width: :wide } }

// The water parts round one cobble, by a narrow gap on the left, and rejoins at a drain.
fn round_a_cobble(rain: Size) -> Gutter {
  junctions: List<Junction> = [
    Junction { column: 0, lane: 1, rain, left: Gap { to: 1, width: :narrow }, right: wide(2) },
    Junction { column: 1, lane: 0, right: wide(3) },
    Junction { column: 1, lane: 2, left: wide(3) },
    Junction { column: 2, lane: 1, kind: :drain },
  ]
  Gutter.from_junctions(junctions) else panic("it runs downhill")
}

const no_dams = List.filled(4, Dams {})

test "water divides and rejoins" {
  splits = work_out(round_a_cobble(9), no_dams, none)
  expect splits.map(split => split.arriving) == [9, 3, 6, 9]
  expect splits[3].drained == 9
}

test "the twig turns the water aside, and what won't fit spills" {
  splits = work_out(round_a_cobble(9), no_dams, GapId { from: 0, side: :right })
  expect splits.map(split => split.arriving) == [9, 3, 0, 3]
  expect splits.map(split => split.spilled) == [6, 0, 0, 0]
}

test "a flood spills over the curb, and only a drain drains any of it" {
  splits = work_out(round_a_cobble(40), no_dams, none)
  expect splits.map(split => split.spilled) == [29, 0, 0, 0]
  expect splits.map(split => split.drained) == [0, 0, 0, 11]
}

test "all the rain is drained or spilled" (rain: u8, leaves: u8, from: u8, side: Side) {
  dams = List.filled(4, Dams { left: leaves % 4 })
  splits = work_out(round_a_cobble(rain), dams, GapId { from: from % 4, side })
  expect splits.sum(split => split.drained + split.spilled) == rain
}

test "a gap can't run uphill, or out of the gutter" {
  expect Gutter.from_junctions([Junction { column: 0, lane: 0, left: wide(each(0, 1)) }]) is none
}
