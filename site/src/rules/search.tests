import ./chart { Chart }
import ./gutter { GapId }
import ./solving { solve }

const two_drains = `
  B   #
   \ /
    o   #
     \ /
      o
       \
        H
  `

test "each drain on the way costs a move, and drifting is free" {
  Chart { gutter, start } = chart.parse(two_drains, [4])
  first = Turn.drop(GapId { from: 1, side: :left })
  second = Turn.drop(GapId { from: 3, side: :left })
  expect solve(gutter, start) == :found([first, :drift, second])
}

test "a boat that's bound for home needs no move" {
  Chart { gutter, start } = chart.parse("B\n :\n  H", [4])
  expect solve(gutter, start) == :found([:drift])
}

test "there's no way home from a drain, or with no water" {
  Chart { gutter, start } = chart.parse(two_drains, [4])
  expect solve(gutter, Scene { ..start, boat: 2 }) == :hopeless
  expect solve(chart.parse(two_drains, [0]).gutter, start) == :hopeless
}
