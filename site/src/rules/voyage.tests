import ./chart { Chart }

const picture = `
  B   #
   \ /
    o
     \
      H
  `

const to_drain = Turn.drop(GapId { from: 1, side: :left })

test "only moving the twig counts as a move" {
  Chart { gutter, start } = chart.parse(picture, [4])
  first = Voyage { scene: start }.after(to_drain, gutter)
  expect first.moves == 1 and first.scene.boat == 1
  second = first.after(each(to_drain, Turn.drift), gutter)
  expect second.moves == 1 and second.scene.boat == 3
}

test "nothing brings a boat back from a drain" {
  Chart { gutter, start } = chart.parse(picture, [4])
  lost = Voyage { scene: start }.after(:drift, gutter).after(:drift, gutter)
  expect lost.scene.boat == 2 and lost.after(to_drain, gutter) == lost
}

expect [2, 3, 4, 9].map(moves => stars(moves, 2)) == [3, 2, 1, 1]
