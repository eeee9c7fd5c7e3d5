import ./rules/chart { Chart }

test "the outlook gives the boat's fate, each burst and the spill" {
  Chart { gutter, start } = chart.parse("B\n 2\n  H", [4])
  expect outlook(gutter, start)
    == "Left alone, the boat is home in 1 turn. A flow of 3 bursts a dam of 2. 1 unit spills over the curb."
  expect preview(gutter, start, GapId { from: 0, side: :right })
    == "With the twig here, the boat is stranded. 4 units spill over the curb."
  expect outlook(gutter, start.drifted(gutter)) == "The boat is home."
}
