import ./rules/chart { Chart }
import ./rules/deal { Number, Weather }
import ./rules/levels
import ./rules/voyage { Turn }

test "the outlook gives the boat's fate, a burst and the spill" {
  Chart { gutter, start } = chart.parse("B\n 2\n  H", [4])
  expect outlook(gutter, start)
    == "Left alone, the boat is home in 1 turn. A flow of 3 bursts a dam of 2. 1 unit spills over the curb."
  expect preview(gutter, start, GapId { from: 0, side: :right })
    == "With the twig here, the boat is stranded. 4 units spill over the curb."
  expect outlook(gutter, start.drifted(gutter)) == "The boat is home."
}

test "dams that burst together are counted" {
  Chart { gutter, start } = chart.parse("  H\n 1\nB\n 2\n  #", [6])
  expect outlook(gutter, start) == "Left alone, the boat is home in 1 turn. 2 dams burst."
}

test "advice tells the moves to come from the total, once a move has been made" {
  drop = Turn.drop(GapId { from: 0, side: :left })
  (one, three) = (Verdict.found([:drift, drop]), Verdict.found([:drift, drop, drop, :drift, drop]))
  expect advice(one, 0, 1) == "Let everything drift. You can finish in 1 move."
  expect advice(three, 0, 2)
    == "Let everything drift. You can finish in 3 moves, or go back to make par."
  expect advice(one, 1, 2) == "Let everything drift. You can finish in 1 more move, 2 in all."
  expect advice(three, 1, 4) == "Let everything drift. You can finish in 3 more moves, 4 in all."
  expect advice(three, 2, 4)
    == "Let everything drift. You can finish in 3 more moves, 5 in all, or go back to make par."
}

test "no preview is longer than the page has room for" (number: u8, drops: List<u8>) {
  check_previews(levels.all[number % levels.all.size].chart(), drops)
}

test "nor is one in a dealt gutter" (weather: Weather, number: Number, drops: List<u8>) {
  check_previews(deal.level(weather, number).chart(), drops)
}

fn check_previews(chart: Chart, drops: [u8]) {
  (gutter, start) = (chart.gutter, chart.start)
  gaps = gutter.gap_ids()
  var scene = start
  for drop in drops {
    gap = gaps[drop % gaps.size]
    expect preview(gutter, scene, gap).size <= longest.size
    scene = Scene { ..scene, twig: gap }.drifted(gutter)
  }
}
