test "a chart gives the junctions, gaps, boat and leaves" {
  picture = `
      2
     / :
    B   H
     1
      #
    `
  chart = parse(picture, [5])
  expect chart.gutter.junctions == [
    Junction {
      column: 0,
      lane: 1,
      rain: 5,
      left: Gap { to: 1, width: :wide },
      right: Gap { to: 2, width: :narrow },
    },
    Junction { column: 1, lane: 0, right: Gap { to: 3, width: :narrow } },
    Junction { column: 1, lane: 2, kind: :drain },
    Junction { column: 2, lane: 1, kind: :home },
  ]
  dam = Leaf.lodged(GapId { from: 0, side: :right })
  expect chart.start == Scene { boat: 0, leaves: [dam, :afloat(1), :afloat(1)] }
}

test "a faulty chart is refused" {
  expect parse("B ?", [1]) fails ChartError.unknown_mark
  expect parse("B\n :", [1]) fails ChartError.loose_gap
  expect parse("o", [1]) fails ChartError.no_boat
  expect parse("B", [1, 2]) fails ChartError.wrong_rain
  expect parse("B B", [1]) fails ChartError.second_boat
  expect parse("B\n  2\n  H", [4]) fails ChartError.misplaced_mark
  expect parse("B\n /\n  H", [4]) fails ChartError.misplaced_mark
}
