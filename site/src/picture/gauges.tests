import ../narration
import ../rules/chart { Chart }
import ../rules/fork { Side }

const picture = `
    #
   2
  B
   \
    H
  `

fn readings(rain: Size, twig: GapId?) -> List<Text> {
  Chart { gutter, start } = chart.parse(picture, [rain])
  read_all(gutter, Scene { ..start, twig }).map(gauge => "{gauge.text} {gauge.tone.name}")
}

expect readings(2, none) == ["1 ≤ 2 holding", "2 strongest"]
expect readings(5, none) == ["3 > 2 bursting", "3 strongest", "2 weaker"]

expect readings(7, GapId { from: 0, side: :right })
  == ["3 > 2 bursting", "3 strongest", "spills 4 spilling"]

test "a flow is written in its own gap, and a column's spills are added up" {
  Chart { gutter, start } = chart.parse("B\n :\n  H\n /\no", [5, 9])
  gauges = read_all(gutter, start)
  expect gauges.map(gauge => gauge.text) == ["3", "8", "spills 3"]
  expect layout.gap_near(gutter, gauges[0].at) == GapId { from: 0, side: :right }
  expect layout.gap_near(gutter, gauges[1].at) == GapId { from: 1, side: :left }
}

test "of two dams that share 4 units, each is pressed by 2" {
  Chart { gutter, start } = chart.parse("  #\n 2\nB\n 1\n  H", [4])
  dams = read_all(gutter, start).filter(gauge => gauge.tone is :holding | :bursting)
  expect dams.map(gauge => gauge.text) == ["2 ≤ 2", "2 > 1"]
}

// Every fork, with up to a flood of water, and with the twig in either gap or neither.
fn every_fork() -> List<Chart> {
  twigs: List<GapId?> = [none, GapId { from: 0, side: :left }, GapId { from: 0, side: :right }]
  var forks = List<Chart>()
  for left in ["/", ":", "1", "2", "3"] {
    for right in ["\\", ":", "1", "2", "3"] {
      for rain in 0..=17 {
        Chart { gutter, start } = chart.parse("  #\n {left}\nB\n {right}\n  H", [rain])
        for twig in twigs { forks.push(Chart { gutter, start: Scene { ..start, twig } }) }
      }
    }
  }

  forks
}

test "a dam's figure, drawn or in words, is what its gap would carry with no dams" {
  for Chart { gutter, start } in every_fork() {
    undammed = Scene { ..start, leaves: [] }.water(gutter)[0]
    var figures = List<Text>(), warnings = List<Text>()
    for side in Side.all {
      (flow, leaves) = (undammed.current(side).flow, start.dam_size(GapId { from: 0, side }))
      if leaves == 0 { continue }
      figures.push(
        if flow > leaves { "{flow} > {leaves} bursting" } else { "{flow} ≤ {leaves} holding" }
      )
      if flow > leaves { warnings.push("A flow of {flow} bursts a dam of {leaves}.") }
    }

    dams = read_all(gutter, start).filter(gauge => gauge.tone is :holding | :bursting)
    expect dams.map(gauge => "{gauge.text} {gauge.tone.name}") == figures
    if warnings is [warning] { expect narration.outlook(gutter, start).contains(warning) }
  }
}

test "a fork's figures add up to its water, and the white one is in the gap that the boat takes" {
  for Chart { gutter, start } in every_fork() {
    gauges = read_all(gutter, start).filter(gauge => gauge.tone is not :holding | :bursting)
    units = gauges.filter_map(gauge => gauge.text.replace("spills ", "").to_int())
    expect units.sum() == gutter.total_rain

    taken = gutter.gap_ids().filter(id => gutter.gap(id).to == start.drifted(gutter).boat)
    white = gauges.filter(gauge => gauge.tone == :strongest)
    expect white.filter_map(gauge => layout.gap_near(gutter, gauge.at)) == taken
  }
}
