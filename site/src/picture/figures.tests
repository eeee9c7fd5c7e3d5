import ../narration
import ../rules/chart { Chart }
import ../rules/fork { Side }
import ../rules/gutter { gap_at }
import ../rules/levels

const picture = `
    #
   2
  B
   \
    H
  `

fn readings(rain: Size, twig: GapId?) -> List<Text> {
  Chart { gutter, start } = chart.parse(picture, [rain])
  read_all(gutter, Scene { ..start, twig }).map(figure => "{figure.text} {figure.tone.name}")
}

expect readings(2, none) == ["1 ≤ 2 holding", "2 strongest"]
expect readings(5, none) == ["3 > 2 bursting", "3 strongest", "2 weaker"]

expect readings(7, GapId { from: 0, side: :right })
  == ["3 > 2 bursting", "3 strongest", "spills 4 spilling"]

test "a flow is written in its own gap, and a column's spills are added up" {
  Chart { gutter, start } = chart.parse("B\n :\n  H\n /\no", [5, 9])
  figures = read_all(gutter, start)
  expect figures.map(figure => figure.text) == ["3", "8", "spills 3"]
  expect layout.gap_near(gutter, figures[0].spots[0]) == GapId { from: 0, side: :right }
  expect layout.gap_near(gutter, figures[1].spots[0]) == GapId { from: 1, side: :left }
}

// A fork's figures, with a dam of so many leaves in each gap.
fn between_dams(left: Int, right: Int, rain: Size) -> List<Text> {
  Chart { gutter, start } = chart.parse("  #\n {left}\nB\n {right}\n  H", [rain])
  read_all(gutter, start).map(figure => figure.text)
}

test "of two equal dams the left bursts first, and both do in a flood" {
  expect between_dams(2, 2, 3) == ["3 > 2", "3", "1 ≤ 2"]
  expect between_dams(2, 2, 4) == ["3 > 2", "3", "2 ≤ 2", "spills 1"]
  expect between_dams(2, 2, 6) == ["3 > 2", "3", "3 > 2", "3"]
}

test "the dam with fewer leaves bursts, under the water that the other turns aside" {
  expect between_dams(2, 1, 3) == ["2 ≤ 2", "3 > 1", "3"]
  expect between_dams(2, 1, 4) == ["2 ≤ 2", "3 > 1", "3", "spills 1"]
  expect between_dams(1, 3, 3) == ["3 > 1", "3", "1 ≤ 3"]
}

fn last_two_dams(gutter: Gutter, scene: Scene) -> List<Text> {
  dams = read_all(gutter, scene).filter(figure => figure.tone is :holding | :bursting)
  dams[dams.size - 2..].map(figure => figure.text)
}

test "in The Long Way Round, 3 units burst the dam of 2 that stands beside a dam of 3" {
  Chart { gutter, start } = levels.all[9].chart()
  (left, right) = (gap_at(gutter, 9, 4, :left), gap_at(gutter, 9, 4, :right))
  scene = Scene { ..start, twig: gap_at(gutter, 0, 3, :left) }.drifted(gutter)
  split = scene.water(gutter)[left.from]
  expect (split.arriving, split.right.flow, split.spilled) == (3, 3, 0)
  expect last_two_dams(gutter, scene) == ["2 ≤ 3", "3 > 2"]

  next = scene.drifted(gutter)
  expect (next.dam_size(left), next.dam_size(right)) == (3, 0)
}

test "left alone, those dams both hold, and 2 units spill" {
  Chart { gutter, start } = levels.all[9].chart()
  scene = start.drifted(gutter)
  split = scene.water(gutter)[gap_at(gutter, 9, 4, :left).from]
  expect (split.arriving, split.spilled) == (2, 2)
  expect last_two_dams(gutter, scene) == ["2 ≤ 3", "2 ≤ 2"]
}

// Every fork, with up to a flood of water, and with the twig in either gap or neither.
fn every_fork() -> List<Chart> {
  twigs: List<GapId?> = [none, GapId { from: 0, side: :left }, GapId { from: 0, side: :right }]
  var forks = List<Chart>()
  for left in ["/", ":", "1", "2", "3"] {
    for right in ["\\", ":", "1", "2", "3"] {
      for rain in 0..=17 {
        Chart { gutter, start } = chart.parse("  #\n {left}\nB\n {right}\n  H", [rain])
        for twig in twigs { forks.push(Chart { gutter, start: Scene { ..start, twig } }) }
      }
    }
  }

  forks
}

// Clears a fork of leaves. If the dam beside this gap outlasts a turn, the twig takes its place.
fn flow_if_gone(gutter: Gutter, scene: Scene, side: Side) -> Size {
  if scene.twig == GapId { from: 0, side } { return 0 }
  beside = GapId { from: 0, side: if side == :left { :right } else { :left } }
  twig = if scene.drifted(gutter).dam_size(beside) > 0 { beside } else { scene.twig }
  Scene { boat: scene.boat, twig }.water(gutter)[0].current(side).flow
}

test "a dam's figure, drawn or in words, is what its gap would carry if it alone were gone" {
  for Chart { gutter, start } in every_fork() {
    var wanted = List<Text>(), warnings = List<Text>()
    for side in Side.all {
      (flow, leaves) = (flow_if_gone(gutter, start, side), start.dam_size(GapId { from: 0, side }))
      if leaves == 0 { continue }
      wanted.push(
        if flow > leaves { "{flow} > {leaves} bursting" } else { "{flow} ≤ {leaves} holding" }
      )
      if flow > leaves { warnings.push("A flow of {flow} bursts a dam of {leaves}.") }
    }

    dams = read_all(gutter, start).filter(figure => figure.tone is :holding | :bursting)
    expect dams.map(figure => "{figure.text} {figure.tone.name}") == wanted
    if warnings is [warning] { expect narration.outlook(gutter, start).contains(warning) }
  }
}

test "a fork's figures add up to its water, and the white one is in the gap that the boat takes" {
  for Chart { gutter, start } in every_fork() {
    figures = read_all(gutter, start).filter(figure => figure.tone is not :holding | :bursting)
    units = figures.filter_map(figure => figure.text.replace("spills ", "").to_int())
    expect units.sum() == gutter.total_rain

    taken = gutter.gap_ids().filter(id => gutter.gap(id).to == start.drifted(gutter).boat)
    white = figures.filter(figure => figure.tone == :strongest)
    expect white.filter_map(figure => layout.gap_near(gutter, figure.spots[0])) == taken
  }
}

test "in every level, each spot that a flow may take is in its own gap" {
  gutter = levels.all[each(0..levels.all.size)].chart().gutter
  for id in gutter.gap_ids() {
    for fraction in flow_spots {
      expect layout.gap_near(gutter, layout.along_gap(gutter, id, fraction)) == id
    }

    for spot in flow_spares(gutter, id) { expect layout.gap_near(gutter, spot) == id }
  }
}
