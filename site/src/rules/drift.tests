import ./chart { Chart }

// Two leaves float ahead of the boat, at junction 1. The drain is junction 2, and home is 3.
fn fork_ahead(rain: Size) -> Chart {
  picture = `
    B   #
     \ :
      2
       \
        H
    `
  chart.parse(picture, [rain])
}

const narrows = GapId { from: 1, side: :left }

fn route(scene: Scene, gutter: Gutter) -> List<Size> { scene.forecast(gutter).map(it => it.boat) }

test "leaves lodge in a narrow gap, and their dam steers the boat" {
  Chart { gutter, start } = fork_ahead(4)
  scenes = start.forecast(gutter)
  expect route(start, gutter) == [0, 1, 3]
  expect scenes.map(scene => scene.dam_size(narrows)) == [0, 2, 2]
}

test "one more unit of water bursts that dam, and its leaves float on with the boat" {
  Chart { gutter, start } = fork_ahead(5)
  scenes = start.forecast(gutter)
  expect scenes[1].dam_size(narrows) == 2
  expect scenes[2] == Scene { boat: 2, leaves: [:afloat(2), :afloat(2)] }
}

test "leaves pass a narrow gap by when the other carries more" {
  Chart { gutter, start } = fork_ahead(7)
  expect start.drifted(gutter).leaves == [:afloat(3), :afloat(3)]
}

test "a boat that's shut in waits, while the leaves go on" {
  Chart { gutter, start } = fork_ahead(4)
  held = Scene { ..start, twig: GapId { from: 0, side: :right } }

  // No water reaches these leaves, so nothing moves at all.
  expect route(held, gutter) == [0]

  picture = `
    B
     \
      1
     / \
    o   H
    `
  beside = chart.parse(picture, [4, 4])
  waiting = Scene { ..beside.start, twig: held.twig }.drifted(beside.gutter)
  expect waiting.boat == 0 and waiting.leaves == [:afloat(3)]
}

test "leaves that meet make one dam, and the boat slips through ahead of them" {
  Chart { gutter, start: _ } = fork_ahead(4)
  scene = Scene { boat: 1, leaves: [:afloat(1), :afloat(1), :afloat(1)] }.drifted(gutter)
  expect scene.boat == 2 and scene.dam_size(narrows) == 3
}

test "a boat's fate is home, a drain or to be stranded" {
  (rain, fate) = each((4, Kind.home), (5, Kind.drain), (0, Kind.open))
  Chart { gutter, start } = fork_ahead(rain)
  for scene in start.forecast(gutter) { expect scene.fate(gutter) == fate }
}

test "a boat that's aground isn't stranded, if the leaves are about to turn the water its way" {
  picture = `
    o   #
     \ :
      1
       \
        B
         \
          H
    `
  Chart { gutter, start } = chart.parse(picture, [1])
  expect route(start, gutter) == [3, 3, 4] and start.fate(gutter) == :home
}

test "a scene fits only if everything is in the gutter, and each dam is in a narrow gap" {
  Chart { gutter, start: _ } = fork_ahead(4)
  expect Scene { boat: 3, leaves: [:afloat(3), :lodged(narrows)] }.fits(gutter)
  expect not Scene { boat: 4 }.fits(gutter)

  (wide, stone) = (GapId { from: 1, side: :right }, GapId { from: 0, side: :left })
  stray = each(Leaf.afloat(4), Leaf.lodged(wide), Leaf.lodged(stone))
  expect not Scene { boat: 0, leaves: [stray] }.fits(gutter)
}
