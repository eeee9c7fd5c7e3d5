import ./chart
import ./vetting { is_joined_up }

const extents = [
  Extent { columns: (6, 8), lanes: (4, 5) },
  Extent { columns: (9, 10), lanes: (5, 6) },
]

test "any seed draws a gutter that can be read, is joined up and keeps to its extent" (seed: Int) {
  for extent in extents {
    Sketch { rain, picture } = draw(seed, extent)
    gutter = chart.parse(picture, rain).gutter
    expect is_joined_up(gutter)
    expect gutter.junctions.all(it => it.column <= extent.columns.1 and it.lane <= extent.lanes.1)
  }
}

test "a seed draws what it always has" {
  Sketch { rain, picture } = draw(1, extents[1])
  expected = `
    B   o   o   o
     \ : : : \ / \
      o   o   o   o
     / \ / : / : / :
    o   o   o   o   o
     \   \ / \ / \ / :
      o   2   1   o   o
     / \   : : \ / \ / \
    o   #   1   o   o   H
     \ /     \ / : / \ /
      o   #   o   o   o
       \ /     \
        o       #
    `
  expect rain == [5, 9, 6]
  expect picture.lines().map(row => row.trim_end()) == expected.lines()
}
