import ../rules/levels

const directions = [Point(1.0, 0.0), Point(-1.0, 0.0), Point(0.0, 1.0), Point(0.0, -1.0)]

test "pointing anywhere along the middle of a gap picks that gap" {
  gutter = levels.all[each(0..levels.all.size)].chart().gutter
  for id in gutter.gap_ids() {
    for fraction in [0.25, 0.5, 0.75] {
      expect gap_near(gutter, along_gap(gutter, id, fraction)) == id
    }
  }
}

test "the arrow keys can reach every gap from every other" {
  gutter = levels.all[each(0..levels.all.size)].chart().gutter
  for start in gutter.gap_ids() {
    var reached = Set<GapId>(), pending: List<GapId> = [start]
    while pending.pop() is some(id) {
      if reached.has(id) { continue }
      reached.add(id)
      for direction in directions { pending.push(next_gap(gutter, id, direction)) }
    }

    expect reached.size == gutter.gap_ids().size
  }
}
