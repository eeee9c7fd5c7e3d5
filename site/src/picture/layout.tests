import ../rules/deal { Weather }
import ../rules/levels

const directions = [Point(1.0, 0.0), Point(-1.0, 0.0), Point(0.0, 1.0), Point(0.0, -1.0)]

test "pointing anywhere along the middle of a gap picks that gap" {
  gutter = levels.all[each(0..levels.all.size)].chart().gutter
  for id in gutter.gap_ids() {
    for fraction in [0.25, 0.5, 0.75] {
      expect gap_near(gutter, along_gap(gutter, id, fraction)) == id
    }
  }
}

pub fn arrows_reach_every_gap(gutter: Gutter) -> Bool {
  gaps = gutter.gap_ids()
  steps = Map.of(gaps, id => (id, directions.map(direction => next_gap(gutter, id, direction))))
  gaps.all(start => {
    var reached = Set<GapId>(), pending: List<GapId> = [start]
    while pending.pop() is some(id) {
      if reached.add(id) {
        pending += steps.get(id) else panic("an arrow led to no gap")
      }
    }

    reached.size == gaps.size
  })
}

test "the arrow keys can reach every gap from every other" {
  expect arrows_reach_every_gap(levels.all[each(0..levels.all.size)].chart().gutter)
}

test "in every dealt gutter, the pointer and the arrow keys can reach each gap" {
  set_time_limit(120s)
  (weather, first) = (each(Weather.all), 1 + 100 * each(0..5))
  for number in first..first + 100 {
    gutter = deal.level(weather, number).chart().gutter
    expect gutter.gap_ids().all(id => gap_near(gutter, along_gap(gutter, id, 0.5)) == id)
    expect arrows_reach_every_gap(gutter)
  }
}
