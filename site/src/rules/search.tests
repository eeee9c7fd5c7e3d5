import random
import ./chart { Chart }
import ./drift { Leaf }
import ./gutter { Gap, GapId, Junction, Kind }
import ./levels
import ./solving { fewest_moves, promised_moves, solve }
import ./voyage { Voyage }

const two_drains = `
  B   #
   \ /
    o   #
     \ /
      o
       \
        H
  `

test "each drain on the way costs a move, and drifting is free" {
  Chart { gutter, start } = chart.parse(two_drains, [4])
  first = Turn.drop(GapId { from: 1, side: :left })
  second = Turn.drop(GapId { from: 3, side: :left })
  expect solve(gutter, start) == :found([first, :drift, second])
}

test "a boat that's bound for home needs no move" {
  Chart { gutter, start } = chart.parse("B\n :\n  H", [4])
  expect solve(gutter, start) == :found([:drift])
}

test "there's no way home from a drain, or with no water" {
  Chart { gutter, start } = chart.parse(two_drains, [4])
  expect solve(gutter, Scene { ..start, boat: 2 }) == :hopeless
  expect solve(chart.parse(two_drains, [0]).gutter, start) == :hopeless
}

test "a search that has its verdict keeps to it" {
  Chart { gutter, start } = chart.parse(two_drains, [each(0, 4)])
  var search = Search(gutter, start)
  while search.advance() is none {}
  for _ in 0..50 { expect search.advance() == solve(gutter, start) }
}

// Sets a hint beside the exhaustive search, and plays its plan out.
fn check_hint(gutter: Gutter, scene: Scene) {
  verdict = solve(gutter, scene)
  expect promised_moves(verdict) == fewest_moves(gutter, scene)
  if verdict is :found(plan) {
    var voyage = Voyage { scene }
    for turn in plan { voyage = voyage.after(turn, gutter) }
    expect gutter.junctions[voyage.scene.boat].kind == :home
    expect promised_moves(verdict) == voyage.moves
  }
}

// Every position that a player can reach with the boat still afloat, the earliest first.
fn positions(gutter: Gutter, start: Scene) -> List<Scene> {
  var found: List<Scene> = [start], seen = Set.of([start]), moved_from = Set<Scene>(), at = 0
  while at < found.size {
    scene = copy found[at]
    at += 1
    var turns: List<Turn> = [:drift]
    if moved_from.add(Scene { ..scene, twig: none }) {
      turns += gutter.gap_ids().map(gap => Turn.drop(gap))
    }

    for turn in turns {
      next = Voyage { scene: copy scene }.after(turn, gutter).scene
      if not next.is_over(gutter) and seen.add(next) { found.push(next) }
    }
  }

  found
}

// A level that has more positions than this is sampled evenly.
const most_positions = 250

test "a hint is the best way home, from positions all through each level" {
  set_time_limit(120s)
  Chart { gutter, start } = levels.all[each(0..levels.all.size)].chart()
  scenes = positions(gutter, start)
  for sample in scenes.chunks(scenes.size.ceil_div(most_positions)) {
    check_hint(gutter, sample[0])
  }
}

// A small gutter, with the twig and the leaves anywhere. It may have dead ends, rain partway down,
// two gaps to the same junction, or no way home.
fn random_chart(seed: u32) -> Chart {
  var rng = random.new(seed)
  size = 6 + rng.below(7)
  var junctions = List<Junction>()
  for at in 0..size - 1 {
    gaps: List<Gap?> = List.filled_by(2, _ => {
      to = min(at + 1 + rng.below(3), size - 1)
      if rng.below(8) == 0 {
        none
      } else {
        Gap { to, width: if rng.below(2) == 0 { :narrow } else { :wide } }
      }
    })

    kind: Kind = if at > 0 and rng.below(4) == 0 { :drain } else { :open }
    rain = if at == 0 or rng.below(5) == 0 { rng.below(12) } else { 0 }
    junctions.push(Junction { column: at, lane: 0, kind, rain, left: gaps[0], right: gaps[1] })
  }

  junctions.push(Junction { column: size - 1, lane: 0, kind: :home })
  gutter = Gutter.from_junctions(junctions) else panic("it runs downhill")
  ids = gutter.gap_ids()
  var leaves = List.filled_by(rng.below(5), _ => Leaf.afloat(rng.below(size)))
  for id in ids {
    if gutter.gap(id).width == :narrow and rng.below(4) == 0 {
      leaves.grow_by(1 + rng.below(3), :lodged(id))
    }
  }

  Chart { gutter, start: Scene { boat: 0, leaves, twig: ids.get(rng.below(ids.size + 1)) } }
}

test "a hint is the best way home in any small gutter" (seed: u32) {
  Chart { gutter, start } = random_chart(seed)
  check_hint(gutter, start)
}

test "those gutters run from hopeless to needing three moves" {
  needs = List.filled_by(500, seed => {
    Chart { gutter, start } = random_chart(u32(seed))
    fewest_moves(gutter, start)
  })

  expect needs.has(none) and [0, 1, 2, 3].all(moves => needs.has(moves))
}

// The page shows only a plan's first turn, and searches afresh for the next.
test "asking for a hint at every turn brings the boat home in the moves first promised" (
  seed: u32,
) {
  Chart { gutter, start } = random_chart(seed)
  promised = promised_moves(solve(gutter, start)) else return
  var voyage = Voyage { scene: start }, seen = Set<Scene>()
  while voyage.scene.fate(gutter) != :home {
    is_new = seen.add(voyage.scene)
    expect is_new
    :found(plan) = solve(gutter, voyage.scene) else panic("a hint lost the way home")
    voyage = voyage.after(plan[0], gutter)
  }

  expect voyage.moves == promised
}
