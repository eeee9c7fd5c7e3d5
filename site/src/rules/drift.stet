// How the boat and the leaves travel in one turn.
import ./flow { Dams }
import ./fork { Side, Split }
import ./gutter { GapId, Gutter, Kind }

// A leaf floats at a junction, or is part of the dam in a gap.
pub type Leaf = afloat(at: Size) | lodged(gap: GapId)

// Where everything is. `boat` is a junction, and the twig is none until it's first dropped.
pub data Scene { boat: Size, leaves: List<Leaf> = [], twig: GapId? = none }

// Everything is somewhere in this gutter, and every dam is in a narrow gap.
pub fn Scene.fits(self, gutter: Gutter) -> Bool {
  @boat < gutter.junctions.size and @leaves.all(leaf => leaf.fits(gutter))
}

fn Leaf.fits(self, gutter: Gutter) -> Bool {
  match self {
    :afloat(at) => at < gutter.junctions.size
    :lodged(id) => id.from < gutter.junctions.size
      and gutter.junctions[id.from].gap(id.side) is some(gap)
      and gap.width == :narrow
  }
}

pub fn Scene.dam_size(self, id: GapId) -> Size { @leaves.count(leaf => leaf == :lodged(id)) }

fn Scene.dams(self, gutter: Gutter) -> List<Dams> {
  proved require @fits(gutter)
  claim result.size == gutter.junctions.size
  claim every from in 0..result.size {
    result[from].left == @dam_size(GapId { from, side: :left })
      and result[from].right == @dam_size(GapId { from, side: :right })
  }

  var dams = List.filled(gutter.junctions.size, Dams {})
  for leaf in @leaves {
    if leaf is :lodged(id) {
      if id.side == :left { dams[id.from].left += 1 } else { dams[id.from].right += 1 }
    }
  }

  dams
}

pub fn Scene.water(self, gutter: Gutter) -> List<Split> {
  require @fits(gutter)
  claim never panics
  claim terminates
  claim flow.is_balanced(gutter, result)
  claim every from in 0..result.size {
    dams = Dams {
      left: @dam_size(GapId { from, side: :left }),
      right: @dam_size(GapId { from, side: :right }),
    }

    flow.is_split_at(gutter.junctions[from], from, dams, @twig, result[from])
  }

  // No water vanishes: all the rain ends up in a drain, in the puddle or over the curb.
  claim result.sum(split => split.drained + split.spilled)
    == gutter.junctions.sum(junction => junction.rain)
  claim every at in 0..result.size {
    if gutter.junctions[at].kind == :open { result[at].drained == 0 }
  }

  // Nothing can be carried through the twig, or through a dam that's strong enough.
  claim every from in 0..result.size {
    every side: Side {
      id = GapId { from, side }
      units = result[from].current(side).flow
      units == 0 or (@twig != id and units > @dam_size(id))
    }
  }

  flow.work_out(gutter, @dams(gutter), @twig)
}

// The brief's rule for floating things, written out apart from the code that follows it.
spec fn most_flow(split: Split) -> Side? {
  if split.left.flow + split.right.flow == 0 { return none }
  if split.left.flow >= split.right.flow { Side.left } else { Side.right }
}

spec fn is_boat_step(gutter: Gutter, water: [Split], before: Size, after: Size) -> Bool {
  side = most_flow(water[before]) else return after == before
  gutter.junctions[before].gap(side) is some(gap) and after == gap.to
}

spec fn is_leaf_step(
  gutter: Gutter,
  water: [Split],
  scene: Scene,
  before: Leaf,
  after: Leaf,
) -> Bool {
  match before {
    :afloat(from) => {
      side = most_flow(water[from]) else return after == before
      gap = gutter.junctions[from].gap(side) else return false
      if gap.width == :narrow {
        after == :lodged(GapId { from, side })
      } else {
        after == :afloat(gap.to)
      }
    }
    :lodged(id) => {
      if water[id.from].current(id.side).flow <= scene.dam_size(id) { return after == before }
      gutter.junctions[id.from].gap(id.side) is some(gap) and after == :afloat(gap.to)
    }
  }
}

// At most how many more times a leaf can move, if lodging and breaking free each count as one.
spec fn Leaf.way_left(self, gutter: Gutter) -> Int {
  match self {
    :afloat(at) => 2 * (gutter.junctions.size - at)
    :lodged(id) => 2 * (gutter.junctions.size - id.from) - 1
  }
}

fn carry_boat(gutter: Gutter, water: [Split], from: Size) -> Size {
  side = water[from].strongest() else return from
  gutter.gap(GapId { from, side }).to
}

fn carry_leaf(gutter: Gutter, water: [Split], leaf: Leaf) -> Leaf {
  match leaf {
    :afloat(from) => {
      side = water[from].strongest() else return leaf
      id = GapId { from, side }
      if gutter.gap(id).width == :narrow { :lodged(id) } else { :afloat(gutter.gap(id).to) }
    }
    :lodged(id) if water[id.from].current(id.side).bursts => :afloat(gutter.gap(id).to)
    :lodged(_) => leaf
  }
}

// Everything moves at once, on the same water. So a boat slips through a narrow gap ahead of the
// leaves that float beside it, and a new dam isn't pressed until the next turn.
pub fn Scene.drifted(self, gutter: Gutter) -> Scene {
  require @fits(gutter)
  claim never panics
  claim terminates
  claim result.fits(gutter)
  claim result.twig == @twig and result.leaves.size == @leaves.size
  claim is_boat_step(gutter, @water(gutter), @boat, result.boat)
  claim every i in 0..@leaves.size {
    is_leaf_step(gutter, @water(gutter), self, @leaves[i], result.leaves[i])
  }

  // Nothing goes back upstream.
  claim result.boat >= @boat
  claim every i in 0..@leaves.size {
    result.leaves[i] == @leaves[i]
      or result.leaves[i].way_left(gutter) < @leaves[i].way_left(gutter)
  }

  water = @water(gutter)
  Scene {
    boat: carry_boat(gutter, water, @boat),
    leaves: @leaves.map(leaf => carry_leaf(gutter, water, leaf)),
    twig: @twig,
  }
}

pub fn Scene.is_over(self, gutter: Gutter) -> Bool { gutter.junctions[@boat].kind != :open }

// Each scene drifts into the next, up to the first in which the boat has left the gutter or nothing
// moves.
pub spec fn is_course(scenes: [Scene], start: Scene, gutter: Gutter) -> Bool {
  scenes.first() == start and every i in 0..scenes.size {
    scenes[i].fits(gutter) and scenes[i].is_followed_by(scenes.get(i + 1), gutter)
  }
}

spec fn Scene.is_followed_by(self, next: Scene?, gutter: Gutter) -> Bool {
  if gutter.junctions[@boat].kind != :open { return next is none }
  if @drifted(gutter) == self { next is none } else { next == @drifted(gutter) }
}

// This scene and those that follow if the twig is left alone, until the boat leaves the gutter or
// nothing moves any more. That always happens, since things only move downstream.
pub fn Scene.forecast(self, gutter: Gutter) -> List<Scene> {
  require @fits(gutter)
  claim never panics
  claim terminates
  claim is_course(result, self, gutter)

  var scenes: List<Scene> = [self]
  var latest = self
  while not latest.is_over(gutter) {
    invariant scenes.first() == self and scenes.last() == latest and latest.fits(gutter)
    invariant every i in 0..scenes.size - 1 {
      scenes[i].fits(gutter) and scenes[i].is_followed_by(scenes[i + 1], gutter)
    }

    decreases (
      gutter.junctions.size - latest.boat,
      latest.leaves.sum(leaf => leaf.way_left(gutter)),
    )

    next = latest.drifted(gutter)
    if next == latest { break }
    scenes.push(next)
    latest = next
  }

  scenes
}

// Where the boat ends up if the twig is left alone. That's an open junction if it's stranded.
pub fn Scene.fate(self, gutter: Gutter) -> Kind {
  require @fits(gutter)
  claim never panics
  claim @forecast(gutter).last() is some(end) and result == gutter.junctions[end.boat].kind

  scenes = @forecast(gutter)
  gutter.junctions[scenes[scenes.size - 1].boat].kind
}

// A player can rely on a dam of three leaves, and on one that has the twig in front of it.
pub proof fn some_dams_never_burst(scene: Scene, gutter: Gutter, id: GapId) {
  require scene.fits(gutter) and (scene.dam_size(id) >= 3 or scene.twig == id)
  claim every i in 0..scene.leaves.size {
    if scene.leaves[i] == :lodged(id) { scene.drifted(gutter).leaves[i] == :lodged(id) }
  }
}

// The page declares a win before the boat arrives. So no turn on the way may change its fate, and
// that has to be where the boat is once it stops.
pub proof fn fate_comes_true(scene: Scene, gutter: Gutter) {
  require scene.fits(gutter)
  claim if scene.is_over(gutter) or scene.drifted(gutter) == scene {
    scene.fate(gutter) == gutter.junctions[scene.boat].kind
  } else {
    scene.fate(gutter) == scene.drifted(gutter).fate(gutter)
  }

  if not scene.is_over(gutter) and scene.drifted(gutter) != scene {
    next = scene.drifted(gutter)
    course_goes_on(scene.forecast(gutter), next.forecast(gutter), gutter)
  }
}

proof fn course_goes_on(whole: [Scene], rest: [Scene], gutter: Gutter) {
  require whole.size > 1
    and is_course(whole, whole[0], gutter)
    and is_course(rest, whole[1], gutter)
  claim rest == whole[1..]

  prove every i in 0..rest.size { i + 1 < whole.size and rest[i] == whole[i + 1] }
  prove rest[rest.size - 1] == whole[rest.size]
}
