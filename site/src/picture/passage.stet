// Where each thing is drawn, partway through a turn.
import math { pi, tau }
import ../rules/drift { Scene }
import ../rules/gutter { GapId, Gutter }
import ./layout
import ./point { Point }

// A turn as it plays out. `progress` runs from 0 to 1, and then everything rests as in `after`.
pub data Passage { before: Scene, after: Scene, progress: F64 = 0.0 }

pub data Pose { at: Point, angle: F64 = 0.0, size: F64 = 1.0 }

// The twig lands this far into a turn, and the rest is for drifting.
const twig_lands = 0.15

pub fn Passage.at_rest(scene: Scene) -> Passage {
  Passage { before: scene, after: scene, progress: 1.0 }
}

pub fn Passage.is_finished(self) -> Bool { @progress >= 1.0 }

// The last turn is longer, since the boat has to reach the child or go down the drain.
pub fn Passage.seconds(self, gutter: Gutter) -> F64 {
  if @after.is_over(gutter) { 1.5 } else if @moves_twig() { 0.8 } else { 0.6 }
}

pub fn Passage.moves_twig(self) -> Bool { @before.twig != @after.twig }

// Goes smoothly from 0 to 1 during one part of the turn.
fn Passage.between(self, start: F64, end: F64) -> F64 {
  part = ((@progress - start) / (end - start)).clamp(0.0, 1.0)
  part * part * (3.0 - 2.0 * part)
}

fn Passage.travel(self, gutter: Gutter) -> F64 {
  @between(
    if @moves_twig() { twig_lands } else { 0.0 },
    if @after.is_over(gutter) { 0.55 } else { 1.0 },
  )
}

fn Pose.toward(self, other: Pose, fraction: F64) -> Pose {
  Pose {
    at: @at.toward(other.at, fraction),
    angle: @angle + (other.angle - @angle) * fraction,
    size: @size + (other.size - @size) * fraction,
  }
}

pub fn Passage.boat(self, gutter: Gutter) -> Pose {
  from = layout.junction_point(gutter, @before.boat)
  to = layout.junction_point(gutter, @after.boat)
  travel = @travel(gutter)
  sailing = Pose {
    at: from.toward(to, travel),
    angle: 0.5 * (to - from).angle() * (pi * travel).sin(),
  }

  match gutter.junctions[@after.boat].kind {
    :open => sailing
    :drain => sailing.toward(Pose { at: to, angle: 1.5 * tau, size: 0.0 }, @between(0.5, 1.0))
    :home => sailing.toward(Pose { at: layout.puddle(gutter) }, @between(0.45, 1.0))
  }
}

pub fn Passage.leaf(self, gutter: Gutter, number: Size) -> Pose {
  leaf_pose(gutter, @before, number).toward(leaf_pose(gutter, @after, number), @travel(gutter))
}

pub fn Passage.twig(self, gutter: Gutter) -> Pose {
  height = if @moves_twig() { 1.0 - @between(0.0, twig_lands) } else { 0.0 }
  Pose { ..twig_pose(gutter, @after.twig), size: 1.0 + 0.35 * height }
}

// Until it's first dropped, the twig lies on the curb, past the last place where water can spill.
pub fn twig_pose(gutter: Gutter, twig: GapId?) -> Pose {
  id = twig
    else return Pose { at: Point(layout.puddle(gutter).x, layout.curb_y - 18.0), angle: -0.1 }

  Pose {
    at: layout.along_gap(gutter, id, 0.35),
    angle: layout.gap_direction(gutter, id).across().angle(),
  }
}

// Leaves in the same place fan out, so that they can be counted.
pub fn leaf_pose(gutter: Gutter, scene: Scene, number: Size) -> Pose {
  leaf = scene.leaves[number]
  count = F64(scene.leaves.count(other => other == leaf))
  rank = F64(scene.leaves[..number].count(other => other == leaf))
  match leaf {
    :afloat(at) => {
      angle = F64(at) + tau * rank / count
      spread = if at == scene.boat { 27.0 } else if count > 1.0 { 10.0 + 2.0 * count } else { 0.0 }
      size = if gutter.junctions[at].kind == :drain { 0.0 } else { 1.0 }
      Pose {
        at: layout.junction_point(gutter, at) + Point.polar(angle, spread * size),
        angle,
        size,
      }
    }
    :lodged(id) => {
      offset = (rank - (count - 1.0) / 2.0) * min(0.1, 0.4 / count)
      angle = layout.gap_direction(gutter, id).across().angle() + rank * (pi + 0.15)
      Pose { at: layout.along_gap(gutter, id, 0.52 + offset), angle }
    }
  }
}
