// The figures that are written on the picture, and where each one goes.
import ../rules/drift { Scene }
import ../rules/fork { Current }
import ../rules/gutter { GapId, Gutter }
import ./layout
import ./point { Point }

// `strongest` is the branch that floating things take, and `weaker` is the other.
pub type Tone = strongest | weaker | holding | bursting | spilling

pub data Gauge { at: Point, text: Text, tone: Tone }

pub fn read_all(gutter: Gutter, scene: Scene) -> List<Gauge> {
  water = scene.water(gutter)
  var gauges = List<Gauge>()
  for id in gutter.gap_ids() {
    current = water[id.from].current(id.side)
    leaves = scene.dam_size(id)
    if leaves > 0 { gauges.push(dam_gauge(gutter, id, current, leaves)) }
    if current.flow > 0 {
      // A bursting dam's flow is written just past it, so as not to hide its leaves.
      at = layout.along_gap(gutter, id, if leaves > 0 { 0.76 } else { 0.5 })
      tone: Tone = if water[id.from].strongest() == id.side { :strongest } else { :weaker }
      gauges.push(Gauge { at, text: "{current.flow}", tone })
    }
  }

  // The junctions of one column all spill over the same stretch of curb.
  var spills = Map<Int, Int>()
  for at, split in water {
    if split.spilled > 0 {
      spills.get_or_insert(gutter.junctions[at].column, 0) += split.spilled
    }
  }

  for column, units in spills {
    gauges.push(Gauge { at: layout.spill_point(column), text: "spills {units}", tone: :spilling })
  }

  gauges
}

// It sits on the cobble beside the dam, and compares the water with the leaves.
fn dam_gauge(gutter: Gutter, id: GapId, current: Current, leaves: Size) -> Gauge {
  at = layout.along_gap(gutter, id, 0.5) - layout.gap_direction(gutter, id).across() * 44.0
  if current.bursts {
    Gauge { at, text: "{current.pressure} > {leaves}", tone: :bursting }
  } else {
    Gauge { at, text: "{current.pressure} ≤ {leaves}", tone: :holding }
  }
}
