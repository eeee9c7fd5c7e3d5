// The figures that are written on the picture, and where each one may go.
import ../rules/drift { Scene }
import ../rules/fork { Current }
import ../rules/gutter { GapId, Gutter }
import ./layout
import ./point { Point }

// `strongest` is the branch that floating things take, and `weaker` is the other.
pub type Tone = strongest | weaker | holding | bursting | spilling

// `spots` are the points of the street where it may be written. The best comes first, except
// for a dam's gauge, whose best spot depends on the canvas.
pub data Gauge { spots: List<Point>, text: Text, tone: Tone, dam: GapId? = none }

// How far along its gap a flow may be written. It makes way for a bursting dam, or the twig.
const flow_spots = [0.5, 0.62, 0.7, 0.76, 0.82]

pub fn read_all(gutter: Gutter, scene: Scene) -> List<Gauge> {
  water = scene.water(gutter)
  var gauges = List<Gauge>()
  for id in gutter.gap_ids() {
    current = water[id.from].current(id.side)
    leaves = scene.dam_size(id)
    if leaves > 0 { gauges.push(dam_gauge(gutter, id, current, leaves)) }
    if current.flow > 0 {
      spots = flow_spots.map(fraction => layout.along_gap(gutter, id, fraction))
      tone: Tone = if water[id.from].strongest() == id.side { :strongest } else { :weaker }
      gauges.push(Gauge { spots, text: "{current.flow}", tone })
    }
  }

  // The junctions of one column all spill over the same stretch of curb.
  var spills = Map<Int, Int>()
  for at, split in water {
    if split.spilled > 0 {
      spills.get_or_insert(gutter.junctions[at].column, 0) += split.spilled
    }
  }

  for column, units in spills {
    gauges.push(Gauge {
      spots: [layout.spill_point(column)],
      text: "spills {units}",
      tone: :spilling,
    })
  }

  gauges
}

// It compares the water with the leaves.
fn dam_gauge(gutter: Gutter, id: GapId, current: Current, leaves: Size) -> Gauge {
  spots = beside_dam(gutter, id)
  if current.bursts {
    Gauge { spots, text: "{current.pressure} > {leaves}", tone: :bursting, dam: id }
  } else {
    Gauge { spots, text: "{current.pressure} ≤ {leaves}", tone: :holding, dam: id }
  }
}

// Points on the two cobbles beside a dam.
fn beside_dam(gutter: Gutter, id: GapId) -> List<Point> {
  across = layout.gap_direction(gutter, id).across()
  var spots = List<Point>()
  for fraction in [0.34, 0.42, 0.5, 0.58, 0.66] {
    middle = layout.along_gap(gutter, id, fraction)
    for offset in [-64.0, -54.0, -44.0, 44.0, 54.0, 64.0] { spots.push(middle + across * offset) }
  }

  spots
}
