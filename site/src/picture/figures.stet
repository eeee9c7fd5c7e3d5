// The figures that are written on the picture, and where each one may go.
import ../rules/drift { Scene }
import ../rules/fork { Current }
import ../rules/gutter { GapId, Gutter }
import ./layout
import ./point { Point }

// `strongest` is the branch that floating things take, and `weaker` is the other.
pub type Tone = strongest | weaker | holding | bursting | spilling

// `spots` are the points of the street where it may be written. The best comes first, except
// for a dam's figure, whose best spot depends on the canvas. Its `spares` are harder to tell from
// a neighbor's, so they're for when none of those is clear.
pub data Figure {
  spots: List<Point>,
  spares: List<Point> = [],
  text: Text,
  tone: Tone,
  dam: GapId? = none,
}

// How far along its gap a flow may be written. It makes way for a bursting dam, or the twig.
const flow_spots = [0.5, 0.62, 0.7, 0.76, 0.82]

// How far along the gap, and how far to one side. Each is nearer to its own gap than to any other,
// which leaves more room on one side at each end.
const spare_flow_spots = [
  (0.38, 0.0), (0.3, 0.0), (0.24, 0.0), (0.18, 0.0), (0.76, -24.0), (0.24, 24.0),
  (0.62, -30.0), (0.38, 30.0), (0.62, 28.0), (0.38, -28.0), (0.5, -34.0), (0.5, 34.0),
  (0.69, -35.0), (0.31, 35.0), (0.62, -46.0), (0.38, 46.0),
]

pub fn read_all(gutter: Gutter, scene: Scene) -> List<Figure> {
  water = scene.water(gutter)
  var figures = List<Figure>()
  for id in gutter.gap_ids() {
    current = water[id.from].current(id.side)
    leaves = scene.dam_size(id)
    if leaves > 0 { figures.push(dam_figure(gutter, id, current, leaves)) }
    if current.flow > 0 {
      spots = flow_spots.map(fraction => layout.along_gap(gutter, id, fraction))
      tone: Tone = if water[id.from].strongest() == id.side { :strongest } else { :weaker }
      figures.push(Figure { spots, spares: flow_spares(gutter, id), text: "{current.flow}", tone })
    }
  }

  // The junctions of one column all spill over the same stretch of curb.
  var spills = Map<Int, Int>()
  for at, split in water {
    if split.spilled > 0 {
      spills.get_or_insert(gutter.junctions[at].column, 0) += split.spilled
    }
  }

  for column, units in spills {
    spot = layout.spill_point(column)
    figures.push(Figure {
      spots: [spot],
      spares: [Point(0.0, -20.0), Point(-36.0, 0.0), Point(36.0, 0.0)].map(step => spot + step),
      text: "spills {units}",
      tone: :spilling,
    })
  }

  figures
}

fn flow_spares(gutter: Gutter, id: GapId) -> List<Point> {
  (from, to) = (layout.along_gap(gutter, id, 0.0), layout.along_gap(gutter, id, 1.0))
  aside = (to - from).unit().across() * F64(id.side.lane_step)
  spare_flow_spots.map(((fraction, offset)) => from.toward(to, fraction) + aside * offset)
}

// It compares the water with the leaves.
fn dam_figure(gutter: Gutter, id: GapId, current: Current, leaves: Size) -> Figure {
  spots = beside_dam(gutter, id, [0.34, 0.42, 0.5, 0.58, 0.66], [44.0, 54.0, 64.0])
  spares = beside_dam(gutter, id, [0.18, 0.26, 0.74, 0.82], [44.0, 54.0, 64.0])
    + beside_dam(gutter, id, [0.34, 0.42, 0.5, 0.58, 0.66], [36.0, 74.0])
  (sign, tone) = if current.bursts { (">", Tone.bursting) } else { ("≤", Tone.holding) }
  Figure { spots, spares, text: "{current.pressure} {sign} {leaves}", tone, dam: id }
}

// Points on the two cobbles beside a dam, so far along its gap and so far to either side.
fn beside_dam(gutter: Gutter, id: GapId, fractions: [F64], offsets: [F64]) -> List<Point> {
  across = layout.gap_direction(gutter, id).across()
  var spots = List<Point>()
  for fraction in fractions {
    middle = layout.along_gap(gutter, id, fraction)
    for offset in offsets {
      spots += [middle - across * offset, middle + across * offset]
    }
  }

  spots
}
