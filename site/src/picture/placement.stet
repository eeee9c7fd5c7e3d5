// Finds each figure a place on the canvas where it hides nothing that the player has to see.
import ../rules/drift { Scene }
import ../rules/gutter { GapId, Gutter }
import ./camera { Camera }
import ./figures { Figure }
import ./layout
import ./passage { Pose, leaf_pose, twig_pose }
import ./pill { Pill }
import ./point { Point }

// `is_clear` is false if the figure found no room, and so hides something.
pub data Placement { figure: Figure, pill: Pill, is_clear: Bool }

// Discs that cover what sprites.stet draws, as each one's x, y and radius.
const leaf_discs = [(-13.0, 0.0, 10.0), (-3.0, 0.0, 13.0), (11.0, 0.0, 11.0)]

const twig_discs = [
  (-37.0, 2.0, 11.0), (-24.0, 0.0, 11.0), (-11.0, -1.0, 11.0), (2.0, 0.0, 11.0), (15.0, 2.0, 12.0),
  (28.0, 7.0, 14.0), (37.0, -3.0, 12.0),
]

// The boat stays upright, so this is round, to give a figure the same spot in a flipped view.
const boat_discs = [(0.0, 0.0, 30.0)]

// The discs are this much larger than what they cover.
const disc_margin = 2.0

// A narrow gap, and where its middle is on the canvas.
data Narrows { id: GapId, middle: Point, has_dam: Bool }

// What's on the canvas so far. `lying` is the twig and the dams, `afloat` is the boat and the other
// leaves, and `written` is the figures that have been placed.
data Crowd {
  camera: Camera,
  narrows: List<Narrows>,
  lying: List<Pill>,
  afloat: List<Pill>,
  written: List<Pill> = [],
}

// `laid` is where the twig lies, which isn't the scene's twig while the player tries another gap.
pub fn place(camera: Camera, gutter: Gutter, scene: Scene, laid: GapId?) -> List<Placement> {
  var crowd = Crowd(camera, gutter, scene, laid)

  // The figures with the least choice go first.
  var order = figures.read_all(gutter, scene).sorted_by(it => it.spots.size)
  placed = crowd.write_afresh(order)

  // One that finds no clear spot may have lost it to a figure that could have gone elsewhere.
  crowded = placed.find_where(it => not it.is_clear) else return placed
  first = order.remove(crowded)
  order.insert(0, first)
  retried = crowd.write_afresh(order)
  if retried.all(it => it.is_clear) { retried } else { placed }
}

fn Crowd.new(camera: Camera, gutter: Gutter, scene: Scene, laid: GapId?) -> Crowd {
  var lying = footprint(camera, twig_pose(gutter, scene.twig), twig_discs)
  if laid != scene.twig {
    lying += footprint(camera, twig_pose(gutter, laid), twig_discs)
  }

  // The boat is drawn over the figures, so one that left a leaf for it couldn't be read.
  var afloat = footprint(camera, Pose { at: layout.junction_point(gutter, scene.boat) }, boat_discs)
  for number, leaf in scene.leaves {
    pose = leaf_pose(gutter, scene, number)
    if leaf is :lodged(_) {
      lying += footprint(camera, pose, leaf_discs)
    } else if pose.size > 0.0 {
      afloat += footprint(camera, pose, leaf_discs)
    }
  }

  // Only a dam's figure goes by the narrow gaps, so a scene with no dams needn't find them.
  has_dams = scene.leaves.any(leaf => leaf is :lodged(_))
  narrows: List<Narrows> = if has_dams { find_narrows(camera, gutter, scene) } else { [] }
  Crowd { camera, narrows, lying, afloat }
}

fn find_narrows(camera: Camera, gutter: Gutter, scene: Scene) -> List<Narrows> {
  gutter.gap_ids().filter(id => gutter.gap(id).width == :narrow).map(id => {
    middle = camera.to_canvas(layout.along_gap(gutter, id, 0.5))
    Narrows { id, middle, has_dam: scene.dam_size(id) > 0 }
  })
}

fn footprint(camera: Camera, pose: Pose, discs: [(F64, F64, F64)]) -> List<Pill> {
  discs.map(((x, y, radius)) => Pill {
    at: camera.part_to_canvas(pose.at, pose.angle, Point(x, y)),
    radius: radius * camera.scale,
  })
}

fn Crowd.write_afresh(edit self, order: [Figure]) -> List<Placement> {
  @written.clear()
  var placed = List<Placement>()
  for figure in order {
    best = @best_placement(figure)
    @written.push(best.pill)
    placed.push(best)
  }

  placed
}

// A figure takes a usual spot that's clear, or else a spare that is, or else the least bad of all.
fn Crowd.best_placement(self, figure: Figure) -> Placement {
  usual = @pills_at(figure, figure.spots)
  if @first_clear(figure, usual) is some(pill) { return Placement { figure, pill, is_clear: true } }

  spare = @pills_at(figure, figure.spares)
  if @first_clear(figure, spare) is some(pill) { return Placement { figure, pill, is_clear: true } }

  Placement { figure, pill: @least_bad(figure, usual + spare), is_clear: false }
}

// The figure's pill at each of these points of the street, with the best first.
fn Crowd.pills_at(self, figure: Figure, spots: [Point]) -> List<Pill> {
  shape = Pill.fitting(figure.text, @camera.scale)
  var pills = spots.map(spot => shape.moved_to(@camera.to_canvas(spot), @camera.size))
  if figure.dam is some(id) { @sort_for_dam(edit pills, id) }
  pills
}

// The best are near the dam, and far from any other dam that they could seem to belong to. Less
// urgently, they're also far from the moss of the other narrow gaps.
fn Crowd.sort_for_dam(self, edit pills: List<Pill>, id: GapId) {
  dam = @narrows.first_where(it => it.id == id) else panic("a dam is in a narrow gap")
  rivals = @narrows.filter(it => it.id != id)
  pills.sort_by(pill => {
    pulls = rivals.map(it => (if it.has_dam { 2.0 } else { 1.0 }) / (pill.at - it.middle).length())
    (pill.at - dam.middle).length() * (pulls.max() else 1.0)
  })
}

// One that touches nothing is best, but one that only cuts into the discs' margin will do.
fn Crowd.first_clear(self, figure: Figure, pills: [Pill]) -> Pill? {
  if pills.first_where(pill => @is_clear(figure, pill, 0.0)) is some(pill) { return pill }
  pills.first_where(pill => @is_clear(figure, pill, disc_margin * @camera.scale))
}

fn Crowd.is_clear(self, figure: Figure, pill: Pill, leeway: F64) -> Bool {
  pill.overlap(@lying) <= leeway
    and pill.overlap(@written) == 0.0
    and pill.overlap(@afloat) == 0.0
    and not @is_astray(figure, pill)
}

// Worst is to hide the twig, a dam or another figure, and next worst is to be astray. After that,
// it goes by how much is hidden in all.
fn Crowd.least_bad(self, figure: Figure, pills: [Pill]) -> Pill {
  pills.min_by(pill => {
    overlap = pill.overlap(@lying) + pill.overlap(@written)
    (overlap > 0.0, @is_astray(figure, pill), overlap + pill.overlap(@afloat))
  }) else panic("every figure has a spot")
}

// Whether a dam's figure would be nearer to another dam than to its own.
fn Crowd.is_astray(self, figure: Figure, pill: Pill) -> Bool {
  own = figure.dam else return false
  @narrows.filter(it => it.has_dam).min_by(it => (it.middle - pill.at).length())?.id != own
}
