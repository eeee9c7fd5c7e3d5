// Finds each figure a place on the canvas where it hides nothing that the player has to see.
import ../rules/drift { Scene }
import ../rules/gutter { GapId, Gutter }
import ./camera { Camera }
import ./figures { Figure }
import ./layout
import ./passage { Pose, leaf_pose, twig_pose }
import ./pill { Pill }
import ./point { Point }

pub data Placement { figure: Figure, pill: Pill, is_clear: Bool }

// Discs that cover what sprites.stet draws, as each one's x, y and radius.
const leaf_discs = [(-13.0, 0.0, 10.0), (-3.0, 0.0, 13.0), (11.0, 0.0, 11.0)]

const twig_discs = [
  (-37.0, 2.0, 11.0), (-24.0, 0.0, 11.0), (-11.0, -1.0, 11.0), (2.0, 0.0, 11.0), (15.0, 2.0, 12.0),
  (28.0, 7.0, 14.0), (37.0, -3.0, 12.0),
]

// The boat stays upright, so this is round, to give a figure the same spot in a flipped view.
const boat_discs = [(0.0, 0.0, 30.0)]

// The discs are this much larger than what they cover.
const disc_margin = 2.0

// What's on the canvas so far. `lying` is the twig and the dams. Where a figure has to choose, it
// hides what's `afloat` sooner than those, or another figure.
data Crowd { lying: List<Pill>, afloat: List<Pill>, written: List<Pill> = [] }

// `laid` is where the twig lies, which isn't the scene's twig while the player tries another gap.
pub fn place(camera: Camera, gutter: Gutter, scene: Scene, laid: GapId?) -> List<Placement> {
  crowd = crowd_of(camera, gutter, scene, laid)

  // The figures with the least choice go first.
  var order = figures.read_all(gutter, scene).sorted_by(it => it.spots.size)
  placed = place_in_order(camera, gutter, scene, order, crowd)

  // One that finds no clear spot may have lost it to a figure that could have gone elsewhere.
  crowded = placed.find_where(placement => not placement.is_clear) else return placed
  first = order.remove(crowded)
  order.insert(0, first)
  retried = place_in_order(camera, gutter, scene, order, crowd)
  if retried.all(placement => placement.is_clear) { retried } else { placed }
}

fn crowd_of(camera: Camera, gutter: Gutter, scene: Scene, laid: GapId?) -> Crowd {
  var lying = footprint(camera, twig_pose(gutter, scene.twig), twig_discs)
  if laid != scene.twig {
    lying += footprint(camera, twig_pose(gutter, laid), twig_discs)
  }

  // The boat is drawn over the figures, so one that left a leaf for it couldn't be read.
  var afloat = footprint(camera, Pose { at: layout.junction_point(gutter, scene.boat) }, boat_discs)
  for number, leaf in scene.leaves {
    pose = leaf_pose(gutter, scene, number)
    if leaf is :lodged(_) {
      lying += footprint(camera, pose, leaf_discs)
    } else if pose.size > 0.0 {
      afloat += footprint(camera, pose, leaf_discs)
    }
  }

  Crowd { lying, afloat }
}

fn place_in_order(
  camera: Camera,
  gutter: Gutter,
  scene: Scene,
  order: [Figure],
  take crowd: Crowd,
) -> List<Placement> {
  var placed = List<Placement>()
  for figure in order {
    placement = best_placement(camera, gutter, scene, figure, crowd)
    crowd.written.push(placement.pill)
    placed.push(placement)
  }

  placed
}

fn best_placement(
  camera: Camera,
  gutter: Gutter,
  scene: Scene,
  figure: Figure,
  crowd: Crowd,
) -> Placement {
  shape = Pill.fitting(figure.text, camera.scale)
  var tried = List<Pill>()
  for spots in [figure.spots[..], figure.spares[..]] {
    var pills = spots.map(spot => shape.moved_to(camera.to_canvas(spot), camera.size))
    if figure.dam is some(id) { sort_for_dam(edit pills, camera, gutter, scene, id) }

    // A usual spot that only cuts into the discs' margin is better than a spare.
    for leeway in [0.0, disc_margin * camera.scale] {
      for pill in pills {
        if crowd.has_room(pill, leeway) and not is_astray(camera, gutter, scene, figure, pill) {
          return Placement { figure, pill, is_clear: true }
        }
      }
    }

    tried += pills
  }

  // A small screen may have no spot that's clear.
  pill = tried.min_by(it => {
    overlap = it.overlap(crowd.lying) + it.overlap(crowd.written)
    (
      overlap > 0.0,
      is_astray(camera, gutter, scene, figure, it),
      overlap + it.overlap(crowd.afloat),
    )
  }) else panic("every figure has a spot")

  Placement { figure, pill, is_clear: false }
}

fn Crowd.has_room(self, pill: Pill, leeway: F64) -> Bool {
  pill.overlap(@lying) <= leeway and pill.overlap(@written) == 0.0 and pill.overlap(@afloat) == 0.0
}

// Whether a dam's figure would be nearer to another dam than to its own.
fn is_astray(camera: Camera, gutter: Gutter, scene: Scene, figure: Figure, pill: Pill) -> Bool {
  own = figure.dam else return false
  dams = scene.leaves.filter_map(leaf => if leaf is :lodged(id) { some(id) } else { none })
  dams.min_by(id => (camera.to_canvas(layout.along_gap(gutter, id, 0.5)) - pill.at).length()) != own
}

// The best are near the dam, and far from any other dam that they could seem to belong to. Less
// urgently, they're also far from the moss of the other narrow gaps.
fn sort_for_dam(edit pills: List<Pill>, camera: Camera, gutter: Gutter, scene: Scene, id: GapId) {
  dam = camera.to_canvas(layout.along_gap(gutter, id, 0.5))
  rivals = gutter.gap_ids()
    .filter(other => other != id and gutter.gap(other).width == :narrow)
    .map(other => {
      weight = if scene.dam_size(other) > 0 { 2.0 } else { 1.0 }
      (camera.to_canvas(layout.along_gap(gutter, other, 0.5)), weight)
    })

  pills.sort_by(pill => {
    pull = rivals.map(((at, weight)) => weight / (pill.at - at).length()).max() else 1.0
    (pill.at - dam).length() * pull
  })
}

fn footprint(camera: Camera, pose: Pose, discs: [(F64, F64, F64)]) -> List<Pill> {
  discs.map(((x, y, radius)) => Pill {
    at: camera.part_to_canvas(pose.at, pose.angle, Point(x, y)),
    radius: radius * camera.scale,
  })
}
