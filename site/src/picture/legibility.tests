// Checks where the figures have been placed. Its outlines and distances are its own, so that it
// shares no slip with placement.stet.
import random
import ../rules/chart { Chart }
import ../rules/drift { Scene }
import ../rules/gutter { GapId, Gutter }
import ../rules/positions { every_position, twig_places }
import ./camera { Camera }
import ./layout
import ./passage { Pose }
import ./paving
import ./pill { Pill }
import ./placement { Placement }
import ./point { Point }
import ./screens { Promised }

// What it is for the figures to keep clear. `Checker.keeps` says how each is measured.
pub type Rule =
  | off_the_twig
  | off_the_dams
  | off_each_other
  | off_the_boat
  | leaves_show
  | moss_shows
  | nearest_own_dam
  | nearest_own_gap

// A scene that can be drawn. `laid` is where the twig lies, while it's tried at the scene's.
pub data Shown { scene: Scene, laid: GapId? }

// Which scenes of a gutter to check.
pub type Sample =
  // Each set of dams, with the twig lying in each place.
  | at_rest
  // Each set of dams, with the twig lying in each place or tried from the curb. Of the ways to lift
  // it from one gap and try it in another, this takes one in `stride`.
  | previews(stride: Int)
  // Of the ways to put the twig in each position, wherever things float, this draws one in
  // `stride`.
  | floating(stride: Int)

pub data Fault { rule: Rule, screen: Promised, is_flipped: Bool, shown: Shown }

// Each lists whether the view is flipped.
pub const usual_view: List<Bool> = [false]
pub const both_views: List<Bool> = [false, true]

pub fn first_fault(
  chart: Chart,
  rules: [Rule],
  sample: Sample,
  screens: [Promised],
  views: [Bool],
) -> Fault? {
  positions = every_position(chart.gutter, chart.start)
  var draw = random.new(1)
  for screen in screens {
    for is_flipped in views {
      checker = Checker(chart.gutter, screen, is_flipped)
      for shown in sample.scenes(chart.gutter, positions, edit draw) {
        if checker.broken(rules, shown) is [rule, ..] {
          return Fault { rule, screen, is_flipped, shown }
        }
      }
    }
  }

  none
}

fn Sample.scenes(self, gutter: Gutter, positions: [Scene], edit draw: random.Rng) -> List<Shown> {
  match self {
    :at_rest => previews(gutter, positions, 1).filter(it => it.laid == it.scene.twig)
    :previews(stride) => previews(gutter, positions, stride)
    :floating(stride) => floating(gutter, positions, stride, edit draw)
  }
}

pub fn previews(gutter: Gutter, positions: [Scene], stride: Int) -> List<Shown> {
  places = twig_places(gutter)
  var found = List<Shown>()
  for i, scene in every_set_of_dams(gutter, positions) {
    for j, twig in places {
      for k, laid in places {
        is_sampled = twig is not none and (i + j + k) % stride == 0
        if laid == twig or laid is none or is_sampled {
          found.push(Shown { scene: Scene { ..scene, twig }, laid })
        }
      }
    }
  }

  found
}

// One position for each set of dams. Nothing else bears on what the figures say.
fn every_set_of_dams(gutter: Gutter, positions: [Scene]) -> List<Scene> {
  gaps = gutter.gap_ids()
  var by_dams = Map<List<Size>, Scene>()
  for scene in positions {
    _ = by_dams.get_or_insert(gaps.map(id => scene.dam_size(id)), scene)
  }

  by_dams.values()
}

// The twig lies where it's put, or is lifted from another gap, or from a dam's, where the figures
// have the least room.
fn floating(gutter: Gutter, positions: [Scene], stride: Int, edit draw: random.Rng) -> List<Shown> {
  places = twig_places(gutter)
  var found = List<Shown>()
  for position in positions {
    dams = places.filter(it => it is some(id) and position.dam_size(id) > 0)
    for twig in places {
      if draw.below(stride) != 0 { continue }
      lying = dams + [twig, places[draw.below(places.size)]]
      found.push(Shown { scene: Scene { ..position, twig }, laid: lying[draw.below(lying.size)] })
    }
  }

  found
}

// One gutter, on one screen and in one view.
pub type Checker { gutter: Gutter, pub readonly camera: Camera, mosses: List<Moss> }

pub fn Checker.new(gutter: Gutter, screen: Promised, is_flipped: Bool) -> Checker {
  camera = Camera(gutter, screen.screen, is_flipped: is_flipped)
  Checker { gutter, camera, mosses: mosses_of(camera, gutter) }
}

// Places a scene's figures, and says which of the rules they break.
pub fn Checker.broken(self, rules: [Rule], shown: Shown) -> List<Rule> {
  placed = placement.place(@camera, @gutter, shown.scene, shown.laid)
  rules.filter(rule => not @keeps(rule, shown, placed))
}

fn Checker.keeps(self, rule: Rule, shown: Shown, placed: [Placement]) -> Bool {
  scene = shown.scene
  match rule {
    :off_the_twig => not covers_any(placed, @twig_outline(shown.laid) + @twig_outline(scene.twig))
    :off_the_dams => not covers_any(placed, @dam_outlines(scene))
    :off_each_other => not any_two_touch(placed)
    :off_the_boat => not @boat_covers_writing(scene, placed)
    :leaves_show => @most_of_a_leaf_hidden(scene, placed) <= 0.5
    :moss_shows => @mosses.all(moss => moss.two_thirds_show(placed))
    :nearest_own_dam => @each_is_nearest_its_dam(placed)
    :nearest_own_gap => placed.all(it => @is_nearest_its_gap(it))
  }
}

fn distance(pill: Pill, point: Point) -> F64 {
  nearest = Point(point.x.clamp(pill.at.x - pill.reach, pill.at.x + pill.reach), pill.at.y)
  (point - nearest).length()
}

fn covers(pill: Pill, point: Point) -> Bool { distance(pill, point) < pill.radius }

fn covers_any(placed: [Placement], points: [Point]) -> Bool {
  placed.any(it => points.any(point => covers(it.pill, point)))
}

fn touch(one: Pill, other: Pill) -> Bool {
  distance(Pill { ..one, reach: one.reach + other.reach }, other.at) < one.radius + other.radius
}

fn any_two_touch(placed: [Placement]) -> Bool {
  for i, one in placed {
    if placed[..i].any(other => touch(one.pill, other.pill)) { return true }
  }

  false
}

// Points round the edges of what sprites.stet draws.
const leaf_edge = [
  (-20.0, 1.0), (-12.0, -8.0), (-3.0, -11.0), (9.0, -8.0), (20.0, 0.0), (9.0, 8.0), (-3.0, 11.0),
  (-12.0, 8.0),
]

const twig_edge = [
  (-44.0, 2.0), (-38.0, -4.0), (-26.0, -6.0), (-14.0, -8.0), (0.0, -6.0), (12.0, -4.0),
  (25.0, -7.0), (38.0, -9.0), (44.0, -3.0), (35.0, 13.0), (31.0, 17.0), (21.0, 14.0), (12.0, 8.0),
  (0.0, 6.0), (-14.0, 4.0), (-26.0, 6.0), (-38.0, 8.0),
]

fn Checker.on_canvas(self, pose: Pose, points: [(F64, F64)]) -> List<Point> {
  points.map(((x, y)) => @camera.part_to_canvas(pose.at, pose.angle, Point(x, y)))
}

fn Checker.twig_outline(self, twig: GapId?) -> List<Point> {
  @on_canvas(passage.twig_pose(@gutter, twig), twig_edge)
}

fn Checker.dam_outlines(self, scene: Scene) -> List<Point> {
  var points = List<Point>()
  for number, leaf in scene.leaves {
    if leaf is :lodged(_) {
      points += @on_canvas(passage.leaf_pose(@gutter, scene, number), leaf_edge)
    }
  }

  points
}

// Points on the edge of the boat that sprites.stet draws, which is drawn over the figures.
const boat_edge = [
  (0.0, -33.0), (9.0, -17.0), (33.0, -12.0), (25.0, 0.0), (18.0, 12.0), (0.0, 12.0), (-18.0, 12.0),
  (-25.0, 0.0), (-33.0, -12.0), (-9.0, -17.0), (0.0, 0.0),
]

fn Checker.boat_covers_writing(self, scene: Scene, placed: [Placement]) -> Bool {
  boat = @camera.to_canvas(layout.junction_point(@gutter, scene.boat))
  outline = boat_edge.map(((x, y)) => boat + Point(x, y) * @camera.scale)
  placed.any(it => {
    writing = Pill { ..it.pill, radius: 0.6 * it.pill.radius }
    outline.any(point => covers(writing, point))
  })
}

// Points that are spread evenly over the blade that sprites.stet draws.
const leaf_blade = blade_points()

fn blade_points() -> List<(F64, F64)> {
  var points = List<(F64, F64)>(), x = -13.0
  for step in 0..=200 {
    (t, u) = (F64(step) / 200.0, 1.0 - F64(step) / 200.0)
    if -14.0 * u * u * u - 33.0 * u * u * t + 21.0 * u * t * t + 19.0 * t * t * t < x { continue }
    for y in -9..=9 by 2 {
      if F64(y).abs() < 45.0 * u * u * t + 33.0 * u * t * t { points.push((x, F64(y))) }
    }

    x += 2.0
  }

  points
}

// The largest share of any floating leaf that the figures hide between them, however it sways.
fn Checker.most_of_a_leaf_hidden(self, scene: Scene, placed: [Placement]) -> F64 {
  var most = 0.0
  for number, leaf in scene.leaves {
    pose = passage.leaf_pose(@gutter, scene, number)
    if leaf is :lodged(_) or pose.size == 0.0 { continue }
    middle = @camera.to_canvas(pose.at)
    near = placed.filter(it => distance(it.pill, middle) < it.pill.radius + 20.0 * @camera.scale)
    if near.is_empty() { continue }
    for sway in [-0.1, 0.1] {
      blade = @on_canvas(Pose { ..pose, angle: pose.angle + sway }, leaf_blade)
      hidden = blade.count(point => near.any(it => covers(it.pill, point)))
      most = max(most, F64(hidden) / F64(blade.size))
    }
  }

  most
}

// The tufts beside one narrow gap, on the canvas, which are all within `span` of the first.
data Moss { tufts: List<Point>, span: F64 }

fn mosses_of(camera: Camera, gutter: Gutter) -> List<Moss> {
  gutter.gap_ids().filter(id => gutter.gap(id).width == :narrow).map(id => {
    tufts = paving.moss(gutter, id).map(tuft => camera.to_canvas(tuft))
    Moss { span: tufts.map(tuft => (tuft - tufts[0]).length()).max() else 0.0, tufts }
  })
}

fn Moss.two_thirds_show(self, placed: [Placement]) -> Bool {
  near = placed.filter(it => distance(it.pill, @tufts[0]) < @span + it.pill.radius)
  3 * @tufts.count(tuft => near.any(it => covers(it.pill, tuft))) <= @tufts.size
}

fn Checker.nearest_of(self, gaps: [GapId], pill: Pill) -> GapId? {
  gaps.min_by(id => (@camera.to_canvas(layout.along_gap(@gutter, id, 0.5)) - pill.at).length())
}

fn Checker.each_is_nearest_its_dam(self, placed: [Placement]) -> Bool {
  dams = placed.filter_map(it => it.figure.dam)
  placed.all(it => it.figure.dam is none or @nearest_of(dams, it.pill) == it.figure.dam)
}

// This is only asked of a flow, and its first spot is the middle of its gap.
fn Checker.is_nearest_its_gap(self, placed: Placement) -> Bool {
  (figure, pill) = (placed.figure, placed.pill)
  if figure.tone is not :strongest | :weaker { return true }
  pill.at == @camera.to_canvas(figure.spots[0])
    or @nearest_of(@gutter.gap_ids(), pill) == layout.gap_near(@gutter, figure.spots[0])
}
