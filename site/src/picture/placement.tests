import random
import ../rules/chart { Chart }
import ../rules/deal { Weather }
import ../rules/fork { Side }
import ../rules/gutter { gap_at, junction_at }
import ../rules/levels
import ../rules/positions { every_position, twig_places }
import ./camera { Screen }
import ./passage { Pose }
import ./paving
import ./screens { Promised, seed_screens, tall, wide }

// One scene for each set of dams that a player can bring about. Nothing else bears on what the
// figures say.
fn every_set_of_dams(gutter: Gutter, start: Scene) -> List<Scene> {
  gaps = gutter.gap_ids()
  var by_dams = Map<List<Size>, Scene>()
  for scene in every_position(gutter, start) {
    _ = by_dams.get_or_insert(gaps.map(id => scene.dam_size(id)), scene)
  }

  by_dams.values()
}

// Points round the edges of what sprites.stet draws.
const leaf_edge = [
  (-20.0, 1.0), (-12.0, -8.0), (-3.0, -11.0), (9.0, -8.0), (20.0, 0.0), (9.0, 8.0), (-3.0, 11.0),
  (-12.0, 8.0),
]

const twig_edge = [
  (-44.0, 2.0), (-38.0, -4.0), (-26.0, -6.0), (-14.0, -8.0), (0.0, -6.0), (12.0, -4.0),
  (25.0, -7.0), (38.0, -9.0), (44.0, -3.0), (35.0, 13.0), (31.0, 17.0), (21.0, 14.0), (12.0, 8.0),
  (0.0, 6.0), (-14.0, 4.0), (-26.0, 6.0), (-38.0, 8.0),
]

fn on_canvas(camera: Camera, pose: Pose, edge: [(F64, F64)]) -> List<Point> {
  edge.map(((x, y)) => camera.part_to_canvas(pose.at, pose.angle, Point(x, y)))
}

fn distance(pill: Pill, point: Point) -> F64 {
  nearest = Point(point.x.clamp(pill.at.x - pill.reach, pill.at.x + pill.reach), pill.at.y)
  (point - nearest).length()
}

fn covers(pill: Pill, point: Point) -> Bool { distance(pill, point) < pill.radius }

fn touch(one: Pill, other: Pill) -> Bool {
  distance(Pill { ..one, reach: one.reach + other.reach }, other.at) < one.radius + other.radius
}

// Says what's wrong with each figure's place.
fn clashes(
  placed: [Placement],
  camera: Camera,
  gutter: Gutter,
  scene: Scene,
  laid: GapId?,
) -> List<Text> {
  var twigs = List<Point>(), leaves = List<Point>(), found = List<Text>()
  for twig in [laid, scene.twig] {
    twigs += on_canvas(camera, passage.twig_pose(gutter, twig), twig_edge)
  }

  for number, leaf in scene.leaves {
    if leaf is :lodged(_) {
      leaves += on_canvas(camera, passage.leaf_pose(gutter, scene, number), leaf_edge)
    }
  }

  dams = placed.filter_map(placement => placement.figure.dam)
  for i, placement in placed {
    (text, pill) = (placement.figure.text, placement.pill)
    if twigs.any(point => covers(pill, point)) { found.push("{text} covers the twig") }
    if leaves.any(point => covers(pill, point)) { found.push("{text} covers a dam") }
    for other in placed[..i] {
      if touch(pill, other.pill) { found.push("{text} covers {other.figure.text}") }
    }

    if placement.figure.dam is some(own) {
      nearest =
        dams.min_by(id => (camera.to_canvas(layout.along_gap(gutter, id, 0.5)) - pill.at).length())
      if nearest != own { found.push("{text} is nearer another dam") }
    }
  }

  found
}

// Each scene that can be drawn, and where the twig lies in it. Of the ways to lift the twig from
// one gap and try it in another, this takes one in `stride`.
fn previews(chart: Chart, stride: Int) -> List<(Scene, GapId?)> {
  places = twig_places(chart.gutter)
  var found = List<(Scene, GapId?)>()
  for i, scene in every_set_of_dams(chart.gutter, chart.start) {
    for j, twig in places {
      for k, laid in places {
        is_sampled = twig is not none and (i + j + k) % stride == 0
        if laid == twig or laid is none or is_sampled {
          found.push((Scene { ..scene, twig }, laid))
        }
      }
    }
  }

  found
}

pub fn first_clash(chart: Chart, screen: Screen, stride: Int, is_flipped: Bool = false) -> Text? {
  camera = Camera(chart.gutter, screen, is_flipped: is_flipped)
  for (scene, laid) in previews(chart, stride) {
    placed = place(camera, chart.gutter, scene, laid)
    if clashes(placed, camera, chart.gutter, scene, laid) is [clash, ..] { return clash }
  }

  none
}

// The tufts beside one narrow gap, on the canvas, which are all within `span` of the first.
data Moss { tufts: List<Point>, span: F64 }

fn mosses_of(camera: Camera, gutter: Gutter) -> List<Moss> {
  gutter.gap_ids().filter(id => gutter.gap(id).width == :narrow).map(id => {
    tufts = paving.moss(gutter, id).map(tuft => camera.to_canvas(tuft))
    Moss { span: tufts.map(tuft => (tuft - tufts[0]).length()).max() else 0.0, tufts }
  })
}

// Whether less than two thirds of it shows.
fn Moss.is_hidden(self, placed: [Placement]) -> Bool {
  near = placed.filter(it => distance(it.pill, @tufts[0]) < @span + it.pill.radius)
  3 * @tufts.count(tuft => near.any(placement => covers(placement.pill, tuft))) > @tufts.size
}

pub fn shows_moss(chart: Chart, screen: Screen, is_flipped: Bool = false) -> Bool {
  (gutter, camera) = (chart.gutter, Camera(chart.gutter, screen, is_flipped: is_flipped))
  mosses = mosses_of(camera, gutter)
  for scene in every_set_of_dams(gutter, chart.start) {
    for twig in twig_places(gutter) {
      placed = place(camera, gutter, Scene { ..scene, twig }, twig)
      if mosses.any(moss => moss.is_hidden(placed)) { return false }
    }
  }

  true
}

// slow/every_preview.sh makes this 1.
const gate_stride = 30

test "wherever the twig lies or is tried, no figure covers it, a dam or another figure" {
  set_time_limit(240s)
  chart = levels.all[each(0..levels.all.size)].chart()
  screen = each(seed_screens).screen
  expect first_clash(chart, screen, gate_stride, is_flipped: each(false, true)) is none
}

test "most of each narrow gap's moss shows, whatever the figures" {
  set_time_limit(120s)
  chart = levels.all[each(0..levels.all.size)].chart()
  screen = each(seed_screens).screen
  expect shows_moss(chart, screen, is_flipped: each(false, true))
}

test "on any screen, every figure is in view and 15 pixels tall" {
  Chart { gutter, start } = levels.all[each(0..levels.all.size)].chart()
  small_screens = [tall(320.0, 284.0), wide(320.0, 284.0), tall(360.0, 410.0), wide(568.0, 192.0)]
  is_flipped = each(false, true)
  for screen in Promised.all.map(it => it.screen) + small_screens {
    (camera, size) = (Camera(gutter, screen, is_flipped: is_flipped), screen.canvas)
    for twig in twig_places(gutter) {
      for placement in place(camera, gutter, Scene { ..start, twig }, none) {
        Pill { at, reach, radius } = placement.pill
        expect radius > 7.47
        expect reach + radius <= at.x <= size.x - reach - radius
        expect radius <= at.y <= size.y - radius
      }
    }
  }
}

// The seeds were picked so that every dealt gutter keeps clear. This sample of 20 in each weather
// shows that they still do.
test "in a dealt gutter, the figures keep clear as they do in the twelve" {
  set_time_limit(240s)
  chart = deal.level(each(Weather.all), 25 * each(1..=20)).chart()
  screen = each(seed_screens).screen
  expect first_clash(chart, screen, gate_stride) is none
  expect shows_moss(chart, screen)
}

// So the seeds, which were picked in the usual view, keep the figures clear in both.
test "in a dealt gutter, flipping leaves each figure on the same spot of the street" {
  set_time_limit(960s)
  chart = deal.level(each(Weather.all), 25 * each(1..=20)).chart()
  for (scene, laid) in previews(chart, gate_stride) {
    for screen in seed_screens.map(it => it.screen) {
      usual = place(Camera(chart.gutter, screen), chart.gutter, scene, laid)
      flipped = place(Camera(chart.gutter, screen, is_flipped: true), chart.gutter, scene, laid)
      expect flipped.map(placement => placement.figure) == usual.map(placement => placement.figure)
      for i, placement in flipped {
        expect (screen.canvas - placement.pill.at - usual[i].pill.at).length() < 0.001
      }
    }
  }
}

// Points that are spread evenly over the blade that sprites.stet draws.
const leaf_blade = blade_points()

fn blade_points() -> List<(F64, F64)> {
  var points = List<(F64, F64)>(), x = -13.0
  for step in 0..=200 {
    (t, u) = (F64(step) / 200.0, 1.0 - F64(step) / 200.0)
    if -14.0 * u * u * u - 33.0 * u * u * t + 21.0 * u * t * t + 19.0 * t * t * t < x { continue }
    for y in -9..=9 by 2 {
      if F64(y).abs() < 45.0 * u * u * t + 33.0 * u * t * t { points.push((x, F64(y))) }
    }

    x += 2.0
  }

  points
}

// The largest share of any floating leaf that the figures hide between them, however it sways.
fn most_hidden(camera: Camera, gutter: Gutter, scene: Scene, placed: [Placement]) -> F64 {
  var most = 0.0
  for number, leaf in scene.leaves {
    pose = passage.leaf_pose(gutter, scene, number)
    if leaf is :lodged(_) or pose.size == 0.0 { continue }
    middle = camera.to_canvas(pose.at)
    near = placed.filter(it => distance(it.pill, middle) < it.pill.radius + 20.0 * camera.scale)
    if near.is_empty() { continue }
    for sway in [-0.1, 0.1] {
      blade = on_canvas(camera, Pose { ..pose, angle: pose.angle + sway }, leaf_blade)
      hidden = blade.count(point => near.any(placement => covers(placement.pill, point)))
      most = max(most, F64(hidden) / F64(blade.size))
    }
  }

  most
}

fn afloat_at(gutter: Gutter, scene: Scene, column: Int, lane: Int) -> Int {
  scene.leaves.count(leaf => leaf == :afloat(junction_at(gutter, column, lane)))
}

test "on a phone, Downpour 14 opens with three leaves to be seen past its dam" {
  Chart { gutter, start } = deal.level(:downpour, 14).chart()
  camera = Camera(gutter, Promised.touch_phone.screen, is_flipped: each(false, true))
  placed = place(camera, gutter, start, none)
  expect afloat_at(gutter, start, 3, 3) == 3 and placed.any(it => it.figure.text == "3 > 2")
  expect most_hidden(camera, gutter, start, placed) <= 0.5
  expect clashes(placed, camera, gutter, start, none) == []
}

test "on a phone, five leaves can be seen in the middle of Shower 70" {
  Chart { gutter, start } = deal.level(:shower, 70).chart()
  camera = Camera(gutter, Promised.touch_phone.screen, is_flipped: each(false, true))
  scene = Scene { ..start, twig: gap_at(gutter, 4, 1, :left) }.drifted(gutter).drifted(gutter)
  expect afloat_at(gutter, scene, 4, 1) == 3 and afloat_at(gutter, scene, 3, 2) == 2
  placed = place(camera, gutter, scene, scene.twig)
  expect most_hidden(camera, gutter, scene, placed) <= 0.5
  expect clashes(placed, camera, gutter, scene, scene.twig) == []
}

// Points on the edge of the boat that sprites.stet draws, which is drawn over the figures.
const boat_edge = [
  (0.0, -33.0), (9.0, -17.0), (33.0, -12.0), (25.0, 0.0), (18.0, 12.0), (0.0, 12.0), (-18.0, 12.0),
  (-25.0, 0.0), (-33.0, -12.0), (-9.0, -17.0), (0.0, 0.0),
]

// Says what's wrong with the figures, given where the boat and the leaves float.
fn faults(
  camera: Camera,
  gutter: Gutter,
  mosses: [Moss],
  scene: Scene,
  laid: GapId?,
) -> List<Text> {
  placed = place(camera, gutter, scene, laid)
  var found = clashes(placed, camera, gutter, scene, laid)
  if most_hidden(camera, gutter, scene, placed) > 0.5 { found.push("a leaf is hidden") }
  if mosses.any(moss => moss.is_hidden(placed)) { found.push("moss is hidden") }

  boat = camera.to_canvas(layout.junction_point(gutter, scene.boat))
  for placement in placed {
    (figure, pill) = (placement.figure, placement.pill)
    writing = Pill { ..pill, radius: 0.6 * pill.radius }
    if boat_edge.any(((x, y)) => covers(writing, boat + Point(x, y) * camera.scale)) {
      found.push("the boat covers {figure.text}")
    }

    if figure.tone is :strongest | :weaker and pill.at != camera.to_canvas(figure.spots[0]) {
      own = layout.gap_near(gutter, figure.spots[0])
      nearest = gutter.gap_ids()
        .min_by(id => (camera.to_canvas(layout.along_gap(gutter, id, 0.5)) - pill.at).length())
      if nearest != own { found.push("{figure.text} is nearer another gap") }
    }
  }

  found
}

// Of the ways to put the twig in each position, this takes one in `stride`. The twig lies there, or
// is lifted from another gap, or from a dam's, where the figures have the least room.
fn first_fault(chart: Chart, screens: [Screen], stride: Int) -> Text? {
  (gutter, places) = (chart.gutter, twig_places(chart.gutter))
  positions = every_position(gutter, chart.start)
  cameras = screens.flat_map(it => [Camera(gutter, it), Camera(gutter, it, is_flipped: true)])
  var draw = random.new(1)
  for camera in cameras {
    mosses = mosses_of(camera, gutter)
    for position in positions {
      dams = places.filter(it => it is some(id) and position.dam_size(id) > 0)
      for twig in places {
        if draw.below(stride) != 0 { continue }
        lying = dams + [twig, places[draw.below(places.size)]]
        laid = lying[draw.below(lying.size)]
        found = faults(camera, gutter, mosses, Scene { ..position, twig }, laid)
        if found is [fault, ..] { return fault }
      }
    }
  }

  none
}

test "wherever things float, no figure hides half a leaf, and each still keeps clear of the rest" {
  set_time_limit(240s)
  chart = levels.all[each(0..levels.all.size)].chart()
  expect first_fault(chart, Promised.all.map(it => it.screen), 4 * gate_stride) is none
}

test "in a dealt gutter too, no figure hides half a leaf" {
  set_time_limit(240s)
  chart = deal.level(each(Weather.all), 25 * each(1..=20)).chart()
  screens = [Promised.phone.screen, Promised.laptop.screen, Promised.touch_phone.screen]
  expect first_fault(chart, screens, 6 * gate_stride) is none
}

test "between the last dams of The Long Way Round, a figure with barely room keeps off the moss" {
  Chart { gutter, start } = levels.all[9].chart()
  camera =
    Camera(gutter, each(Promised.phone_long_tip.screen, Promised.touch_phone_long_tip.screen))
  var scene = Scene { boat: start.boat, twig: gap_at(gutter, 9, 4, :right) }
  for (column, lane, side, size) in [(8, 3, Side.left, 2), (9, 4, :left, 3), (9, 4, :right, 2)] {
    for _ in 0..size {
      scene.leaves.push(:lodged(gap_at(gutter, column, lane, side)))
    }
  }

  expect faults(camera, gutter, mosses_of(camera, gutter), scene, gap_at(gutter, 9, 6, :left)) == []
}

test "in Breaking Point, a flow that the boat would cover is written upstream of its dam" {
  Chart { gutter, start } = levels.all[4].chart()
  camera = Camera(gutter, Promised.laptop.screen)
  var scene = start
  for twig in [gap_at(gutter, 0, 2, :right), gap_at(gutter, 3, 1, :left)] {
    scene = Scene { ..scene.drifted(gutter), twig }.drifted(gutter)
  }

  placed = place(camera, gutter, scene, scene.twig)
  expect ["3 > 2", "spills 2"].all(text => placed.any(it => it.figure.text == text))
  expect faults(camera, gutter, mosses_of(camera, gutter), scene, scene.twig) == []

  dam = gap_at(gutter, 3, 1, :right)
  flow = placed.first_where(it => it.figure.spots[0] == layout.along_gap(gutter, dam, 0.5))
    else panic("the gap has no flow")
  expect flow.figure.text == "3"
  expect flow.pill.at.x < camera.to_canvas(layout.along_gap(gutter, dam, 0.5)).x
}
