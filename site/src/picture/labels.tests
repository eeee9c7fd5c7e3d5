import ../rules/chart { Chart }
import ../rules/deal { Weather }
import ../rules/fork { Side }
import ../rules/levels
import ./camera { Screen, tall, wide }
import ./passage { Pose }
import ./paving

// The canvas at 390 by 700, under a tip of one line and of two, and at 1280 by 800.
const promised_screens = [tall(390.0, 507.0), tall(390.0, 487.0), wide(1280.0, 664.0)]

// Every way that a player can bring the boat and the leaves to lie, before the voyage is over.
pub fn every_position(gutter: Gutter, start: Scene) -> List<Scene> {
  var pending: List<Scene> = [start], seen = Set.of([start]), positions = List<Scene>()
  while pending.pop() is some(scene) {
    positions.push(scene)
    for twig in twig_places(gutter) {
      next = Scene { ..Scene { ..scene, twig }.drifted(gutter), twig: none }
      if not next.is_over(gutter) and seen.add(next) { pending.push(next) }
    }
  }

  positions
}

// One scene for each set of dams that a player can bring about. Nothing else bears on the figures.
fn every_set_of_dams(gutter: Gutter, start: Scene) -> List<Scene> {
  gaps = gutter.gap_ids()
  var by_dams = Map<List<Size>, Scene>()
  for scene in every_position(gutter, start) {
    _ = by_dams.get_or_insert(gaps.map(id => scene.dam_size(id)), scene)
  }

  by_dams.values()
}

fn twig_places(gutter: Gutter) -> List<GapId?> {
  var places: List<GapId?> = [none]
  for id in gutter.gap_ids() { places.push(id) }
  places
}

// Points round the edges of what figures.stet draws.
const leaf_edge = [
  (-20.0, 1.0), (-12.0, -8.0), (-3.0, -11.0), (9.0, -8.0), (20.0, 0.0), (9.0, 8.0), (-3.0, 11.0),
  (-12.0, 8.0),
]

const twig_edge = [
  (-44.0, 2.0), (-38.0, -4.0), (-26.0, -6.0), (-14.0, -8.0), (0.0, -6.0), (12.0, -4.0),
  (25.0, -7.0), (38.0, -9.0), (44.0, -3.0), (35.0, 13.0), (31.0, 17.0), (21.0, 14.0), (12.0, 8.0),
  (0.0, 6.0), (-14.0, 4.0), (-26.0, 6.0), (-38.0, 8.0),
]

fn on_canvas(camera: Camera, pose: Pose, edge: [(F64, F64)]) -> List<Point> {
  edge.map(((x, y)) => camera.part_to_canvas(pose.at, pose.angle, Point(x, y)))
}

fn distance(pill: Pill, point: Point) -> F64 {
  nearest = Point(point.x.clamp(pill.at.x - pill.reach, pill.at.x + pill.reach), pill.at.y)
  (point - nearest).length()
}

fn covers(pill: Pill, point: Point) -> Bool { distance(pill, point) < pill.radius }

fn touch(one: Pill, other: Pill) -> Bool {
  distance(Pill { ..one, reach: one.reach + other.reach }, other.at) < one.radius + other.radius
}

// Says what's wrong with each figure's place.
fn clashes(camera: Camera, gutter: Gutter, scene: Scene, laid: GapId?) -> List<Text> {
  var twigs = List<Point>(), leaves = List<Point>(), found = List<Text>()
  for twig in [laid, scene.twig] {
    twigs += on_canvas(camera, passage.twig_pose(gutter, twig), twig_edge)
  }

  for number, leaf in scene.leaves {
    if leaf is :lodged(_) {
      leaves += on_canvas(camera, passage.leaf_pose(gutter, scene, number), leaf_edge)
    }
  }

  labels = place(camera, gutter, scene, laid)
  dams = labels.filter_map(label => label.gauge.dam)
  for i, label in labels {
    (text, pill) = (label.gauge.text, label.pill)
    if twigs.any(point => covers(pill, point)) { found.push("{text} covers the twig") }
    if leaves.any(point => covers(pill, point)) { found.push("{text} covers a dam") }
    for other in labels[..i] {
      if touch(pill, other.pill) { found.push("{text} covers {other.gauge.text}") }
    }

    if label.gauge.dam is some(own) {
      nearest =
        dams.min_by(id => (camera.to_canvas(layout.along_gap(gutter, id, 0.5)) - pill.at).length())
      if nearest != own { found.push("{text} is nearer another dam") }
    }
  }

  found
}

// Each scene that can be drawn, and where the twig lies in it. Of the ways to lift the twig from
// one gap and try it in another, this takes one in `stride`.
fn previews(chart: Chart, stride: Int) -> List<(Scene, GapId?)> {
  places = twig_places(chart.gutter)
  var found = List<(Scene, GapId?)>()
  for i, scene in every_set_of_dams(chart.gutter, chart.start) {
    for j, twig in places {
      for k, laid in places {
        is_sampled = twig is not none and (i + j + k) % stride == 0
        if laid == twig or laid is none or is_sampled {
          found.push((Scene { ..scene, twig }, laid))
        }
      }
    }
  }

  found
}

fn first_clash(chart: Chart, screen: Screen, stride: Int, is_flipped: Bool = false) -> Text? {
  camera = Camera(chart.gutter, screen, is_flipped: is_flipped)
  for (scene, laid) in previews(chart, stride) {
    if clashes(camera, chart.gutter, scene, laid) is [clash, ..] { return clash }
  }

  none
}

// Whether two thirds of each narrow gap's moss always shows.
fn shows_moss(chart: Chart, screen: Screen, is_flipped: Bool = false) -> Bool {
  (gutter, camera) = (chart.gutter, Camera(chart.gutter, screen, is_flipped: is_flipped))
  narrows = gutter.gap_ids().filter(id => gutter.gap(id).width == :narrow)
  mosses = narrows.map(id => paving.moss(gutter, id).map(tuft => camera.to_canvas(tuft)))
  spans = mosses.map(tufts => tufts.map(tuft => (tuft - tufts[0]).length()).max() else 0.0)
  for scene in every_set_of_dams(gutter, chart.start) {
    for twig in twig_places(gutter) {
      labels = place(camera, gutter, Scene { ..scene, twig }, twig)
      for i, tufts in mosses {
        near = labels.filter(it => distance(it.pill, tufts[0]) < spans[i] + it.pill.radius)
        hidden = tufts.count(tuft => near.any(label => covers(label.pill, tuft)))
        if 3 * hidden > tufts.size { return false }
      }
    }
  }

  true
}

pub fn always_keeps_clear(chart: Chart) -> Bool {
  promised_screens.all(
    screen => shows_moss(chart, screen) and first_clash(chart, screen, 1) is none
  )
}

// slow/every_preview.sh makes this 1.
const gate_stride = 30

test "wherever the twig lies or is tried, no figure covers it, a dam or another figure" {
  set_time_limit(240s)
  chart = levels.all[each(0..levels.all.size)].chart()
  screen = promised_screens[each(0..promised_screens.size)]
  expect first_clash(chart, screen, gate_stride, is_flipped: each(false, true)) is none
}

test "most of each narrow gap's moss shows, whatever the figures" {
  set_time_limit(120s)
  chart = levels.all[each(0..levels.all.size)].chart()
  screen = promised_screens[each(0..promised_screens.size)]
  expect shows_moss(chart, screen, is_flipped: each(false, true))
}

test "on any screen, every figure is in view and 15 pixels tall" {
  Chart { gutter, start } = levels.all[each(0..levels.all.size)].chart()
  small_screens = [tall(320.0, 284.0), wide(320.0, 284.0), tall(360.0, 410.0), wide(568.0, 192.0)]
  is_flipped = each(false, true)
  for screen in promised_screens[..] + small_screens {
    (camera, size) = (Camera(gutter, screen, is_flipped: is_flipped), screen.canvas)
    for twig in twig_places(gutter) {
      for label in place(camera, gutter, Scene { ..start, twig }, none) {
        Pill { at, reach, radius } = label.pill
        expect radius > 7.47
        expect reach + radius <= at.x <= size.x - reach - radius
        expect radius <= at.y <= size.y - radius
      }
    }
  }
}

// The seeds were picked so that every dealt gutter keeps clear. This sample of 20 in each weather
// shows that they still do.
test "in a dealt gutter, the figures keep clear as they do in the twelve" {
  set_time_limit(240s)
  chart = deal.level(each(Weather.all), 25 * each(1..=20)).chart()
  screen = promised_screens[each(0..promised_screens.size)]
  expect first_clash(chart, screen, gate_stride) is none
  expect shows_moss(chart, screen)
}

// So the seeds, which were picked in the usual view, keep the figures clear in both.
test "in a dealt gutter, flipping leaves each figure on the same spot of the street" {
  set_time_limit(960s)
  chart = deal.level(each(Weather.all), 25 * each(1..=20)).chart()
  for (scene, laid) in previews(chart, gate_stride) {
    for screen in promised_screens {
      usual = place(Camera(chart.gutter, screen), chart.gutter, scene, laid)
      flipped = place(Camera(chart.gutter, screen, is_flipped: true), chart.gutter, scene, laid)
      expect flipped.map(label => label.gauge) == usual.map(label => label.gauge)
      for i, label in flipped {
        expect (screen.canvas - label.pill.at - usual[i].pill.at).length() < 0.001
      }
    }
  }
}

// Points that are spread evenly over the blade that figures.stet draws.
const leaf_blade = blade_points()

fn blade_points() -> List<(F64, F64)> {
  var points = List<(F64, F64)>(), x = -13.0
  for step in 0..=200 {
    (t, u) = (F64(step) / 200.0, 1.0 - F64(step) / 200.0)
    if -14.0 * u * u * u - 33.0 * u * u * t + 21.0 * u * t * t + 19.0 * t * t * t < x { continue }
    for y in -9..=9 by 2 {
      if F64(y).abs() < 45.0 * u * u * t + 33.0 * u * t * t { points.push((x, F64(y))) }
    }

    x += 2.0
  }

  points
}

// The largest share of any floating leaf that the figures hide between them, however it sways.
fn most_hidden(camera: Camera, gutter: Gutter, scene: Scene, labels: [Label]) -> F64 {
  var most = 0.0
  for number, leaf in scene.leaves {
    pose = passage.leaf_pose(gutter, scene, number)
    if leaf is :lodged(_) or pose.size == 0.0 { continue }
    middle = camera.to_canvas(pose.at)
    near = labels.filter(it => distance(it.pill, middle) < it.pill.radius + 20.0 * camera.scale)
    if near.is_empty() { continue }
    for sway in [-0.1, 0.1] {
      blade = on_canvas(camera, Pose { ..pose, angle: pose.angle + sway }, leaf_blade)
      hidden = blade.count(point => near.any(label => covers(label.pill, point)))
      most = max(most, F64(hidden) / F64(blade.size))
    }
  }

  most
}

fn afloat_at(gutter: Gutter, scene: Scene, column: Int, lane: Int) -> Int {
  at = gutter.junctions.find_where(it => (it.column, it.lane) == (column, lane))
  scene.leaves.count(leaf => leaf is :afloat(junction) and junction == at)
}

fn gap_at(gutter: Gutter, column: Int, lane: Int, side: Side) -> GapId {
  from = gutter.junctions.find_where(it => (it.column, it.lane) == (column, lane))
  GapId { from: from else panic("there's no such junction"), side }
}

// The canvas of a dealt gutter at 390 by 700, with a touch screen.
const touch_phone = tall(390.0, 499.0)

test "on a phone, Downpour 14 opens with three leaves to be seen past its dam" {
  Chart { gutter, start } = deal.level(:downpour, 14).chart()
  camera = Camera(gutter, touch_phone, is_flipped: each(false, true))
  labels = place(camera, gutter, start, none)
  expect afloat_at(gutter, start, 3, 3) == 3 and labels.any(it => it.gauge.text == "3 > 2")
  expect most_hidden(camera, gutter, start, labels) <= 0.5
  expect clashes(camera, gutter, start, none) == []
}

test "on a phone, five leaves can be seen in the middle of Shower 70" {
  Chart { gutter, start } = deal.level(:shower, 70).chart()
  camera = Camera(gutter, touch_phone, is_flipped: each(false, true))
  scene = Scene { ..start, twig: gap_at(gutter, 4, 1, :left) }.drifted(gutter).drifted(gutter)
  expect afloat_at(gutter, scene, 4, 1) == 3 and afloat_at(gutter, scene, 3, 2) == 2
  expect most_hidden(camera, gutter, scene, place(camera, gutter, scene, scene.twig)) <= 0.5
  expect clashes(camera, gutter, scene, scene.twig) == []
}
