import ../rules/deal { Weather }
import ../rules/levels
import ./screens { Promised, tall, wide }

test "every junction and the child's puddle show, on a wide screen and on a tall one" {
  gutter = levels.all[each(0..levels.all.size)].chart().gutter
  screen = each(wide(1280.0, 600.0), tall(360.0, 480.0), tall(375.0, 316.0))
  (least, most) = Camera(gutter, screen).visible()
  points = List.filled_by(gutter.junctions.size, at => layout.junction_point(gutter, at))
  for point in points + [layout.puddle(gutter)] {
    expect least.x + 30.0 < point.x < most.x - 30.0 and least.y + 30.0 < point.y < most.y - 30.0
  }
}

test "on a tall screen, downstream is up and the curb is on the left" {
  camera = Camera(levels.all[0].chart().gutter, tall(400.0, 800.0))
  expect camera.to_street(Point(200.0, 0.0)).x > camera.center.x
  expect camera.to_street(Point(0.0, 400.0)).y < layout.curb_y
}

test "flipped, downstream is down or to the left, and the curb is still on the boat's left" {
  gutter = levels.all[0].chart().gutter
  down = Camera(gutter, tall(400.0, 800.0), is_flipped: true)
  expect down.to_street(Point(200.0, 800.0)).x > down.center.x
  expect down.to_street(Point(400.0, 400.0)).y < layout.curb_y

  across = Camera(gutter, wide(800.0, 400.0), is_flipped: true)
  expect across.to_street(Point(0.0, 200.0)).x > across.center.x
  expect across.to_street(Point(400.0, 400.0)).y < layout.curb_y
}

const shapes = [
  Promised.phone.screen,
  tall(320.0, 284.0),
  wide(320.0, 284.0),
  Promised.laptop.screen,
]

test "a flipped view shows the same part of the street, just as large" {
  gutter = levels.all[each(0..levels.all.size)].chart().gutter
  for screen in shapes {
    (usual, flipped) = (Camera(gutter, screen), Camera(gutter, screen, is_flipped: true))
    expect flipped.visible() == usual.visible()
    expect (flipped.scale, flipped.stretch) == (usual.scale, usual.stretch)
  }
}

test "an arrow moves the aim the way that it points, unless no gap lies that way" {
  gutter = levels.all[each(0..levels.all.size)].chart().gutter
  camera = Camera(gutter, shapes[each(0..shapes.size)], is_flipped: each(false, true))
  middles = gutter.gap_ids().map(id => camera.to_canvas(layout.along_gap(gutter, id, 0.5)))

  // Gaps in one row are out of line by less than this, since their corners are nudged.
  slack = 15.0 * camera.scale * camera.stretch
  for arrow in [Point(1.0, 0.0), Point(-1.0, 0.0), Point(0.0, 1.0), Point(0.0, -1.0)] {
    for i, id in gutter.gap_ids() {
      next = layout.next_gap(gutter, id, camera.street_direction(arrow))
      step = camera.to_canvas(layout.along_gap(gutter, next, 0.5)) - middles[i]
      expect (step.dot(arrow) > slack) == middles.any(it => (it - middles[i]).dot(arrow) > slack)
    }
  }
}

test "the middle of a gap on the canvas picks that gap, however far the lanes are spread" {
  gutter = levels.all[each(0..levels.all.size)].chart().gutter
  is_flipped = each(false, true)
  for screen in shapes {
    camera = Camera(gutter, screen, is_flipped: is_flipped)
    for id in gutter.gap_ids() {
      pixel = camera.to_canvas(layout.along_gap(gutter, id, 0.5))
      expect 0.0 < pixel.x < screen.canvas.x and 0.0 < pixel.y < screen.canvas.y
      expect layout.gap_near(gutter, camera.to_street(pixel)) == id
    }
  }
}

// A box on the canvas.
data Bounds { least: Point, most: Point }

fn upright_bounds(camera: Camera, at: Point, least: Point, most: Point) -> Bounds {
  pixel = camera.to_canvas(at)
  Bounds { least: pixel + least * camera.scale, most: pixel + most * camera.scale }
}

// These two cover what sprites.stet draws, however it bobs, sways or jumps.
fn boat_bounds(camera: Camera, at: Point) -> Bounds {
  upright_bounds(camera, at, Point(-33.0, -35.0), Point(33.0, 15.0))
}

fn child_bounds(camera: Camera, gutter: Gutter) -> Bounds {
  (left, right) = if camera.downstream.is_vertical { (-35.0, 60.0) } else { (-60.0, 35.0) }
  upright_bounds(camera, camera.child_stance(gutter).at, Point(left, -115.0), Point(right, 40.0))
}

fn Bounds.is_within(self, size: Point) -> Bool {
  0.0 <= @least.x and @most.x <= size.x and 0.0 <= @least.y and @most.y <= size.y
}

// Two that only touch don't count, since the child's hand meets the bow in the usual view too.
fn Bounds.overlaps(self, other: Bounds) -> Bool {
  width = min(@most.x, other.most.x) - max(@least.x, other.least.x)
  height = min(@most.y, other.most.y) - max(@least.y, other.least.y)
  min(width, height) > 0.001
}

fn check_flipped_boat_and_child(gutter: Gutter) {
  junctions = List.filled_by(gutter.junctions.size, at => layout.junction_point(gutter, at))
  for screen in shapes[..]
      + [tall(320.0, 330.0), tall(375.0, 316.0), wide(568.0, 192.0), tall(768.0, 880.0)] {
    camera = Camera(gutter, screen, is_flipped: true)
    child = child_bounds(camera, gutter)
    expect child.is_within(screen.canvas)
    for at in junctions + [layout.puddle(gutter)] {
      boat = boat_bounds(camera, at)
      expect boat.is_within(screen.canvas)
      expect not boat.overlaps(child)
    }
  }
}

test "flipped, the boat and the child are wholly in view, and the child never hides the boat" {
  check_flipped_boat_and_child(levels.all[each(0..levels.all.size)].chart().gutter)
}

test "flipped, the boat and the child show whole in every dealt gutter" {
  set_time_limit(120s)
  (weather, first) = (each(Weather.all), 1 + 100 * each(0..5))
  for number in first..first + 100 {
    check_flipped_boat_and_child(deal.level(weather, number).chart().gutter)
  }
}
