import ../rules/levels

test "every junction and the child's puddle show, on a wide canvas and on a tall one" {
  gutter = levels.all[each(0..levels.all.size)].chart().gutter
  (least, most) = Camera(gutter, each(Point(1280.0, 600.0), Point(360.0, 480.0))).visible()
  points = List.filled_by(gutter.junctions.size, at => layout.junction_point(gutter, at))
  for point in points + [layout.puddle(gutter)] {
    expect least.x + 30.0 < point.x < most.x - 30.0 and least.y + 30.0 < point.y < most.y - 30.0
  }
}

test "on a tall canvas, downstream is up and the curb is on the left" {
  camera = Camera(levels.all[0].chart().gutter, Point(400.0, 800.0))
  expect camera.to_street(Point(200.0, 0.0)).x > camera.center.x
  expect camera.to_street(Point(0.0, 400.0)).y < layout.curb_y
}

test "the middle of a gap on the canvas picks that gap, however far the lanes are spread" {
  gutter = levels.all[each(0..levels.all.size)].chart().gutter
  for size in [Point(390.0, 507.0), Point(320.0, 284.0), Point(1280.0, 664.0)] {
    camera = Camera(gutter, size)
    for id in gutter.gap_ids() {
      pixel = camera.to_canvas(layout.along_gap(gutter, id, 0.5))
      expect 0.0 < pixel.x < size.x and 0.0 < pixel.y < size.y
      expect layout.gap_near(gutter, camera.to_street(pixel)) == id
    }
  }
}
