import ../rules/levels

test "every junction and the child's puddle show, on a wide canvas and on a tall one" {
  gutter = levels.all[each(0..levels.all.size)].chart().gutter
  (least, most) = Camera(gutter, each(Point(1280.0, 600.0), Point(360.0, 480.0))).visible()
  points = List.filled_by(gutter.junctions.size, at => layout.junction_point(gutter, at))
  for point in points + [layout.puddle(gutter)] {
    expect least.x + 30.0 < point.x < most.x - 30.0 and least.y + 30.0 < point.y < most.y - 30.0
  }
}

test "on a tall canvas, downstream is up and the curb is on the left" {
  camera = Camera(levels.all[0].chart().gutter, Point(400.0, 800.0))
  expect camera.to_street(Point(200.0, 0.0)).x > camera.center.x
  expect camera.to_street(Point(0.0, 400.0)).y < layout.curb_y
}
