// Draws what helps the player to plan: the figures, and where everything is heading.
import browser
import ../rules/drift { Scene }
import ../rules/gutter { GapId, Gutter, Kind }
import ./brush { Brush }
import ./sprites { origin }
import ./figures { Tone }
import ./pill { drawn_radius }
import ./placement { Placement }
import ./layout
import ./passage { leaf_pose }
import ./point { Point }

// A figure's background and its ink.
table colors(tone: Tone) -> (Str, Str) {
  :strongest => ("#e6f8ff", "#0b3650")
  :weaker    => ("#0e3f5c", "#bfe3f5")
  :holding   => ("#f7c065", "#3d1f05")
  :bursting  => ("#c92f22", "#ffffff")
  :spilling  => ("#15608a", "#ffffff")
}

table route_color(end: Kind) -> Str {
  :open  => "#e6f8ff"
  :drain => "#ffc2b8"
  :home  => "#ffd84a"
}

pub fn draw_figures(brush: Brush, gutter: Gutter, scene: Scene, laid: GapId?) {
  for placed in placement.place(brush.camera, gutter, scene, laid) { draw_figure(brush, placed) }
}

pub fn draw_hint(brush: Brush, at: Point) {
  pulse = brush.seconds.floor_mod(1.0)
  brush.upright(at, () => {
    brush.faded(1.0 - pulse, () => brush.ring(origin, 32.0 + 22.0 * pulse, 3.0, "#ffd84a"))
    brush.ring(origin, 32.0, 5.0, "#ffd84a")
  })
}

fn draw_figure(brush: Brush, placed: Placement) {
  (figure, pill) = (placed.figure, placed.pill)
  (background, ink) = colors(figure.tone)
  brush.upright(brush.camera.to_street(pill.at), () => {
    size = pill.radius / drawn_radius
    brush.pen.scale(size / brush.camera.scale, size / brush.camera.scale)
    reach = pill.reach / size
    brush.line([Point(-reach, 0.0), Point(reach, 0.0)], 2.0 * drawn_radius, background)
    brush.pen.font = "700 16px system-ui, sans-serif"
    brush.pen.text_align = :center
    brush.pen.fill_style = ink
    brush.pen.fill_text(figure.text, 0, 5.5, 2.0 * reach + 12.0)
  })
}

// `scenes` is a forecast, which begins with how things are now.
pub fn draw_forecast(brush: Brush, gutter: Gutter, scenes: [Scene]) {
  for number in 0..scenes[0].leaves.size { draw_leaf_course(brush, gutter, scenes, number) }

  route = scenes.map(scene => layout.junction_point(gutter, scene.boat))
  end = scenes[scenes.size - 1].boat
  color = route_color(gutter.junctions[end].kind)
  dashed(brush, [7.0, 11.0], () => {
    brush.line(route, 4.5, color)
    brush.upright(layout.junction_point(gutter, end), () => brush.ring(origin, 37.25, 3.5, color))
  })
}

// Traces a leaf until it next lodges, and leaves a ghost of it there.
fn draw_leaf_course(brush: Brush, gutter: Gutter, scenes: [Scene], number: Size) {
  var course = List<Point>()
  for scene in scenes {
    leaf = scene.leaves[number]
    course.push(match leaf {
      :afloat(at) => layout.junction_point(gutter, at)
      :lodged(id) => layout.along_gap(gutter, id, 0.5)
    })

    if leaf is :lodged(_) and leaf != scenes[0].leaves[number] {
      ghost = leaf_pose(gutter, scene, number)
      brush.faded(0.45, () => sprites.draw_leaf(brush, ghost.at, ghost.angle, number))
      break
    }
  }

  // It runs a little to one side, so that it shows beside the boat's route.
  dashed(
    brush,
    [0.1, 8.9],
    () => brush.line(course.map(point => point + Point(0.0, 8.0)), 3.5, "#ffa43a"),
  )
}

fn dashed(brush: Brush, pattern: [F64], draw: fn()) {
  brush.pen.save()
  brush.pen.set_line_dash(pattern)
  brush.pen.line_dash_offset = -(brush.seconds * 20.0).floor_mod(18.0)
  draw()
  brush.pen.restore()
}
