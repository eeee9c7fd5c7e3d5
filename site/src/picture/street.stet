// Draws all that never moves. It's laid over the water, and is clear wherever that should show.
import browser
import ../rules/gutter { GapId, Gutter }
import ./brush { Brush }
import ./layout { curb_y }
import ./paving { Cobble }
import ./point { Point, scatter }

const curb_width = 30.0

pub fn draw(brush: Brush, gutter: Gutter) {
  (least, most) = brush.camera.visible()
  for cobble in paving.lay(gutter, least, most) {
    match cobble.setting {
      :island => draw_cobble(brush, cobble, 47.0)
      :street => draw_cobble(brush, cobble, 31.0)
      :sunken => brush.faded(0.16, () => draw_cobble(brush, cobble, 50.0))
    }
  }

  for id in gutter.gap_ids() {
    if gutter.gap(id).width == :narrow { draw_moss(brush, gutter, id) }
  }

  for at, junction in gutter.junctions {
    if junction.kind == :drain { draw_drain(brush, layout.junction_point(gutter, at)) }
  }

  draw_pavement(brush, least, most)
  brush.glow(layout.puddle(gutter) + Point(50.0, -10.0), 300.0, "255 190 90", 0.28)
}

fn trace_rounded(pen: CanvasRenderingContext2D, corners: [Point], offset: Point) {
  pen.begin_path()
  for i, corner in corners {
    from = corner.toward(corners[(i + 3) % 4], 0.4) + offset
    to = corner.toward(corners[(i + 1) % 4], 0.4) + offset
    pen.line_to(from.x, from.y)
    pen.quadratic_curve_to(corner.x + offset.x, corner.y + offset.y, to.x, to.y)
  }

  pen.close_path()
}

fn draw_cobble(brush: Brush, cobble: Cobble, usual_lightness: F64) {
  pen = brush.pen
  tint = ["215 13%", "228 11%", "262 7%", "22 10%", "200 10%"][
    (scatter(cobble.seed, 1) * 5.0).to_int_clamped(0, 4)
  ]
  lightness = usual_lightness + 8.0 * (scatter(cobble.seed, 2) - 0.5)
  down = brush.camera.street_direction(Point(0.0, 1.0))
  middle = (cobble.corners[0] + cobble.corners[1] + cobble.corners[2] + cobble.corners[3]) / 4.0

  trace_rounded(pen, cobble.corners, down * 2.0)
  pen.fill_style = "hsl({tint} {lightness * 0.5}%)"
  pen.fill()
  brush.stroke(4.0, "rgb(5 12 22 / 0.25)")

  (top, bottom) = (middle - down * 44.0, middle + down * 44.0)
  face = pen.create_linear_gradient(top.x, top.y, bottom.x, bottom.y)
  face.add_color_stop(0, "hsl({tint} {lightness * 1.22}%)")
  face.add_color_stop(1, "hsl({tint} {lightness * 0.8}%)")
  trace_rounded(pen, cobble.corners, down * -3.0)
  pen.fill_style = face
  pen.fill()

  pen.save()
  pen.clip()
  draw_wet_grain(brush, cobble, middle, down)
  pen.restore()
}

fn draw_wet_grain(brush: Brush, cobble: Cobble, middle: Point, down: Point) {
  trace_rounded(brush.pen, cobble.corners, down * 2.0)
  brush.stroke(2.5, if cobble.setting == :island { "#e4f1ff30" } else { "#e4f1ff14" })
  for i in 0..22 {
    offset = Point(scatter(cobble.seed, 10 + i) - 0.5, scatter(cobble.seed, 40 + i) - 0.5) * 100.0
    brush.disc(
      middle + offset,
      0.7 + F64(i % 3) * 0.6,
      if i % 2 == 0 { "#ffffff18" } else { "#00000020" },
    )
  }
}

fn draw_moss(brush: Brush, gutter: Gutter, id: GapId) {
  for i, at in paving.moss(gutter, id) {
    brush.disc(at, 5.0 - F64(i) / 32.0, "hsl({112 - i / 3} 50% {26 + i / 4}%)")
  }
}

fn draw_drain(brush: Brush, at: Point) {
  brush.upright(at, () => {
    brush.disc(Point(0.0, 2.0), 32.0, "#05090ea0")
    brush.disc(Point(0.0, 0.0), 28.0, "#020407")
    for bar in -2..=2 {
      x = F64(bar) * 9.5
      reach = (26.0 * 26.0 - x * x).sqrt()
      brush.line([Point(x, -reach), Point(x, reach)], 4.0, "#5a4a45")
    }

    brush.ring(Point(0.0, 0.0), 27.0, 6.0, "#735b50")
    brush.ring(Point(0.0, -0.5), 29.0, 1.2, "#b39784")
  })
}

fn draw_pavement(brush: Brush, least: Point, most: Point) {
  brush.line([Point(least.x, curb_y), Point(most.x, curb_y)], 22.0, "#050c1660")
  brush.pen.fill_style = "#262c36"
  brush.pen.fill_rect(least.x, least.y, most.x - least.x, curb_y + 4.0 - least.y)

  draw_course(brush, curb_y - curb_width, Point(170.0, curb_width), 56.0)
  var top = curb_y - curb_width
  while top > least.y {
    top -= 76.0
    draw_course(brush, top, Point(124.0, 76.0), 33.0)
  }
}

// One row of slabs, all along the street.
fn draw_course(brush: Brush, top: F64, slab: Point, lightness: F64) {
  (least, most) = brush.camera.visible()
  row = top.to_int_clamped()
  for i in (least.x / slab.x).to_int_clamped() - 2..=(most.x / slab.x).to_int_clamped() {
    left = (F64(i) + scatter(row, 0)) * slab.x
    brush.pen.begin_path()
    brush.pen.round_rect(left, top, slab.x - 3.0, slab.y - 3.0, [4])
    brush.pen.fill_style = "hsl(218 9% {lightness + 5.0 * scatter(i, row)}%)"
    brush.pen.fill()
    brush.line(
      [Point(left + 6.0, top + 3.0), Point(left + slab.x - 10.0, top + 3.0)],
      1.5,
      "#ffffff1c",
    )
  }
}
