// Paints a frame, and keeps what has to last from one frame to the next.
import browser

import ../rules/gutter { Gutter }
import ./brush { Brush }
import ./camera { Camera }
import ./figures
import ./layout
import ./passage { Passage }
import ./point { Point }
import ./street
import ./water { Stream }

// A painter is made for one gutter on a canvas of one size.
pub data Setup { gutter: Gutter, size: Point, pixel_ratio: F64 }

pub type Painter {
  pub readonly setup: Setup,
  brush: Brush,
  // The street takes thousands of strokes, so it's painted once and copied to each frame.
  street: HTMLCanvasElement,
  streams: List<Stream>,
}

// Returns none if the canvas has no size, or can't be drawn on.
pub fn Painter.start(canvas: HTMLCanvasElement, setup: Setup) -> Painter? {
  width = try (setup.size.x * setup.pixel_ratio).round().to_int(low: 1)
  height = try (setup.size.y * setup.pixel_ratio).round().to_int(low: 1)
  canvas.width = width
  canvas.height = height
  camera = Camera(setup.gutter, setup.size)

  layer = document.create_element("canvas")
  layer.width = width
  layer.height = height
  street_brush = Brush { pen: try layer.get_context("2d"), camera }
  street_brush.look_at_street(setup.pixel_ratio)
  street.draw(street_brush, setup.gutter)

  brush = Brush { pen: try canvas.get_context("2d"), camera }
  brush.look_at_street(setup.pixel_ratio)
  Painter {
    setup,
    brush,
    street: layer,
    streams: setup.gutter.gap_ids().map(gap => Stream { gap }),
  }
}

pub fn Painter.paint(edit self, passage: Passage, elapsed: F64) {
  splits = passage.after.water(@setup.gutter)
  @brush.seconds += elapsed
  for edit stream in @streams { stream.follow(splits, elapsed) }

  water.draw(@brush, @setup.gutter, @streams)
  @lay_street()
  draw_figures(@brush, @setup.gutter, passage)
}

fn Painter.lay_street(self) {
  @brush.pen.save()
  @brush.pen.reset_transform()
  @brush.pen.draw_image(@street, 0, 0)
  @brush.pen.restore()
}

fn draw_figures(brush: Brush, gutter: Gutter, passage: Passage) {
  for number in 0..passage.after.leaves.size {
    leaf = passage.leaf(gutter, number)
    sway = 0.1 * (brush.seconds * 1.5 + F64(number)).sin()
    brush.faded(leaf.size, () => figures.draw_leaf(brush, leaf.at, leaf.angle + sway, number))
  }

  twig = passage.twig(gutter)
  figures.draw_twig(brush, twig.at, twig.angle, size: twig.size)
  boat = passage.boat(gutter)
  figures.draw_boat(brush, boat.at, boat.angle, boat.size)
  figures.draw_child(
    brush,
    layout.puddle(gutter) + Point(68.0, 0.0),
    passage.after.boat == layout.home(gutter),
  )
}
