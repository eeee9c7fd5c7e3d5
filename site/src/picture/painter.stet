// Paints a frame, and keeps what has to last from one frame to the next.
import browser
import ../rules/drift { Scene }
import ../rules/gutter { Gutter }
import ./brush { Brush }
import ./camera { Camera }
import ./point { Point }
import ./street
import ./water { Stream }

// A painter is made for one gutter on a canvas of one size.
pub data Setup { gutter: Gutter, size: Point, pixel_ratio: F64 }

pub type Painter {
  pub readonly setup: Setup,
  brush: Brush,
  // The street takes thousands of strokes, so it's painted once and copied to each frame.
  street: HTMLCanvasElement,
  streams: List<Stream>,
}

// Returns none if the canvas has no size, or can't be drawn on.
pub fn Painter.start(canvas: HTMLCanvasElement, setup: Setup) -> Painter? {
  width = try (setup.size.x * setup.pixel_ratio).round().to_int(low: 1)
  height = try (setup.size.y * setup.pixel_ratio).round().to_int(low: 1)
  canvas.width = width
  canvas.height = height
  camera = Camera(setup.gutter, setup.size)

  layer = document.create_element("canvas")
  layer.width = width
  layer.height = height
  street_brush = Brush { pen: try layer.get_context("2d"), camera }
  street_brush.look_at_street(setup.pixel_ratio)
  street.draw(street_brush, setup.gutter)

  brush = Brush { pen: try canvas.get_context("2d"), camera }
  brush.look_at_street(setup.pixel_ratio)
  Painter {
    setup,
    brush,
    street: layer,
    streams: setup.gutter.gap_ids().map(gap => Stream { gap }),
  }
}

pub fn Painter.paint(edit self, scene: Scene, elapsed: F64) {
  splits = scene.water(@setup.gutter)
  @brush.seconds += elapsed
  for edit stream in @streams { stream.follow(splits, elapsed) }

  water.draw(@brush, @setup.gutter, @streams)
  @lay_street()
}

fn Painter.lay_street(self) {
  @brush.pen.save()
  @brush.pen.reset_transform()
  @brush.pen.draw_image(@street, 0, 0)
  @brush.pen.restore()
}
