// Paints a frame, and keeps what has to last from one frame to the next.
import browser

import ../rules/drift { Scene }
import ../rules/gutter { GapId, Gutter }
import ./brush { Brush }
import ./camera { Camera }
import ./sprites
import ./layout
import ./markings
import ./passage { Passage, twig_pose }
import ./street
import ./water { Stream }
import ./weather

// A painter is made for one gutter on a canvas of one size.
pub data Setup { gutter: Gutter, camera: Camera, pixel_ratio: F64 }

// What one frame shows. `aim` is a gap that the player is trying the twig in. In a calm frame,
// nothing moves unless the player has moved it.
pub data Frame { passage: Passage, aim: GapId?, hint: GapId?, is_calm: Bool }

// The scene whose water is drawn: that of the turn that's playing out, or else of the next one.
fn Frame.scene(self) -> Scene {
  if not @passage.is_finished() {
    return Scene { ..@passage.before, twig: @passage.after.twig }
  }

  if @aim is none { @passage.after } else { Scene { ..@passage.after, twig: @aim } }
}

pub type Painter {
  pub readonly setup: Setup,
  brush: Brush,
  // The street takes thousands of strokes, so it's painted once and copied to each frame.
  street_brush: Brush,
  streams: List<Stream>,
}

// `layer` is a spare canvas, to keep the street on. Returns none if the canvas has no size, or
// can't be drawn on.
pub fn Painter.start(
  canvas: HTMLCanvasElement,
  layer: HTMLCanvasElement,
  setup: Setup,
) -> Painter? {
  camera = setup.camera
  for surface in [canvas, layer] {
    surface.width = try (camera.size.x * setup.pixel_ratio).round().to_int(low: 1)
    surface.height = try (camera.size.y * setup.pixel_ratio).round().to_int(low: 1)
  }

  painter = Painter {
    setup,
    brush: Brush { pen: try canvas.get_context("2d"), camera },
    street_brush: Brush { pen: try layer.get_context("2d"), camera },
    streams: setup.gutter.gap_ids().map(gap => Stream { gap }),
  }

  painter.prime()
  painter
}

// Gives the two canvases all that they have to keep between frames, whatever is on them now.
pub fn Painter.prime(self) {
  @brush.look_at_street(@setup.pixel_ratio)
  layer = @street_brush.pen.canvas
  @street_brush.pen.reset_transform()
  @street_brush.pen.clear_rect(0, 0, layer.width, layer.height)
  @street_brush.look_at_street(@setup.pixel_ratio)
  street.draw(@street_brush, @setup.gutter)
}

// `elapsed` is the seconds since the last frame.
pub fn Painter.paint(edit self, frame: Frame, elapsed: F64) {
  gutter = @setup.gutter
  scene = frame.scene()
  splits = scene.water(gutter)
  if not frame.is_calm { @brush.seconds += elapsed }
  for edit stream in @streams { stream.follow(splits, elapsed) }

  water.draw(@brush, gutter, @streams)
  @lay_street()
  weather.draw_spills(@brush, gutter, splits)
  if not scene.is_over(gutter) {
    markings.draw_forecast(@brush, gutter, scene.forecast(gutter))
  }

  draw_leaves(@brush, gutter, frame.passage)
  draw_twig(@brush, gutter, frame)
  if not scene.is_over(gutter) {
    markings.draw_figures(@brush, gutter, scene, frame.passage.after.twig)
  }

  weather.draw_splashes(@brush, gutter, splits, frame.passage)
  draw_boat_and_child(@brush, gutter, frame.passage)
  if not frame.is_calm { weather.draw_rain(@brush) }
  if frame.hint is some(gap) {
    markings.draw_hint(@brush, layout.along_gap(gutter, gap, 0.5))
  }
}

fn Painter.lay_street(self) {
  @brush.pen.save()
  @brush.pen.reset_transform()
  @brush.pen.draw_image(@street_brush.pen.canvas, 0, 0)
  @brush.pen.restore()
}

fn draw_leaves(brush: Brush, gutter: Gutter, passage: Passage) {
  for number in 0..passage.after.leaves.size {
    leaf = passage.leaf(gutter, number)
    sway = 0.1 * (brush.seconds * 1.5 + F64(number)).sin()
    brush.faded(leaf.size, () => sprites.draw_leaf(brush, leaf.at, leaf.angle + sway, number))
  }
}

// While the player aims, the twig hovers over the new gap and leaves a ghost where it lies.
fn draw_twig(brush: Brush, gutter: Gutter, frame: Frame) {
  twig = frame.passage.twig(gutter)
  is_lifted = frame.scene().twig != frame.passage.after.twig
  opacity = if is_lifted { 0.25 } else { 1.0 }
  brush.faded(opacity, () => sprites.draw_twig(brush, twig.at, twig.angle, size: twig.size))
  if is_lifted {
    held = twig_pose(gutter, frame.aim)
    brush.glow(held.at, 58.0, "255 244 214", 0.55)
    sprites.draw_twig(brush, held.at, held.angle + 0.07 * (brush.seconds * 4.0).sin(), size: 1.12)
  }
}

fn draw_boat_and_child(brush: Brush, gutter: Gutter, passage: Passage) {
  boat = passage.boat(gutter)
  sprites.draw_boat(brush, boat.at, boat.angle, boat.size)
  sprites.draw_child(
    brush,
    brush.camera.child_stance(gutter),
    passage.after.boat == layout.home(gutter),
  )
}
