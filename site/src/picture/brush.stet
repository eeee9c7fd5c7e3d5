// A canvas's pen, with the few shapes that the whole picture is made of.
import browser
import math { tau }
import ./camera { Camera }
import ./point { Point }

// `seconds` is the clock for everything that ripples, bobs or sways.
pub data Brush { pen: CanvasRenderingContext2D, camera: Camera, seconds: F64 = 0.0 }

// Makes the pen draw in the street's units.
pub fn Brush.look_at_street(self, pixel_ratio: F64) {
  @pen.reset_transform()
  @pen.scale(pixel_ratio, pixel_ratio)
  @pen.translate(@camera.size.x / 2.0, @camera.size.y / 2.0)
  @pen.scale(@camera.scale, @camera.scale)
  @pen.rotate(-@camera.upright_angle())
  @pen.scale(1, @camera.stretch)
  @pen.translate(-@camera.center.x, -@camera.center.y)
}

pub fn Brush.rotated(self, at: Point, angle: F64, draw: fn()) {
  @pen.save()
  @pen.translate(at.x, at.y)
  @pen.rotate(angle)
  draw()
  @pen.restore()
}

// Draws something that lies in the street, and isn't stretched with it.
pub fn Brush.lying(self, at: Point, angle: F64, draw: fn()) {
  @rotated(at, 0.0, () => {
    @pen.scale(1, 1.0 / @camera.stretch)
    @pen.rotate(@camera.drawn_angle(angle))
    draw()
  })
}

// Draws something that stays the right way up, whichever way the water runs.
pub fn Brush.upright(self, at: Point, draw: fn()) { @lying(at, @camera.upright_angle(), draw) }

pub fn Brush.faded(self, opacity: F64, draw: fn()) {
  before = @pen.global_alpha
  @pen.global_alpha = before * opacity.clamp(0.0, 1.0)
  draw()
  @pen.global_alpha = before
}

pub fn Brush.oval(self, at: Point, width: F64, height: F64, color: Str) {
  @pen.begin_path()
  @pen.ellipse(at.x, at.y, width / 2.0, height / 2.0, 0, 0, tau)
  @pen.fill_style = color
  @pen.fill()
}

pub fn Brush.disc(self, at: Point, radius: F64, color: Str) {
  @oval(at, 2.0 * radius, 2.0 * radius, color)
}

pub fn Brush.ring(self, at: Point, radius: F64, width: F64, color: Str) {
  @pen.begin_path()
  @pen.arc(at.x, at.y, radius, 0, tau)
  @stroke(width, color)
}

pub fn Brush.line(self, points: [Point], width: F64, color: Str) {
  @trace(points)
  @stroke(width, color)
}

pub fn Brush.polygon(self, points: [Point], color: Str) {
  @trace(points)
  @pen.fill_style = color
  @pen.fill()
}

// A soft pool of light. `rgb` is three numbers, such as "255 200 0".
pub fn Brush.glow(self, at: Point, radius: F64, rgb: Str, opacity: F64) {
  light = @pen.create_radial_gradient(at.x, at.y, 0, at.x, at.y, radius)
  light.add_color_stop(0, "rgb({rgb} / {opacity})")
  light.add_color_stop(1, "rgb({rgb} / 0)")
  @pen.fill_style = light
  @pen.fill_rect(at.x - radius, at.y - radius, 2.0 * radius, 2.0 * radius)
}

// Strokes the pen's current path.
pub fn Brush.stroke(self, width: F64, color: Str) {
  @pen.line_cap = :round
  @pen.line_join = :round
  @pen.line_width = width
  @pen.stroke_style = color
  @pen.stroke()
}

fn Brush.trace(self, points: [Point]) {
  @pen.begin_path()
  for point in points { @pen.line_to(point.x, point.y) }
}
