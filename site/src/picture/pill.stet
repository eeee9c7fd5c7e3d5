// The rounded patch that a figure is written on, and how large it is.
import ./point { Point }

// A figure is drawn with this radius, and then scaled to fit its pill.
pub const drawn_radius = 11.0

// The room for each character after the first. It's about half the font's height, and text that
// needs more is squeezed to fit.
const character_width = 7.8

// A pill is stroked as a line, and a canvas may leave out a line that has no length.
const least_reach = 0.1

// A figure's scale is this share of the street's, but never less than `least_scale`, at which it's
// about 15 pixels tall.
const share_of_scale = 0.9
const least_scale = 0.68

// The street's scale at which figures stop shrinking with it.
pub const legible_scale = least_scale / share_of_scale

// The shape that's within `radius` of a level line, which runs `reach` each way from `at`. These
// are in the canvas's pixels.
pub data Pill { at: Point = Point(0.0, 0.0), reach: F64 = 0.0, radius: F64 }

pub fn Pill.fitting(text: Str, street_scale: F64) -> Pill {
  scale = share_of_scale * max(street_scale, legible_scale)
  reach = character_width / 2.0 * F64(text.char_count() - 1) + least_reach
  Pill { reach: reach * scale, radius: drawn_radius * scale }
}

// One that would run off a canvas of this size is nudged back on.
pub fn Pill.moved_to(self, at: Point, canvas: Point) -> Pill {
  x = max(min(at.x, canvas.x - @reach - @radius), @reach + @radius)
  y = max(min(at.y, canvas.y - @radius), @radius)
  Pill { ..self, at: Point(x, y) }
}

// How far this pill cuts into the others, in all.
pub fn Pill.overlap(self, others: [Pill]) -> F64 {
  var total = 0.0
  for other in others {
    (rise, room) = ((@at.y - other.at.y).abs(), @radius + other.radius)
    if rise >= room { continue }
    run = max((@at.x - other.at.x).abs() - @reach - other.reach, 0.0)
    total += max(room - Point(run, rise).length(), 0.0)
  }

  total
}
