// Fits the street to the canvas. On a tall screen the water runs up and not down, so that the
// boat's left is the player's left. A flipped view is turned half round from there. It isn't
// mirrored, since the curb has to stay on the boat's left.
import ../rules/gutter { Gutter }
import ./layout
import ./point { Point }

const greatest_scale = 1.6

// Figures shrink with the street only down to this scale, so that they can still be read.
pub const legible_scale = 0.68 / 0.9

// How far the child's umbrella reaches up the canvas, at the top of a jump.
const child_reach = 116.0

// The canvas's size in CSS pixels, and whether the window is taller than it's wide. The canvas may
// have another shape, since the words above and below it take some of the height.
pub data Screen { canvas: Point, is_tall: Bool }

// `size` is the canvas's, in CSS pixels. `center` is the point of the street that's in its middle.
// The ground is drawn `stretch` times too broad, but the things on it keep their shapes.
pub data Camera {
  size: Point,
  center: Point,
  scale: F64,
  stretch: F64,
  is_turned: Bool,
  is_flipped: Bool,
}

pub fn Camera.new(gutter: Gutter, screen: Screen, is_flipped: Bool = false) -> Camera {
  // Nothing else decides which way the water runs.
  claim result.is_turned == screen.is_tall and result.is_flipped == is_flipped

  columns = gutter.junctions.map(junction => junction.column).max() else 0
  lanes = gutter.junctions.map(junction => junction.lane).max() else 0
  (size, is_turned) = (screen.canvas, screen.is_tall)

  // The child stays upright, and so needs more of the street when it's turned.
  past_home = if is_turned { 240.0 } else { 205.0 }
  least = Point(-64.0, -116.0)
  most =
    Point(F64(columns) * layout.column_width + past_home, F64(lanes) * layout.lane_width + 54.0)

  room = if is_turned { Point(size.y, size.x) } else { size }
  fit = Point(room.x / (most.x - least.x), room.y / (most.y - least.y))
  scale = min(min(fit.x, fit.y), greatest_scale)

  // Where a long gutter is drawn too small for its figures, the lanes spread into the spare room.
  stretch = max(min(fit.y, legible_scale) / scale, 1.0)
  Camera { size, center: least.toward(most, 0.5), scale, stretch, is_turned, is_flipped }
}

// The direction in the street that shows as this one on the canvas.
pub fn Camera.street_direction(self, direction: Point) -> Point {
  unflipped = if @is_flipped { -direction } else { direction }
  if @is_turned { unflipped.across() } else { unflipped }
}

// The angle in the street that shows as level, and the right way up, on the canvas.
pub fn Camera.upright_angle(self) -> F64 { @street_direction(Point(1.0, 0.0)).angle() }

pub fn Camera.to_street(self, pixel: Point) -> Point {
  offset = @street_direction(pixel - @size / 2.0) / @scale
  @center + Point(offset.x, offset.y / @stretch)
}

pub fn Camera.to_canvas(self, point: Point) -> Point {
  offset = Point(point.x - @center.x, (point.y - @center.y) * @stretch) * @scale
  unflipped = if @is_turned { -offset.across() } else { offset }
  @size / 2.0 + (if @is_flipped { -unflipped } else { unflipped })
}

// The angle at which a thing is drawn, so that one that lies square across a gap still does once
// the ground is stretched.
pub fn Camera.drawn_angle(self, angle: F64) -> F64 {
  Point(angle.cos() * @stretch, angle.sin()).angle()
}

// Where one part shows of a thing that lies in the street.
pub fn Camera.part_to_canvas(self, at: Point, angle: F64, part: Point) -> Point {
  along = Point.polar(@drawn_angle(angle), 1.0)
  offset = along * part.x + along.across() * part.y
  @to_canvas(at + Point(offset.x, offset.y / @stretch))
}

// The least and the greatest corner of the part of the street that shows.
pub fn Camera.visible(self) -> (Point, Point) {
  half = (if @is_turned { Point(@size.y, @size.x) } else { @size }) / (2.0 * @scale)
  reach = Point(half.x, half.y / @stretch)
  (@center - reach, @center + reach)
}

// The child stays upright, so in a flipped view the umbrella reaches the other way over the street.
// On a tall screen it would hide the boat in the puddle, and on a wide one it could run off the
// top.
pub fn Camera.child_point(self, gutter: Gutter) -> Point {
  usual = layout.puddle(gutter) + Point(68.0, 0.0)
  if not @is_flipped { return usual }
  if @is_turned { return usual + Point(62.0, 0.0) }
  (_, most) = @visible()
  Point(usual.x, min(usual.y, most.y - child_reach / @stretch))
}
