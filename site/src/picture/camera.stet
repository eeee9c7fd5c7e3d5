// Fits the street to the canvas. On a tall canvas the water runs up and not down, so that the
// boat's left is the player's left.
import ../rules/gutter { Gutter }
import ./layout
import ./point { Point }

const greatest_scale = 1.6

// `size` is the canvas's, in CSS pixels. `center` is the point of the street that's in its middle.
pub data Camera { size: Point, center: Point, scale: F64, is_turned: Bool }

pub fn Camera.new(gutter: Gutter, size: Point) -> Camera {
  columns = gutter.junctions.map(junction => junction.column).max() else 0
  lanes = gutter.junctions.map(junction => junction.lane).max() else 0
  is_turned = size.y > size.x

  // The child stays upright, and so needs more of the street when it's turned.
  past_home = if is_turned { 240.0 } else { 205.0 }
  least = Point(-64.0, -116.0)
  most =
    Point(F64(columns) * layout.column_width + past_home, F64(lanes) * layout.lane_width + 54.0)

  room = if is_turned { Point(size.y, size.x) } else { size }
  scale = min(room.x / (most.x - least.x), room.y / (most.y - least.y))
  Camera { size, center: least.toward(most, 0.5), scale: min(scale, greatest_scale), is_turned }
}

// The direction in the street that shows as this one on the canvas.
pub fn Camera.street_direction(self, direction: Point) -> Point {
  if @is_turned { direction.across() } else { direction }
}

pub fn Camera.to_street(self, pixel: Point) -> Point {
  @center + @street_direction(pixel - @size / 2.0) / @scale
}

pub fn Camera.to_canvas(self, point: Point) -> Point {
  offset = (point - @center) * @scale
  @size / 2.0 + (if @is_turned { -offset.across() } else { offset })
}

// The least and the greatest corner of the part of the street that shows.
pub fn Camera.visible(self) -> (Point, Point) {
  half = (if @is_turned { Point(@size.y, @size.x) } else { @size }) / (2.0 * @scale)
  (@center - half, @center + half)
}
