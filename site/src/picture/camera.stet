// Fits the street to the canvas.
import ../rules/gutter { Gutter }
import ./layout
import ./pill { legible_scale }
import ./point { Point }

const greatest_scale = 1.6

// How far the child's umbrella reaches up the canvas, at the top of a jump.
const child_reach = 116.0

// The canvas's size in CSS pixels, and whether the window is taller than it's wide. The canvas may
// have another shape, since the words above and below it take some of the height.
pub data Screen { canvas: Point, is_tall: Bool }

pub table Direction | is_vertical: Bool {
  right             | false
  left              | false
  up                | true
  down              | true
}

// On a tall screen the water runs up and not down, so that the boat's left is the player's left. A
// flipped view is turned half round. It isn't mirrored, since the curb stays on the boat's left.
table downstream_for(is_tall: Bool, is_flipped: Bool) -> Direction {
  false | false => :right
  false | true  => :left
  true  | false => :up
  true  | true  => :down
}

// `size` is the canvas's, in CSS pixels. `center` is the point of the street that's in its middle.
// The ground is drawn `stretch` times too broad, but the things on it keep their shapes.
// `downstream` is the way that the water runs on the canvas.
pub data Camera { size: Point, center: Point, scale: F64, stretch: F64, downstream: Direction }

pub fn Camera.new(gutter: Gutter, screen: Screen, is_flipped: Bool = false) -> Camera {
  // Nothing else decides which way the water runs.
  claim (result.downstream is :up | :down) == screen.is_tall
  claim (result.downstream is :left | :down) == is_flipped

  columns = gutter.junctions.map(junction => junction.column).max() else 0
  lanes = gutter.junctions.map(junction => junction.lane).max() else 0
  (size, downstream) = (screen.canvas, downstream_for(screen.is_tall, is_flipped))

  // The child stays upright, and so needs more of the street when the water runs up or down.
  past_home = if downstream.is_vertical { 240.0 } else { 205.0 }
  least = Point(-64.0, -116.0)
  most =
    Point(F64(columns) * layout.column_width + past_home, F64(lanes) * layout.lane_width + 54.0)

  room = if downstream.is_vertical { Point(size.y, size.x) } else { size }
  fit = Point(room.x / (most.x - least.x), room.y / (most.y - least.y))
  scale = min(min(fit.x, fit.y), greatest_scale)

  // Where a long gutter is drawn too small for its figures, the lanes spread into the spare room.
  stretch = max(min(fit.y, legible_scale) / scale, 1.0)
  Camera { size, center: least.toward(most, 0.5), scale, stretch, downstream }
}

// The direction in the street that shows as this one on the canvas.
pub fn Camera.street_direction(self, direction: Point) -> Point {
  match @downstream {
    :right => direction
    :left => -direction
    :up => direction.across()
    :down => -direction.across()
  }
}

// The angle in the street that shows as level, and the right way up, on the canvas.
pub fn Camera.upright_angle(self) -> F64 { @street_direction(Point(1.0, 0.0)).angle() }

pub fn Camera.to_street(self, pixel: Point) -> Point {
  offset = @street_direction(pixel - @size / 2.0) / @scale
  @center + Point(offset.x, offset.y / @stretch)
}

pub fn Camera.to_canvas(self, point: Point) -> Point {
  offset = Point(point.x - @center.x, (point.y - @center.y) * @stretch) * @scale
  @size / 2.0 + match @downstream {
    :right => offset
    :left => -offset
    :up => -offset.across()
    :down => offset.across()
  }
}

// The angle at which a thing is drawn, so that one that lies square across a gap still does once
// the ground is stretched.
pub fn Camera.drawn_angle(self, angle: F64) -> F64 {
  Point(angle.cos() * @stretch, angle.sin()).angle()
}

// Where one part shows of a thing that lies in the street.
pub fn Camera.part_to_canvas(self, at: Point, angle: F64, part: Point) -> Point {
  along = Point.polar(@drawn_angle(angle), 1.0)
  offset = along * part.x + along.across() * part.y
  @to_canvas(at + Point(offset.x, offset.y / @stretch))
}

// The least and the greatest corner of the part of the street that shows.
pub fn Camera.visible(self) -> (Point, Point) {
  half = (if @downstream.is_vertical { Point(@size.y, @size.x) } else { @size }) / (2.0 * @scale)
  reach = Point(half.x, half.y / @stretch)
  (@center - reach, @center + reach)
}

// Where the child stands in the street. The child is drawn reaching out to the left, unless
// `faces_right` is set.
pub data Stance { at: Point, faces_right: Bool = false }

// The child stays upright, so the umbrella reaches over the street a different way in each view.
pub fn Camera.child_stance(self, gutter: Gutter) -> Stance {
  usual = layout.puddle(gutter) + Point(68.0, 0.0)
  match @downstream {
    :right | :up => Stance { at: usual }
    // The umbrella would hide the boat in the puddle.
    :down => Stance { at: usual + Point(62.0, 0.0) }
    // The umbrella could run off the top, and the boat comes from the right.
    :left => {
      (_, most) = @visible()
      Stance {
        at: Point(usual.x, min(usual.y, most.y - child_reach / @stretch)),
        faces_right: true,
      }
    }
  }
}
