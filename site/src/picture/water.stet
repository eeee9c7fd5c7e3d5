// Draws the water, under the cobbles.
import browser
import ../rules/fork { Split }
import ../rules/gutter { GapId, Gutter }
import ./brush { Brush }
import ./layout { along_gap }
import ./paving
import ./point { Point, scatter }

const mud = "#141a22"
const bank = "#27343c"
const sand = "#5d5546"
const puddle_color = "#1f7099"

// The water that shows in one gap. It swells and ebbs toward the true flow, and doesn't jump.
pub data Stream { gap: GapId, depth: F64 = 0.0 }

pub fn Stream.follow(edit self, water: [Split], elapsed: F64) {
  flow = F64(water[@gap.from].current(@gap.side).flow)
  @depth = flow + (@depth - flow) * (-9.0 * elapsed).exp()
}

pub fn draw(brush: Brush, gutter: Gutter, streams: [Stream]) {
  (least, most) = brush.camera.visible()
  brush.pen.fill_style = mud
  brush.pen.fill_rect(least.x, least.y, most.x - least.x, most.y - least.y)
  for stream in streams {
    brush.line(ends(gutter, stream.gap), paving.breadth(gutter.gap(stream.gap).width) + 6.0, bank)
  }

  // A sandy bed shows where a gap runs even when it's dry.
  for stream in streams { brush.line(ends(gutter, stream.gap), 12.0, sand) }
  draw_puddles(brush, gutter, least, most)

  // The strongest currents are drawn last, so that they run unbroken through the junctions.
  running = streams.filter(stream => stream.depth > 0.05).sorted_by(stream => stream.depth)
  for stream in running {
    brush.line(ends(gutter, stream.gap), wetted_width(gutter, stream), puddle_color)
  }

  for at in 0..gutter.junctions.size { draw_eddies(brush, gutter, at, running) }
  for stream in running {
    color = "hsl({200.0 - stream.depth} 62% {37.0 + 2.4 * stream.depth}%)"
    brush.line(ends(gutter, stream.gap), 0.56 * wetted_width(gutter, stream), color)
  }

  for stream in running { draw_glints(brush, gutter, stream) }
}

fn ends(gutter: Gutter, id: GapId) -> List<Point> {
  [along_gap(gutter, id, 0.0), along_gap(gutter, id, 1.0)]
}

fn wetted_width(gutter: Gutter, stream: Stream) -> F64 {
  width = gutter.gap(stream.gap).width
  (paving.breadth(width) + 10.0) * (stream.depth / F64(width.room)).sqrt()
}

// Rounds off the corner between each two streams that meet at a junction.
fn draw_eddies(brush: Brush, gutter: Gutter, at: Size, streams: [Stream]) {
  center = layout.junction_point(gutter, at)
  meeting = streams.filter(stream => stream.gap.from == at or gutter.gap(stream.gap).to == at)
  for i, one in meeting {
    for other in meeting[..i] {
      (from, to) = (along_gap(gutter, one.gap, 0.5), along_gap(gutter, other.gap, 0.5))
      brush.pen.begin_path()
      brush.pen.move_to(from.x, from.y)
      brush.pen.quadratic_curve_to(center.x, center.y, to.x, to.y)
      brush.stroke(min(wetted_width(gutter, one), wetted_width(gutter, other)), puddle_color)
    }
  }
}

// The flood that feeds the gutter, and the child's puddle.
fn draw_puddles(brush: Brush, gutter: Gutter, least: Point, most: Point) {
  inlet_lane = gutter.junctions[0].lane
  var shore: List<Point> = [Point(least.x - 200.0, most.y), Point(least.x - 200.0, least.y)]
  for lane in -2..=(most.y / layout.lane_width).to_int_clamped() + 2 {
    shore.push(layout.corner(-(lane - inlet_lane).floor_mod(2), lane))
  }

  brush.polygon(shore, puddle_color)
  brush.line(shore, 30.0, puddle_color)

  home = gutter.junctions[layout.home(gutter)]
  puddle = paving.diamond(home.column + 1, home.lane)
  brush.polygon(puddle, puddle_color)
  brush.line(puddle + [puddle[0]], 36.0, puddle_color)
}

// Streaks of light that run downstream. A stronger current has more of them, and faster ones.
fn draw_glints(brush: Brush, gutter: Gutter, stream: Stream) {
  (from, to) = (along_gap(gutter, stream.gap, 0.0), along_gap(gutter, stream.gap, 1.0))
  across = (to - from).unit().across() * (0.55 * wetted_width(gutter, stream))
  seed = 2 * stream.gap.from + Int(stream.gap.side)

  brush.pen.begin_path()
  for i in 0..=stream.depth.round().to_int_clamped() {
    along = (brush.seconds * (0.32 + 0.07 * F64(i)) + scatter(seed, i)).floor_mod(1.0)
    middle = from.toward(to, along) + across * (scatter(i, seed) - 0.5)
    half = (to - from) * (0.3 * along * (1.0 - along))
    brush.pen.move_to(middle.x - half.x, middle.y - half.y)
    brush.pen.line_to(middle.x + half.x, middle.y + half.y)
  }

  brush.stroke(1.5, "#dff8ff66")
}
