// Where a gutter's parts lie in the street. There, x runs downstream and y runs away from the curb.
import ../rules/gutter { GapId, Gutter }
import ./point { Point, scatter }

pub const column_width = 100.0
pub const lane_width = 74.0
pub const curb_y = -56.0

// Each corner is nudged, so that the cobbles look laid by hand.
pub fn corner(column: Int, lane: Int) -> Point {
  nudge = Point(scatter(column, lane) - 0.5, scatter(lane + 40, column) - 0.5) * 15.0
  Point(F64(column) * column_width, F64(lane) * lane_width) + nudge
}

pub fn junction_point(gutter: Gutter, at: Size) -> Point {
  corner(gutter.junctions[at].column, gutter.junctions[at].lane)
}

pub fn along_gap(gutter: Gutter, id: GapId, fraction: F64) -> Point {
  junction_point(gutter, id.from).toward(junction_point(gutter, gutter.gap(id).to), fraction)
}

pub fn gap_direction(gutter: Gutter, id: GapId) -> Point {
  (along_gap(gutter, id, 1.0) - along_gap(gutter, id, 0.0)).unit()
}

pub fn home(gutter: Gutter) -> Size {
  gutter.junctions.find_where(junction => junction.kind == :home) else panic("there's no home")
}

// The child's puddle takes the place of the cobble just past home.
pub fn puddle(gutter: Gutter) -> Point { junction_point(gutter, home(gutter)) + Point(62.0, 0.0) }

// Where the water that spills from a column's junctions crosses the curb.
pub fn spill_point(column: Int) -> Point { Point(F64(column) * column_width, curb_y - 20.0) }

// The gap that someone who points here means, if any is near enough.
pub fn gap_near(gutter: Gutter, point: Point) -> GapId? {
  nearest = try gutter.gap_ids().min_by(id => (along_gap(gutter, id, 0.5) - point).length())
  if (along_gap(gutter, nearest, 0.5) - point).length() < 56.0 { nearest } else { none }
}

// The gap that an arrow key leads to. At the gutter's edge, that's the same gap.
pub fn next_gap(gutter: Gutter, from: GapId, direction: Point) -> GapId {
  origin = grid_place(gutter, from)
  ahead = gutter.gap_ids().filter(id => (grid_place(gutter, id) - origin).dot(direction) > 0.0)
  nearest = ahead.min_by(id => {
    offset = grid_place(gutter, id) - origin
    offset.dot(direction) + 2.0 * offset.dot(direction.across()).abs()
  })

  nearest else from
}

// The gaps' middles form a square grid, though the junctions don't.
fn grid_place(gutter: Gutter, id: GapId) -> Point {
  junction = gutter.junctions[id.from]
  Point(F64(junction.column), F64(junction.lane) + F64(id.side.lane_step) / 2.0)
}
