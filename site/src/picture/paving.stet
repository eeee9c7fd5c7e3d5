// Lays cobbles round a gutter's gaps. Each fills a diamond between four corners, and stands back
// from any side that has a gap along it.
import ../rules/fork { Side }
import ../rules/gutter { GapId, Gutter, Width }
import ./layout { corner }
import ./point { Point, scatter }

// An island has a gap beside it, and a sunken cobble lies under a puddle.
pub type Setting = island | street | sunken

pub data Cobble { corners: List<Point>, setting: Setting, seed: Int }

pub table breadth(width: Width) -> F64 {
  :narrow => 19.0
  :wide   => 38.0
}

const joint = 4.0

// The cobbles that cover the street between two points.
pub fn lay(gutter: Gutter, least: Point, most: Point) -> List<Cobble> {
  first_column = (least.x / layout.column_width).to_int_clamped() - 2
  last_column = (most.x / layout.column_width).to_int_clamped() + 2
  last_lane = (most.y / layout.lane_width).to_int_clamped() + 2
  home = gutter.junctions[layout.home(gutter)]

  var cobbles = List<Cobble>()
  for lane in -1..=last_lane {
    for column in first_column..=last_column {
      // Junctions and cobbles alternate, like the squares of a chessboard.
      if (column + lane - home.column - home.lane) % 2 == 0 { continue }
      is_sunken = column < 0 or (column == home.column + 1 and lane == home.lane)
      cobbles.append(fill_diamond(gutter, column, lane, is_sunken))
    }
  }

  cobbles
}

// The tufts of moss on the two banks of a narrow gap. They reach well past the figure in its
// middle.
pub fn moss(gutter: Gutter, id: GapId) -> List<Point> {
  across = layout.gap_direction(gutter, id).across()
  seed = 2 * id.from + Int(id.side)
  List.filled_by(96, i => {
    bank = (if i % 2 == 0 { 1.0 } else { -1.0 }) * (11.5 + 9.0 * scatter(seed, i))
    layout.along_gap(gutter, id, 0.22 + 0.56 * scatter(i, seed)) + across * bank
  })
}

// A diamond's corners, clockwise from its upstream end.
pub fn diamond(column: Int, lane: Int) -> List<Point> {
  [
    corner(column - 1, lane),
    corner(column, lane - 1),
    corner(column + 1, lane),
    corner(column, lane + 1),
  ]
}

fn fill_diamond(gutter: Gutter, column: Int, lane: Int, is_sunken: Bool) -> List<Cobble> {
  corners = diamond(column, lane)
  seed = column * 101 + lane * 7
  spaces = [
    space(gutter, column - 1, lane, :left),
    space(gutter, column, lane - 1, :right),
    space(gutter, column, lane + 1, :left),
    space(gutter, column - 1, lane, :right),
  ]
  if spaces.any(it => it > joint) {
    return [Cobble { corners: stand_back(corners, spaces), setting: :island, seed }]
  }

  // Away from the water, four small cobbles share the diamond.
  middle = corners[0].toward(corners[2], 0.44 + 0.12 * scatter(seed, 0))
  List.filled_by(4, i => {
    (before, here, after) = (corners[(i + 3) % 4], corners[i], corners[(i + 1) % 4])
    quarter = [here, here.toward(after, 0.5), middle, here.toward(before, 0.5)]
    setting: Setting = if is_sunken { :sunken } else { :street }
    Cobble { corners: stand_back(quarter, [joint; 4]), setting, seed: seed + i }
  })
}

// The space between the two cobbles that meet on one side of a corner.
fn space(gutter: Gutter, column: Int, lane: Int, side: Side) -> F64 {
  junction =
    gutter.junctions.first_where(it => it.column == column and it.lane == lane) else return joint
  junction.gap(side).map(gap => breadth(gap.width)) else joint
}

// Moves each side in by half of its space. Side i runs from corner i to the next.
fn stand_back(corners: [Point], spaces: [F64]) -> List<Point> {
  List.filled_by(4, i => {
    previous = (i + 3) % 4
    forward = (corners[(i + 1) % 4] - corners[i]).unit()
    backward = (corners[previous] - corners[i]).unit()
    sine = forward.across().dot(backward).abs()
    corners[i] + (forward * spaces[previous] + backward * spaces[i]) / (2.0 * sine)
  })
}
