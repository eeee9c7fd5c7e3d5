// Draws a gutter from a seed, as a picture for chart.stet to read. Few seeds make a good puzzle.
//
// A link has to mean the same gutter for good, so nothing here may change what a seed draws: not a
// chance, and not the order in which numbers are drawn.
import random { Rng }
import ./fork { Side }

pub data Sketch { rain: List<Size>, picture: Text }

// The least and the most that the last column and the last lane may be.
pub data Extent { columns: (Int, Int), lanes: (Int, Int) }

// The gutter narrows toward home, and its outermost gaps pass `slack` lanes to either side of it.
data Outline { last_column: Int, last_lane: Int, home_lane: Int, slack: Int }

fn Outline.has(self, column: Int, lane: Int) -> Bool {
  0 <= lane <= @last_lane and (lane - @home_lane).abs() <= @last_column - column + @slack
}

type Sketcher { rng: Rng, outline: Outline, rows: List<List<u8>> }

pub fn draw(seed: Int, extent: Extent) -> Sketch {
  var rng = random.new(seed)
  last_column = rng.between(extent.columns.0, extent.columns.1)
  last_lane = rng.between(extent.lanes.0, extent.lanes.1)

  // The twig starts on the curb beside the child, so home keeps out of the first lane.
  home_lane = rng.between(1, last_lane)
  outline = Outline { last_column, last_lane, home_lane, slack: 2 * rng.below(2) }
  rows = List.filled(2 * last_lane + 1, List.filled(2 * last_column + 1, u8(' ')))
  var sketcher = Sketcher { rng, outline, rows }

  rain = sketcher.draw_first_column()
  for column in 0..=last_column {
    for lane in 0..=last_lane {
      if sketcher.rows[2 * lane][2 * column] != ' ' { sketcher.draw_junction(column, lane) }
    }
  }

  sketcher.scatter_leaves()
  Sketch { rain, picture: sketcher.rows.map(row => row.utf8_lossy()).join("\n") }
}

fn Sketcher.happens(edit self, percent: Int) -> Bool { @rng.below(100) < percent }

// Returns the rain at each of its junctions.
fn Sketcher.draw_first_column(edit self) -> List<Size> {
  // Junctions lie on alternate squares, like a bishop's moves, and home has to be on one.
  first_lane = (@outline.last_column + @outline.home_lane) % 2
  var lanes = List<Int>()
  for lane in first_lane..=@outline.last_lane by 2 { lanes.push(lane) }

  count = min(@rng.between(2, 3), lanes.size)
  skipped = @rng.between(0, lanes.size - count)
  boat = @rng.below(count)
  var rain = List<Size>()
  for i in 0..count {
    @rows[2 * lanes[skipped + i]][0] = if i == boat { 'B' } else { 'o' }
    rain.push(@rng.between(3, 9))
  }

  rain
}

// Leads gaps on from a junction that has been reached. If none leaves it, it's a drain or home.
fn Sketcher.draw_junction(edit self, column: Int, lane: Int) {
  (x, y) = (2 * column, 2 * lane)
  if column == @outline.last_column {
    @rows[y][x] = if lane == @outline.home_lane { 'H' } else { '#' }
    return
  }

  var sides = Side.all.filter(side => @outline.has(column + 1, lane + side.lane_step))
  is_at_edge = sides.size < 2
  if sides.is_empty() or (column >= 2 and @happens(if is_at_edge { 16 } else { 7 })) {
    @rows[y][x] = '#'
    return
  }

  if not is_at_edge and column > 0 and @happens(14) { _ = sides.remove(@rng.below(2)) }
  for side in sides {
    is_narrow = @happens(if column == 0 { 10 } else { 32 })
    slash: u8 = if side == :left { '/' } else { '\\' }
    @rows[y + side.lane_step][x + 1] = if is_narrow { ':' } else { slash }
    @rows[y + 2 * side.lane_step][x + 2] = 'o'
  }
}

// Leaves float in the upstream half, where they have time to get ahead of the boat.
fn Sketcher.scatter_leaves(edit self) {
  @pile_leaves_on('o', 2, @outline.last_column, @rng.between(1, 3))
  @pile_leaves_on(':', 3, 2 * @outline.last_column, @rng.between(0, 2))
}

// Puts leaves in place of a few of these marks, from `first_x` to `last_x`.
fn Sketcher.pile_leaves_on(edit self, mark: u8, first_x: Int, last_x: Int, piles: Size) {
  var places = List<(Int, Int)>()
  for y, row in @rows {
    for x in first_x..=last_x {
      if row[x] == mark { places.push((x, y)) }
    }
  }

  most_leaves = if mark == ':' { 2 } else { 3 }
  for (x, y) in @rng.sample(places, piles) { @rows[y][x] = '0' + u8(@rng.between(1, most_leaves)) }
}
