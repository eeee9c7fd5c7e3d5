// Reads a gutter from a picture in text, in which the water runs from left to right.
//
// Junctions are at even rows and columns:
//   o  plain     B  the boat     1 to 9  that many leaves afloat     #  a drain     H  home
// Gaps lie diagonally between them:
//   / or \  wide     :  narrow     1 to 9  narrow, with a dam of that many leaves
import ./drift { Leaf, Scene }
import ./fork { Side }
import ./gutter { Gap, GapId, Gutter, Junction, Kind }

pub data Chart { gutter: Gutter, start: Scene } where start.fits(gutter)

pub type ChartError = unknown_mark | misplaced_mark | loose_gap | no_boat | second_boat | wrong_rain

// `rain` is the water that enters at each junction of the first column, from the curb outward.
pub fn parse(picture: Str, rain: [Size]) -> Chart fails ChartError {
  rows = picture.lines()
  places = find_junctions(rows)
  if places.count(((column, _)) => column == 0) != rain.size { fail ChartError.wrong_rain }

  var junctions = List<Junction>()
  for at, place in places {
    (column, lane) = place
    junctions.push(Junction {
      column,
      lane,
      kind: kind_of(mark_at(rows, 2 * column, 2 * lane)),
      rain: if column == 0 { rain[at] } else { 0 },
      left: read_gap(rows, places, place, :left),
      right: read_gap(rows, places, place, :right),
    })
  }

  boat = places.find_where(((column, lane)) => mark_at(rows, 2 * column, 2 * lane) == 'B')
    else fail ChartError.no_boat
  if picture.bytes.count(mark => mark == 'B') > 1 { fail ChartError.second_boat }

  // Any mark that didn't become a junction or a gap has been passed over.
  gutter = Gutter.from_junctions(junctions) else panic("gaps always lead to the next column")
  marks = picture.bytes.count(mark => not mark.is_space())
  if marks != places.size + gutter.gap_ids().size { fail ChartError.misplaced_mark }
  Chart { gutter, start: Scene { boat, leaves: read_leaves(rows, places) } }
}

// Beyond the picture, everything is blank.
fn mark_at(rows: [Str], x: Int, y: Int) -> u8 {
  if 0 <= y < rows.size and x < rows[y].size { rows[y][x] } else { ' ' }
}

fn gap_mark(rows: [Str], place: (Int, Int), side: Side) -> u8 {
  mark_at(rows, 2 * place.0 + 1, 2 * place.1 + side.lane_step)
}

// The column and lane of each junction, upstream first.
fn find_junctions(rows: [Str]) -> List<(Int, Int)> {
  width = rows.map(row => row.size).max() else 0
  var places = List<(Int, Int)>()
  for x in 0..width by 2 {
    for y in 0..rows.size by 2 {
      if mark_at(rows, x, y) != ' ' { places.push((x / 2, y / 2)) }
    }
  }

  places
}

fn kind_of(mark: u8) -> Kind {
  match mark {
    'o' | 'B' | '1'..='9' => :open
    '#' => :drain
    'H' => :home
    else => fail ChartError.unknown_mark
  }
}

fn read_gap(rows: [Str], places: [(Int, Int)], place: (Int, Int), side: Side) -> Gap? {
  mark = gap_mark(rows, place, side)
  if mark == ' ' { return none }
  to = places.find((place.0 + 1, place.1 + side.lane_step)) else fail ChartError.loose_gap
  match mark {
    '/' | '\\' if (mark == '/') != (side == :left) => fail ChartError.misplaced_mark
    '/' | '\\' => Gap { to, width: :wide }
    ':' | '1'..='9' => Gap { to, width: :narrow }
    else => fail ChartError.unknown_mark
  }
}

fn read_leaves(rows: [Str], places: [(Int, Int)]) -> List<Leaf> {
  var leaves = List<Leaf>()
  for from, place in places {
    leaves.grow_by(leaf_count(mark_at(rows, 2 * place.0, 2 * place.1)), :afloat(from))
    for side in Side.all {
      leaves.grow_by(leaf_count(gap_mark(rows, place, side)), :lodged(GapId { from, side }))
    }
  }

  leaves
}

fn leaf_count(mark: u8) -> Size {
  if mark.is_digit() { mark - '0' } else { 0 }
}
