// Names a gutter's parts as a person would, by column and lane, for the tests of several files.

pub fn junction_at(gutter: Gutter, column: Int, lane: Int) -> Size {
  gutter.junctions.find_where(it => it.column == column and it.lane == lane)
    else panic("there's no such junction")
}

pub fn gap_at(gutter: Gutter, column: Int, lane: Int, side: Side) -> GapId {
  GapId { from: junction_at(gutter, column, lane), side }
}
