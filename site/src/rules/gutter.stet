// The shape of a gutter: its junctions, and the gaps between the cobbles that join them.
import ./fork { Side }

pub table Width | room: Size {
  narrow        | 3
  wide          | 8
}

// Water leaves the gutter at a drain, and at home, which is the puddle where the child waits.
pub type Kind = open | drain | home

pub data Gap { to: Size, width: Width }

// A gap is named by the junction that it leads out of.
pub data GapId { from: Size, side: Side }

// Columns count downstream, and lanes count away from the curb, which is on the boat's left.
pub data Junction {
  column: Int,
  lane: Int,
  kind: Kind = :open,
  rain: Size = 0,
  left: Gap? = none,
  right: Gap? = none,
}

pub fn Junction.gap(self, side: Side) -> Gap? {
  if side == :left { @left } else { @right }
}

fn Junction.leads_between(self, after: Int, before: Int) -> Bool {
  if @left is some(gap) and not (after < gap.to < before) { return false }
  if @right is some(gap) and not (after < gap.to < before) { return false }
  true
}

pub type Gutter { pub readonly junctions: List<Junction>, pub readonly total_rain: Size }
  // The rain fits in a Size, so no sum of currents can overflow.
  claim @total_rain == @junctions.sum(junction => junction.rain)
  // Water only runs to later junctions, so one pass works out every current.
  claim every at in 0..@junctions.size { @junctions[at].leads_between(at, @junctions.size) }

// Returns none if a gap runs uphill, or to a junction that isn't there.
pub fn Gutter.from_junctions(take junctions: List<Junction>) -> Gutter? {
  for at in 0..junctions.size {
    if not junctions[at].leads_between(at, junctions.size) { return none }
  }

  Gutter { total_rain: junctions.sum(junction => junction.rain), junctions }
}

pub fn Gutter.gap(self, id: GapId) -> Gap {
  @junctions[id.from].gap(id.side) else panic("there's no such gap")
}

pub spec fn Gutter.has_gap(self, id: GapId) -> Bool {
  id.from < @junctions.size and @junctions[id.from].gap(id.side) is not none
}

pub fn Gutter.gap_ids(self) -> List<GapId> {
  claim every id: GapId { result.has(id) == @has_gap(id) }

  var ids = List<GapId>()
  for from, junction in @junctions {
    for done, side in Side.all {
      invariant every id: GapId {
        ids.has(id)
          == ((id.from < from or (id.from == from and Int(id.side) < done)) and @has_gap(id))
      }

      if junction.gap(side) is not none { ids.push(GapId { from, side }) }
    }
  }

  ids
}
