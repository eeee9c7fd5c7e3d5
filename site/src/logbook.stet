// The player's best result in each level, which the browser keeps.
import json { Json }
import storage
import ./rules/deal { Number, Weather }
import ./rules/level_id { LevelId }
import ./rules/voyage { Voyage }
import ./session

// The keys are the levels' names, so that levels can be added or reordered.
data Logbook { fewest_moves: Map<Text, Int> = Map() }
Logbook is Json

fn Logbook.enter(edit self, name: Text, moves: Int) {
  claim @fewest_moves.get(name) == min(moves, (old @fewest_moves).get(name) else moves)
  claim every other: Text {
    other == name or @fewest_moves.get(other) == (old @fewest_moves).get(other)
  }

  // No result is lost, or made worse.
  claim every level, best in old @fewest_moves {
    @fewest_moves.get(level) is some(now) and now <= best
  }

  @fewest_moves[name] = min(moves, @fewest_moves.get(name) else moves)
}

fn Logbook.first_not_home(self, weather: Weather) -> Number? {
  claim if result is some(first) { not @fewest_moves.has(deal.name(weather, first)) }
  claim every number in 1..(result else 501) { @fewest_moves.has(deal.name(weather, number)) }

  for number in 1..=deal.last_number {
    if not @fewest_moves.has(deal.name(weather, number)) { return number }
  }

  none
}

live saved = storage.slot("logbook", Logbook {})

// This counts only the twelve.
pub live total_stars = level_id.the_twelve().sum(id => stars(id))

pub fn fewest_moves(id: LevelId) -> Int? { @saved.value.fewest_moves.get(id.name()) }

pub fn stars(id: LevelId) -> Int {
  fewest_moves(id).map(moves => voyage.stars(moves, id.par())) else 0
}

pub fn first_unfinished() -> LevelId {
  level_id.the_twelve().first_where(id => stars(id) == 0) else :drawn(0)
}

pub fn first_not_home(weather: Weather) -> Number? { @saved.value.first_not_home(weather) }

pub data Tally { home: Int, stars: Int }

pub fn tally(weather: Weather) -> Tally {
  earned = level_id.dealt_in(weather).map(id => stars(id))
  Tally { home: earned.count(it => it > 0), stars: earned.sum() }
}

// This is called before the boat arrives, so each caller has to prove that it will.
pub fn record(id: LevelId, won: Voyage) {
  proved require won.scene.fate(id.level().chart().gutter) == :home

  // A result goes only under the gutter that's being played, with the voyage that's on the board.
  proved require id == session.current and won == session.voyage

  @saved.change(it => it.enter(id.name(), won.moves))
}
