// The player's best result in each level, which the browser keeps.
import json { Json }
import storage
import ./rules/levels { Level }
import ./rules/voyage

// The keys are the levels' names, so that levels can be added or reordered.
data Logbook { fewest_moves: Map<Text, Int> = Map() }
Logbook is Json

live saved = storage.slot("logbook", Logbook {})

pub live total_stars = levels.all.sum(level => stars(level))

pub fn fewest_moves(level: Level) -> Int? { @saved.value.fewest_moves.get(level.name) }

pub fn stars(level: Level) -> Int {
  fewest_moves(level).map(moves => voyage.stars(moves, level.par)) else 0
}

pub fn first_unfinished() -> Int { levels.all.find_where(level => stars(level) == 0) else 0 }

pub fn record(level: Level, moves: Int) {
  @saved.change(
    it => it.fewest_moves[level.name] = min(moves, it.fewest_moves.get(level.name) else moves)
  )
}
