// Runs a search to its end, and has a plain one to check it by, for the tests of several files.
import ./drift { Scene }
import ./gutter { Gutter }
import ./search { Search, Verdict }

pub fn solve(gutter: Gutter, scene: Scene) -> Verdict {
  var search = Search(gutter, scene)
  loop {
    if search.advance() is some(verdict) { return verdict }
  }
}

// The moves in a verdict's plan, counted as the page counts them. It's none if there's no way home.
pub fn promised_moves(verdict: Verdict) -> Int? {
  :found(plan) = verdict else return none
  plan.count(turn => turn is :drop(_))
}

// Tries every gap, at every moment, with one move more in each round. It returns none if there's no
// way home.
pub fn fewest_moves(gutter: Gutter, start: Scene) -> Int? {
  var latest = start.forecast(gutter), seen = Set<Scene>(), moves = 0
  while not latest.is_empty() {
    if latest.any(scene => gutter.junctions[scene.boat].kind == :home) { return moves }
    moves += 1
    for scene in replace(edit latest, []) {
      for gap in gutter.gap_ids() {
        for later in Scene { ..copy scene, twig: gap }.forecast(gutter) {
          lifted = Scene { ..later, twig: none }
          if seen.add(lifted) { latest.push(lifted) }
        }
      }
    }
  }

  none
}
