// One attempt at a gutter, and the two things that a player can do in it.
import ./drift { Scene }
import ./gutter { GapId, Gutter, Kind }

// Either way, everything afloat travels on by one gap. Only dropping the twig counts as a move.
pub type Turn = drift | drop(gap: GapId)

// The scene once the twig has been placed, and before anything travels.
pub fn Turn.applied_to(self, scene: Scene) -> Scene {
  if self is :drop(gap) { Scene { ..scene, twig: gap } } else { scene }
}

// A recursive spec can't suppose that a call returns. To a proof, this is none if it doesn't.
pub fn known_drift(gutter: Gutter, scene: Scene) -> Scene? { scene.drifted(gutter) }

pub spec fn boat_is_at(kind: Kind, gutter: Gutter, scene: Scene) -> Bool {
  scene.boat < gutter.junctions.size and gutter.junctions[scene.boat].kind == kind
}

// Where a plan leads. It's none if it names a gap that isn't there, or goes on past the end.
pub spec fn played(gutter: Gutter, start: Scene, plan: [Turn]) -> Scene? {
  turn = plan.last() else return start
  before = try played(gutter, start, plan[..plan.size - 1])
  if not boat_is_at(:open, gutter, before) { return none }
  if turn is :drop(gap) and not gutter.has_gap(gap) { return none }
  known_drift(gutter, turn.applied_to(before))
}

pub spec fn leads_home(gutter: Gutter, start: Scene, plan: [Turn]) -> Bool {
  played(gutter, start, plan) is some(end) and boat_is_at(:home, gutter, end)
}

pub spec fn drops(plan: [Turn]) -> Int { plan.count(turn => turn is :drop(_)) }

// Every way home drops the twig at least this often.
pub spec fn takes_at_least(moves: Int, gutter: Gutter, start: Scene) -> Bool {
  every plan: List<Turn> {
    if leads_home(gutter, start, plan) { drops(plan) >= moves }
  }
}

pub data Voyage { scene: Scene, moves: Size = 0 }

// Dropping the twig where it already lies is the same as drifting.
pub fn Voyage.after(self, turn: Turn, gutter: Gutter) -> Voyage {
  // The player is charged when the twig changes place, and at no other time.
  claim result.moves == @moves + (if result.scene.twig == @scene.twig { 0 } else { 1 })
  claim if @scene.is_over(gutter) { result == self }
  claim if turn is :drop(gap) and not @scene.is_over(gutter) { result.scene.twig == gap }
  claim if turn == :drift { result.scene.twig == @scene.twig }

  // The twig is moved first, so that everything travels on the new flow.
  claim if not @scene.is_over(gutter) {
    result.scene == Scene { ..@scene, twig: result.scene.twig }.drifted(gutter)
  }

  // A turn on the page is a step of `played`, which the hints are proved against.
  claim if boat_is_at(:open, gutter, @scene) {
    known_drift(gutter, turn.applied_to(@scene)) == result.scene
  }

  if @scene.is_over(gutter) { return self }
  if turn is :drop(gap) and @scene.twig != gap {
    return Voyage { scene: Scene { ..@scene, twig: gap }.drifted(gutter), moves: @moves + 1 }
  }

  Voyage { scene: @scene.drifted(gutter), moves: @moves }
}

// `par` is the fewest moves in which the gutter can be sailed.
pub fn stars(moves: Int, par: Int) -> Int {
  claim 1 <= result <= 3
  claim (result == 3) == (moves <= par) and (result == 1) == (moves >= par + 2)

  if moves <= par { 3 } else if moves == par + 1 { 2 } else { 1 }
}
