// One attempt at a gutter, and the two things that a player can do in it.
import ./drift { Scene }
import ./gutter { GapId, Gutter }

// Either way, everything afloat travels on by one gap. Only dropping the twig counts as a move.
pub type Turn = drift | drop(gap: GapId)

pub data Voyage { scene: Scene, moves: Size = 0 }

// Dropping the twig where it already lies is the same as drifting.
pub fn Voyage.after(self, turn: Turn, gutter: Gutter) -> Voyage {
  // The player is charged when the twig changes place, and at no other time.
  claim result.moves == @moves + (if result.scene.twig == @scene.twig { 0 } else { 1 })
  claim if @scene.is_over(gutter) { result == self }
  claim if turn is :drop(gap) and not @scene.is_over(gutter) { result.scene.twig == gap }
  claim if turn == :drift { result.scene.twig == @scene.twig }

  // The twig is moved first, so that everything travels on the new flow.
  claim if not @scene.is_over(gutter) {
    result.scene == Scene { ..@scene, twig: result.scene.twig }.drifted(gutter)
  }

  if @scene.is_over(gutter) { return self }
  if turn is :drop(gap) and @scene.twig != gap {
    return Voyage { scene: Scene { ..@scene, twig: gap }.drifted(gutter), moves: @moves + 1 }
  }

  Voyage { scene: @scene.drifted(gutter), moves: @moves }
}

// `par` is the fewest moves in which the gutter can be sailed.
pub fn stars(moves: Int, par: Int) -> Int {
  claim 1 <= result <= 3
  claim (result == 3) == (moves <= par) and (result == 1) == (moves >= par + 2)

  if moves <= par { 3 } else if moves == par + 1 { 2 } else { 1 }
}
