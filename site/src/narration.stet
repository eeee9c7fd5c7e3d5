// Says in words what the picture shows.
import ./rules/drift { Scene }
import ./rules/gutter { GapId, Gutter }
import ./rules/search { Verdict }

// The page keeps room for this much.
pub const longest = "With the twig here, the boat meets a drain in 10 turns. A flow of 3 bursts a dam of 2. 10 units spill over the curb."

pub fn outlook(gutter: Gutter, scene: Scene) -> Text {
  match gutter.junctions[scene.boat].kind {
    :home => "The boat is home."
    :drain => "The boat has gone down a drain."
    :open => "Left alone, the boat {destination(gutter, scene)}.{warnings(gutter, scene)}"
  }
}

pub fn preview(gutter: Gutter, scene: Scene, aim: GapId) -> Text {
  tried = Scene { ..scene, twig: aim }
  "With the twig here, the boat {destination(gutter, tried)}.{warnings(gutter, tried)}"
}

pub fn advice(verdict: Verdict, moves_made: Int, par: Int) -> Text {
  :found(plan) = verdict else return "There's no way home from here. Undo, or restart."
  step = if plan.first() is some(:drop(_)) {
    "Drop the twig in the gold ring."
  } else {
    "Let everything drift."
  }

  to_come = plan.count(turn => turn is :drop(_))
  total = moves_made + to_come
  moves = if moves_made == 0 {
    total.with_noun("move", "moves")
  } else {
    "{to_come.with_noun("more move", "more moves")}, {total} in all"
  }

  otherwise = if total > par { ", or go back to make par" } else { "" }
  "{step} You can finish in {moves}{otherwise}."
}

fn destination(gutter: Gutter, scene: Scene) -> Text {
  turns = (scene.forecast(gutter).size - 1).with_noun("turn", "turns")
  match scene.fate(gutter) {
    :home => "is home in {turns}"
    :drain => "meets a drain in {turns}"
    :open => "is stranded"
  }
}

// What the very next turn does to the dams and the curb.
fn warnings(gutter: Gutter, scene: Scene) -> Text {
  water = scene.water(gutter)
  var text = ""
  bursting = gutter.gap_ids().filter(id => water[id.from].current(id.side).bursts)
  if bursting is [id] {
    current = water[id.from].current(id.side)
    text += " A flow of {current.pressure} bursts a dam of {scene.dam_size(id)}."
  } else if not bursting.is_empty() {
    text += " {bursting.size} dams burst."
  }

  spilled = water.sum(split => split.spilled)
  if spilled > 0 {
    text += " {spilled.with_noun("unit spills", "units spill")} over the curb."
  }

  text
}
