// Where play can bring things, for the tests of the figures and for finding seeds.
import ./drift { Scene }
import ./gutter { GapId, Gutter }

// Each gap, and the curb.
pub fn twig_places(gutter: Gutter) -> List<GapId?> {
  var places: List<GapId?> = [none]
  for id in gutter.gap_ids() { places.push(id) }
  places
}

// Every way that a player can bring the boat and the leaves to lie, before the voyage is over.
pub fn every_position(gutter: Gutter, start: Scene) -> List<Scene> {
  var pending: List<Scene> = [start], seen = Set.of([start]), positions = List<Scene>()
  while pending.pop() is some(scene) {
    positions.push(scene)
    for twig in twig_places(gutter) {
      next = Scene { ..Scene { ..scene, twig }.drifted(gutter), twig: none }
      if not next.is_over(gutter) and seen.add(next) { pending.push(next) }
    }
  }

  positions
}
