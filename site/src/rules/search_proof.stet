// Why the search misses nothing: any plan that's no longer than those it has finished with leads to
// one of its nodes, and none of those is home.
part of search

spec fn Tree.moves(self, at: Int) -> Int { drops(@nodes[at].plan) }

spec fn Tree.latest_moves(self) -> Int { @moves(@nodes.size - 1) }

spec fn Tree.ends_at_home(self) -> Bool {
  boat_is_at(:home, @gutter, @nodes[@nodes.size - 1].scene)
}

// If anything follows this scene, it has a node that takes no more than `moves`.
spec fn Tree.has_tried(self, scene: Scene, moves: Int) -> Bool {
  not boat_is_at(:open, @gutter, scene)
    or (@drifted_from.get(scene) is some(at) and @moves(at) <= moves)
}

spec fn Tree.has_tried_every_gap(self, scene: Scene, moves: Int) -> Bool {
  opaque

  every gap: GapId {
    if @gutter.has_gap(gap) { @has_tried(Scene { ..scene, twig: gap }, moves) }
  }
}

// Nothing has been forgotten. Each new node takes `moves`, and has been left to drift.
spec fn Tree.grew_from(self, before: Tree, moves: Int) -> Bool {
  @gutter == before.gutter
    and before.nodes.is_prefix_of(@nodes)
    and (every scene, at in before.drifted_from { @drifted_from.get(scene) == at })
    and every at in before.nodes.size..@nodes.size {
      @moves(at) == moves and @has_tried(@nodes[at].scene, moves)
    }
}

// Every node has been left to drift, and those before `next` have had the twig in every gap.
spec fn Tree.is_searched_up_to(self, next: Int) -> Bool {
  0 <= next <= @nodes.size
    and (next == @nodes.size or @latest_moves() <= @moves(next) + 1)
    and (every at in 0..@nodes.size { @has_tried(@nodes[at].scene, @moves(at)) })
    and every at in 0..next { @has_tried_every_gap(@nodes[at].scene, @moves(at) + 1) }
}

spec fn Tree.reaches(self, scene: Scene, moves: Int) -> Bool {
  any at in 0..@nodes.size { @nodes[at].scene == scene and @moves(at) <= moves }
}

proof fn short_plan_has_a_node(tree: Tree, next: Size, plan: [Turn], end: Scene) {
  require tree.is_searched_up_to(next) and played(tree.gutter, tree.nodes[0].scene, plan) == end
  require next == tree.nodes.size or drops(plan) <= tree.moves(next)
  claim tree.reaches(end, drops(plan))

  if plan.last() is some(turn) {
    earlier = plan[..plan.size - 1]
    if played(tree.gutter, tree.nodes[0].scene, earlier) is some(before) {
      prove drops(plan) == drops(earlier) + (if turn is :drop(_) { 1 } else { 0 })
      short_plan_has_a_node(tree, next, earlier, before)
      prove tree.has_tried(turn.applied_to(before), drops(plan))
    }
  }
}

proof fn nothing_is_missed(tree: Tree, next: Size) {
  require tree.is_searched_up_to(next) and not tree.ends_at_home()
  claim every plan: List<Turn> {
    if leads_home(tree.gutter, tree.nodes[0].scene, plan) {
      next < tree.nodes.size and drops(plan) > tree.moves(next)
    }
  } by {
    if played(tree.gutter, tree.nodes[0].scene, plan) is some(end)
        and (next == tree.nodes.size or drops(plan) <= tree.moves(next)) {
      short_plan_has_a_node(tree, next, plan, end)
    }
  }
}

proof fn stays_tried(before: Tree, after: Tree, new_moves: Int, scene: Scene, moves: Int) {
  require after.grew_from(before, new_moves) and before.has_tried_every_gap(scene, moves)
  claim after.has_tried_every_gap(scene, moves)
}

// A node before `next` has the boat and the leaves in the same places.
spec fn Tree.has_moved_from(self, scene: Scene, next: Int) -> Bool {
  any at in 0..min(next, @nodes.size) {
    @nodes[at].scene.boat == scene.boat and @nodes[at].scene.leaves == scene.leaves
  }
}

// The search can skip a node that differs from an earlier one only in its twig.
proof fn twig_makes_no_difference(tree: Tree, next: Size) {
  require tree.is_searched_up_to(next) and next < tree.nodes.size
  claim if tree.has_moved_from(tree.nodes[next].scene, next) {
    tree.has_tried_every_gap(tree.nodes[next].scene, tree.moves(next) + 1)
  }
}

proof fn search_goes_on(before: Tree, after: Tree, next: Size) {
  require before.is_searched_up_to(next) and next < before.nodes.size
  require after.grew_from(before, before.moves(next) + 1)
  claim if after.has_tried_every_gap(before.nodes[next].scene, before.moves(next) + 1) {
    after.is_searched_up_to(next + 1)
  }

  prove every at in 0..before.nodes.size {
    after.nodes[at].scene == before.nodes[at].scene and after.moves(at) == before.moves(at)
  }

  prove every at in 0..before.nodes.size {
    after.has_tried(before.nodes[at].scene, before.moves(at))
  }

  prove every at in 0..next {
    after.has_tried_every_gap(before.nodes[at].scene, before.moves(at) + 1)
  } by {
    stays_tried(before, after, before.moves(next) + 1, before.nodes[at].scene, before.moves(at) + 1)
  }
}
