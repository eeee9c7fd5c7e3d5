// Finds the way home that takes the fewest twig moves. It works a little at a time, so that the
// page can go on drawing while it thinks.
import ./drift { Scene }
import ./gutter { GapId, Gutter }
import ./voyage { Turn, boat_is_at, drops, known_drift, leads_home, played, takes_at_least }

part search_proof

pub type Verdict = found(plan: List<Turn>) | hopeless

// A plan gets home, and no other is shorter. Nobody is told to give up while there's a way.
pub spec fn Verdict.is_right(self, gutter: Gutter, start: Scene) -> Bool {
  match self {
    :found(plan) => leads_home(gutter, start, plan) and takes_at_least(drops(plan), gutter, start)
    :hopeless => every plan: List<Turn> { not leads_home(gutter, start, plan) }
  }
}

// A scene that can be reached, by taking `turn` from the node at `parent`.
type Node { scene: Scene, parent: Size, turn: Turn, plan: ProofOnly<List<Turn>> }

// All that has been reached from the first node. `drifted_from` gives the node that a scene led to.
type Tree { gutter: Gutter, nodes: List<Node>, drifted_from: Map<Scene, Size> = Map() }
  claim @nodes.size > 0 and @nodes[0].plan == []
  claim every node in @nodes { played(@gutter, @nodes[0].scene, node.plan) == node.scene }
  claim every at in 1..@nodes.size {
    node = @nodes[at]
    node.parent < at and node.plan == @nodes[node.parent].plan + [node.turn]
  }
  claim every scene, at in @drifted_from {
    at < @nodes.size and known_drift(@gutter, scene) == @nodes[at].scene
  }
  // The nodes are in order of the moves that they take, so the first to reach home is the best.
  claim every later in 0..@nodes.size {
    every earlier in 0..later { @moves(earlier) <= @moves(later) }
  }
  claim every at in 0..@nodes.size - 1 { not boat_is_at(:home, @gutter, @nodes[at].scene) }

// Takes a turn and then leaves the twig alone, adding a node for each new scene.
fn Tree.follow(edit self, parent: Size, turn: Turn) {
  proved require parent < @nodes.size
  proved require if turn is :drop(gap) {
    @gutter.has_gap(gap) and @latest_moves() <= @moves(parent) + 1 and not @ends_at_home()
  } else {
    parent == @nodes.size - 1
  }

  spec moves = old @moves(parent) + (if turn is :drop(_) { 1 } else { 0 })
  claim @grew_from(old self, moves)
  claim @has_tried(turn.applied_to(old @nodes[parent].scene), moves)

  scene = turn.applied_to(@nodes[parent].scene)
  if scene.is_over(@gutter) or @drifted_from.has(scene) { return }
  spec plan = @nodes[parent].plan + [turn]
  @nodes.push(Node { scene: scene.drifted(@gutter), parent, turn, plan: proof_only(plan) })
  @drifted_from[scene] = @nodes.size - 1
  @follow(@nodes.size - 1, :drift)
}

fn Tree.try_every_gap(edit self, parent: Size) {
  proved require parent < @nodes.size
    and @latest_moves() <= @moves(parent) + 1
    and not @ends_at_home()
  spec moves = old @moves(parent) + 1
  spec scene = old @nodes[parent].scene
  claim @grew_from(old self, moves)
  claim @ends_at_home() or @has_tried_every_gap(scene, moves)

  gaps = @gutter.gap_ids()
  for done, gap in gaps {
    invariant @grew_from(old self, moves) and not @ends_at_home()
    invariant every i in 0..done { @has_tried(Scene { ..scene, twig: gaps[i] }, moves) }

    @follow(parent, :drop(gap))
    if @is_home() { return }
  }
}

fn Tree.is_home(self) -> Bool {
  claim result == @ends_at_home()

  @gutter.junctions[@nodes[@nodes.size - 1].scene.boat].kind == :home
}

fn Tree.latest_plan(self) -> List<Turn> {
  claim result == @nodes[@nodes.size - 1].plan

  var plan = List<Turn>()
  var at = @nodes.size - 1
  while at > 0 {
    invariant 0 <= at < @nodes.size
      and @nodes[at].plan + plan.reversed() == @nodes[@nodes.size - 1].plan

    plan.push(@nodes[at].turn)
    at = @nodes[at].parent
  }

  plan.reversed()
}

pub type Search {
  tree: Tree,
  next: Size = 0,
  // These have no twig, since where it lay makes no difference once it's been picked up.
  moved_from: Set<Scene> = Set(),
}
  claim if @tree.ends_at_home() {
    takes_at_least(@tree.latest_moves(), @tree.gutter, @tree.nodes[0].scene)
  } else {
    @tree.is_searched_up_to(@next)
  }
  claim every scene in @moved_from { @tree.has_moved_from(scene, @next) }

pub spec fn Search.gutter(self) -> Gutter { @tree.gutter }

pub spec fn Search.start(self) -> Scene { @tree.nodes[0].scene }

pub fn Search.new(gutter: Gutter, scene: Scene) -> Search {
  claim result.gutter() == gutter and result.start() == scene

  var tree = Tree { gutter, nodes: [Node { scene, parent: 0, turn: :drift, plan: proof_only([]) }] }
  tree.follow(0, :drift)
  Search { tree }
}

// Tries every move from one more scene. Returns none if there's more to do.
pub fn Search.advance(edit self) -> Verdict? {
  claim @gutter() == old @gutter() and @start() == old @start()
  claim if result is some(verdict) { verdict.is_right(@gutter(), @start()) }

  if @tree.is_home() { return :found(@tree.latest_plan()) }
  proof nothing_is_missed(@tree, @next)
  if @next == @tree.nodes.size { return :hopeless }

  proof twig_makes_no_difference(@tree, @next)
  spec before = @tree
  if @moved_from.add(Scene { ..@tree.nodes[@next].scene, twig: none }) {
    @tree.try_every_gap(@next)
  }

  proof search_goes_on(before, @tree, @next)
  @next += 1
  none
}
