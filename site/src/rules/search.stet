// Finds the way home that takes the fewest twig moves. It works a little at a time, so that the
// page can go on drawing while it thinks.
import ./drift { Scene }
import ./gutter { Gutter }
import ./voyage { Turn, leads_home, played }

pub type Verdict = found(plan: List<Turn>) | hopeless

// A scene that can be reached, by taking `turn` from the node at `parent`.
type Node { scene: Scene, parent: Size, turn: Turn, plan: ProofOnly<List<Turn>> }

// All that has been reached from the first node.
type Tree { gutter: Gutter, nodes: List<Node>, drifted_from: Set<Scene> = Set() }
  claim @nodes.size > 0 and @nodes[0].plan == []
  claim every node in @nodes { played(@gutter, @nodes[0].scene, node.plan) == node.scene }
  claim every at in 1..@nodes.size {
    node = @nodes[at]
    node.parent < at and node.plan == @nodes[node.parent].plan + [node.turn]
  }

// Takes a turn and then leaves the twig alone, adding a node for each new scene.
fn Tree.follow(edit self, parent: Size, turn: Turn) {
  proved require if turn is :drop(gap) { @gutter.has_gap(gap) }
  claim @gutter == old @gutter and (old @nodes).is_prefix_of(@nodes)

  scene = turn.applied_to(@nodes[parent].scene)
  if scene.is_over(@gutter) or @drifted_from.has(scene) { return }
  spec plan = @nodes[parent].plan + [turn]
  @nodes.push(Node { scene: scene.drifted(@gutter), parent, turn, plan: proof_only(plan) })
  @drifted_from.add(scene)
  @follow(@nodes.size - 1, :drift)
}

fn Tree.try_every_gap(edit self, parent: Size) {
  claim @gutter == old @gutter and (old @nodes).is_prefix_of(@nodes)

  for gap in @gutter.gap_ids() {
    @follow(parent, :drop(gap))
    if @is_home() { return }
  }
}

fn Tree.is_home(self) -> Bool {
  @gutter.junctions[@nodes[@nodes.size - 1].scene.boat].kind == :home
}

fn Tree.latest_plan(self) -> List<Turn> {
  claim result == @nodes[@nodes.size - 1].plan

  var plan = List<Turn>()
  var at = @nodes.size - 1
  while at > 0 {
    invariant 0 <= at < @nodes.size
      and @nodes[at].plan + plan.reversed() == @nodes[@nodes.size - 1].plan

    plan.push(@nodes[at].turn)
    at = @nodes[at].parent
  }

  plan.reversed()
}

pub type Search {
  // Its nodes are in order of the moves that they take, so the first to reach home is the best.
  tree: Tree,
  next: Size = 0,
  // These have no twig, since where it lay makes no difference once it's been picked up.
  moved_from: Set<Scene> = Set(),
}

pub spec fn Search.gutter(self) -> Gutter { @tree.gutter }

pub spec fn Search.start(self) -> Scene { @tree.nodes[0].scene }

pub fn Search.new(gutter: Gutter, scene: Scene) -> Search {
  claim result.gutter() == gutter and result.start() == scene

  var tree = Tree { gutter, nodes: [Node { scene, parent: 0, turn: :drift, plan: proof_only([]) }] }
  tree.follow(0, :drift)
  Search { tree }
}

// Tries every move from one more scene. Returns none if there's more to do.
pub fn Search.advance(edit self) -> Verdict? {
  claim @gutter() == old @gutter() and @start() == old @start()
  claim if result is some(:found(plan)) { leads_home(@gutter(), @start(), plan) }

  if @tree.is_home() { return :found(@tree.latest_plan()) }
  if @next == @tree.nodes.size { return :hopeless }
  if @moved_from.add(Scene { ..@tree.nodes[@next].scene, twig: none }) {
    @tree.try_every_gap(@next)
  }

  @next += 1
  none
}
