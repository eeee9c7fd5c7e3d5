// Finds the way home that takes the fewest twig moves. It works a little at a time, so that the
// page can go on drawing while it thinks.
import ./drift { Scene }
import ./gutter { Gutter }
import ./voyage { Turn }

pub type Verdict = found(plan: List<Turn>) | hopeless

// A scene that can be reached, by taking `turn` from the node at `parent`.
type Node { scene: Scene, parent: Size, turn: Turn }

pub type Search {
  // These are in order of the moves that they take, so the first to reach home is the best.
  nodes: List<Node>,
  next: Size = 0,
  drifted_from: Set<Scene> = Set(),
  // These have no twig, since where it lay makes no difference once it's been picked up.
  moved_from: Set<Scene> = Set(),
}

pub fn Search.new(scene: Scene) -> Search {
  Search { nodes: [Node { scene, parent: 0, turn: :drift }] }
}

// Tries every move from one more scene. Returns none if there's more to do.
pub fn Search.advance(edit self, gutter: Gutter) -> Verdict? {
  if @next == @nodes.size { return :hopeless }
  at = @next
  @next += 1
  scene = copy @nodes[at].scene
  if at == 0 and @sails_home(gutter, at, scene, :drift) { return :found(@latest_plan()) }

  lifted = Scene { ..scene, twig: none }
  if @moved_from.has(lifted) { return none }
  @moved_from.add(lifted)
  for gap in gutter.gap_ids() {
    if @sails_home(gutter, at, Scene { ..copy scene, twig: gap }, :drop(gap)) {
      return :found(@latest_plan())
    }
  }

  none
}

// Leaves the twig alone from here on, and adds a node for each new scene.
fn Search.sails_home(edit self, gutter: Gutter, parent: Size, scene: Scene, turn: Turn) -> Bool {
  if scene.is_over(gutter) { return gutter.junctions[scene.boat].kind == :home }
  if @drifted_from.has(scene) { return false }
  @drifted_from.add(scene)
  next = scene.drifted(gutter)
  @nodes.push(Node { scene: next, parent, turn })
  @sails_home(gutter, @nodes.size - 1, next, :drift)
}

fn Search.latest_plan(self) -> List<Turn> {
  var plan = List<Turn>()
  var at = @nodes.size - 1
  while at > 0 {
    plan.push(@nodes[at].turn)
    at = @nodes[at].parent
  }

  plan.reversed()
}
