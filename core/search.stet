// Explores a caller's graph depth first, and gives each node a number, so that the algorithms can
// work on plain lists.

// Nodes are numbered in the order that they're found, so the root is 0.
pub data Search<Node: Key + Owned> {
  // A node's number is its position in this map.
  numbers: Map<Node, ()>,
  // The node that each one was first reached from. The root's entry is 0.
  parents: List<u32>,
  // Edge i goes from sources[i] to targets[i].
  sources: List<u32>,
  targets: List<u32>,
}

// An edge that hasn't been followed yet.
type Pending<Node: Owned> { source: u32, target: Node }

// Calls `successors` once for each node that the root reaches.
pub fn explore<Node: Key + Copy + Owned, E>(
  root: Node,
  successors: fn(Node) -> List<Node> fails E,
) -> Search<Node> fails E {
  var numbers = Map<Node, ()>(), parents: List<u32> = [0]
  var sources = List<u32>(), targets = List<u32>()
  numbers[root] = ()

  // A node is numbered when an edge to it is popped, and not when one is pushed. That's what makes
  // the search depth first, which the Lengauer-Tarjan algorithm relies on.
  var pending = successors(root).map(target => Pending { source: 0, target })
  while pending.pop() is some(edge) {
    // A Map has fewer than 2^32 entries, so the number fits.
    number = u32(numbers.position_or_insert(edge.target, ()))
    sources.push(edge.source)
    targets.push(number)
    if number < parents.size { continue }

    parents.push(edge.source)
    for target in take successors(edge.target) { pending.push(Pending { source: number, target }) }
  }

  Search { numbers, parents, sources, targets }
}
