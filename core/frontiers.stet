// Dominance frontiers of numbered nodes. A node's frontier has each node that it doesn't strictly
// dominate, but that has a predecessor which it does dominate.
import ./analysis { Analysis }

// Returns every node's frontier, in time proportional to the edges plus the size of the answer.
pub fn all(graph: Analysis) -> List<List<u32>> {
  var frontiers = List.filled(graph.size(), List<u32>())
  for node in 0..graph.size() {
    for source in graph.predecessors.of(node) {
      // Once a frontier has the node, the walk from an earlier predecessor has done the rest. That
      // also ends a walk that gets to the root, which is its own parent.
      var at = source
      while not graph.tree.strictly_contains(at, node) and frontiers[at].last() != u32(node) {
        frontiers[at].push(u32(node))
        at = graph.tree.parents[at]
      }
    }
  }

  frontiers
}

// Returns one node's frontier, from the edges that leave its subtree.
pub fn of(graph: Analysis, top: Size) -> List<u32> {
  var frontier = Set<u32>()
  for node in graph.tree.subtree(top) {
    for target in graph.successors.of(node) {
      if not graph.tree.strictly_contains(top, target) { frontier.add(target) }
    }
  }

  frontier.keys()
}

// Returns the frontiers of `starts`, the frontiers of what's in those, and so on. As in Sreedhar
// and Gao's algorithm, it builds none of them, and looks at each edge at most once.
pub fn iterated(graph: Analysis, starts: [u32]) -> List<u32> {
  var found = Set<u32>(), queued = Set.of(starts), queue = Heap.of(queued.keys(), is_higher)

  // The highest number goes first, so a node's turn comes before that of any node above it.
  while queue.pop(is_higher) is some(top) {
    var rest = graph.tree.subtree(top)
    while rest.first() is some(node) {
      if node != top and queued.has(node) {
        // It has had its turn, which found every edge that leaves its subtree.
        rest = rest[graph.tree.subtree(node).size..]
        continue
      }

      for target in graph.successors.of(node) {
        if graph.tree.strictly_contains(top, target) { continue }
        found.add(target)
        if queued.add(target) { queue.push(target, is_higher) }
      }

      rest = rest[1..]
    }
  }

  found.keys()
}

fn is_higher(a: u32, b: u32) -> Bool { a > b }
