// Dominance frontiers of numbered nodes. A node's frontier has each node that it doesn't strictly
// dominate, but that has a predecessor which it does dominate.
import ./adjacency { Adjacency }
import ./tree { Tree }

// Returns every node's frontier, in time proportional to the edges plus the size of the answer.
pub fn all(tree: Tree, predecessors: Adjacency) -> List<List<u32>> {
  var frontiers = List.filled(tree.parents.size, List<u32>())
  for node in 0..tree.parents.size {
    for source in predecessors.of(node) {
      // Once a frontier has the node, the walk from an earlier predecessor has done the rest. That
      // also ends a walk that gets to the root, which is its own parent.
      var at = source
      while not tree.strictly_contains(at, node) and frontiers[at].last() != u32(node) {
        frontiers[at].push(u32(node))
        at = tree.parents[at]
      }
    }
  }

  frontiers
}

// Returns one node's frontier, from the edges that leave its subtree.
pub fn of(tree: Tree, successors: Adjacency, top: Size) -> List<u32> {
  var frontier = Set<u32>()
  for node in tree.subtree(top) {
    for target in successors.of(node) {
      if not tree.strictly_contains(top, target) { frontier.add(target) }
    }
  }

  frontier.keys()
}
