// What it means for one numbered node to dominate another. This module is only for proofs.
import ./adjacency { Adjacency }

pub spec data Path { nodes: List<Int> }

// Whether the nodes lead from the root, which is 0, to `end`.
pub spec fn is_path(predecessors: Adjacency, nodes: [Int], end: Int) -> Bool {
  nodes.size > 0
    and nodes[0] == 0
    and nodes[nodes.size - 1] == end
    and every i in 1..nodes.size { predecessors.has(nodes[i], nodes[i - 1]) }
}

pub spec fn dominates(predecessors: Adjacency, a: Int, b: Int) -> Bool {
  opaque

  every path: Path {
    if is_path(predecessors, path.nodes, b) { path.nodes.has(a) }
  }
}

pub proof fn only_root_dominates_root(predecessors: Adjacency, a: Int) {
  claim dominates(predecessors, a, 0) == (a == 0)

  path = Path { nodes: [0] }
  prove is_path(predecessors, path.nodes, 0)
}

pub proof fn dominates_predecessor(predecessors: Adjacency, a: Int, node: Int, source: Int) {
  require dominates(predecessors, a, node), a != node, predecessors.has(node, source)
  claim dominates(predecessors, a, source)

  prove every path: Path {
    if is_path(predecessors, path.nodes, source) { path.nodes.has(a) }
  } by {
    longer = Path { nodes: path.nodes + [node] }
    prove is_path(predecessors, longer.nodes, node)
    prove longer.nodes.has(a)
  }
}

// The node's dominators, among the first `count` nodes, are itself and those of `dominator`.
pub spec fn is_immediate_dominator(
  predecessors: Adjacency,
  count: Int,
  dominator: Int,
  node: Int,
) -> Bool {
  opaque

  0 <= dominator < node and every a in 0..count {
    dominates(predecessors, a, node) == (a == node or dominates(predecessors, a, dominator))
  }
}
