// The graphs and trees that the tests and the scripts share. A graph is a table, in which edges[n]
// lists the successors of node n, and its root is 0.
//
// The scripts build every tree here, since `stet prove` proves the package's claims again for each
// successor function that it's given.
import dominators { DominatorTree, PostDominatorTree }

pub fn tree_of(edges: [List<Int>]) -> DominatorTree<Int> {
  DominatorTree.new(0, node => edges[node])
}

pub fn post_tree_of(edges: [List<Int>], exits: [Int]) -> PostDominatorTree<Int> {
  PostDominatorTree.new(0, exits, node => edges[node])
}

// The last node is the only exit.
pub fn post_tree_to_last(edges: [List<Int>]) -> PostDominatorTree<Int> {
  post_tree_of(edges, [edges.size - 1])
}

// Loops nested size / 2 deep: a chain, whose second half has edges back to its first.
pub fn nested_successors(size: Int, node: Int) -> List<Int> {
  var targets = List<Int>()
  if node < size - 1 { targets.push(node + 1) }
  if node >= size / 2 { targets.push(size - 1 - node) }
  targets
}
