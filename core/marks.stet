// Some nodes of a tree, in which it takes logarithmic time to find the nearest one above any node.
import ./minima { Minima }
import ./tree { Tree }

// The nodes are in the reverse of the tree's order, so those above a node come after it, nearest
// first. They're the ones among those whose runs end after it, so a key is its node's end, negated.
pub type Marks { nodes: List<u32>, ends: Minima }

internal fn Marks.new(tree: Tree, take nodes: List<u32>) -> Marks {
  nodes.sort_by_int(node => -tree.position(node))
  ends = Minima.new(nodes.map(node => -tree.end(node)))
  Marks { nodes, ends }
}

// Returns the lowest of the marked nodes that are at or above `node`.
internal fn Marks.nearest(self, tree: Tree, node: u32) -> u32? {
  position = tree.position(node)
  start = @nodes.partition_point(marked => tree.position(marked) > position)
  @nodes[try @ends.next_below(start, -position)]
}

// The same, but it leaves out `node` itself.
internal fn Marks.nearest_above(self, tree: Tree, node: u32) -> u32? {
  if node == 0 { none } else { @nearest(tree, tree.parents[node]) }
}
