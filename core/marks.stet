// Some nodes of a tree, in which it takes logarithmic time to find the nearest one above any node.
import ./minima { Minima }
import ./tree { Tree, is_strictly_under, is_under }

// The nodes are in the reverse of the tree's order, so those above a node come after it, nearest
// first. They're the ones among those whose runs end after it, so a key is its node's end, negated.
pub type Marks { nodes: List<u32>, ends: Minima }

internal fn Marks.new(tree: Tree, take nodes: List<u32>) -> Marks {
  proved require every node in nodes { node < tree.parents.size }
  claim result.is_in(tree)
  claim every node: u32 { result.has(node) == (old nodes).has(node) }

  nodes.sort_by_int(node => -tree.position(node))
  ends = Minima.new(nodes.map(node => -tree.end(node)))
  Marks { nodes, ends }
}

// Returns the lowest of the marked nodes that are at or above `node`.
internal fn Marks.nearest(self, tree: Tree, node: u32) -> u32? {
  proved require @is_in(tree), node < tree.parents.size
  claim if result is some(top) { @has(top) and is_under(tree.parents, top, node) }
  claim every other: u32 {
    if @has(other) and is_under(tree.parents, other, node) {
      result is some(top) and is_under(tree.parents, other, top)
    }
  } by {
    if @has(other) and is_under(tree.parents, other, node) and result is some(top) {
      tree.ancestors_are_in_order(other, top, node)
    }
  }

  position = tree.position(node)
  start = @nodes.partition_point(marked => tree.position(marked) > position)
  prove every i, marked in @nodes {
    is_under(tree.parents, marked, node) == (i >= start and @ends.keys()[i] < -position)
  } by {
    tree.run_is_subtree(marked, node)
  }

  @nodes[try @ends.next_below(start, -position)]
}

// The same, but it leaves out `node` itself.
internal fn Marks.nearest_above(self, tree: Tree, node: u32) -> u32? {
  proved require @is_in(tree), node < tree.parents.size
  claim if result is some(top) { @has(top) and is_strictly_under(tree.parents, top, node) }
  claim if result is none {
    every other: u32 {
      not (@has(other) and is_strictly_under(tree.parents, other, node))
    }
  }

  if node == 0 { none } else { @nearest(tree, tree.parents[node]) }
}

// Whether a marked node is below `top`.
internal fn Marks.has_below(self, tree: Tree, top: u32) -> Bool {
  proved require @is_in(tree), top < tree.parents.size
  claim result == any node: u32 { @has(node) and is_strictly_under(tree.parents, top, node) }

  position = tree.position(top)
  count = @nodes.partition_point(marked => tree.position(marked) > position)
  prove every i, marked in @nodes {
    is_strictly_under(tree.parents, top, marked)
      == (i < count and tree.start_of(marked) < tree.end_of(top))
  } by {
    tree.run_is_subtree(top, marked)
    tree.whole_is_in_order()
  }

  count > 0 and tree.position(@nodes[count - 1]) < tree.end(top)
}

pub spec fn Marks.has(self, node: u32) -> Bool { @nodes.has(node) }

// Whether these are marks of that tree.
pub spec fn Marks.is_in(self, tree: Tree) -> Bool {
  opaque

  @ends.keys().size == @nodes.size
    and (every i, node in @nodes {
      node < tree.parents.size and @ends.keys()[i] == -tree.end_of(node)
    })
    and every j in 0..@nodes.size, i in 0..j {
      tree.start_of(@nodes[i]) >= tree.start_of(@nodes[j])
    }
}
