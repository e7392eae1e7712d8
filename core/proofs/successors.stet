// Why the edges whose keys are before a subtree lead to just the nodes that it has an edge out to.
part of successors

pub spec fn Successors.has(self, tree: Tree, source: Int, target: Int) -> Bool {
  0 <= source < tree.parents.size and @by_position.has(tree.start_of(source), target)
}

// Whether an edge to `node` leaves the subtree of `top`.
pub spec fn Successors.leaves(self, tree: Tree, top: Int, node: Int) -> Bool {
  opaque

  not is_strictly_under(tree.parents, top, node) and any source in 0..tree.parents.size {
    @has(tree, source, node) and is_under(tree.parents, top, source)
  }
}

// Whether the node has been found, or an edge to it leaves a subtree that was skipped.
pub spec fn Successors.is_covered(
  self,
  tree: Tree,
  found: [u32],
  skipped: [u32],
  node: u32,
) -> Bool {
  found.has(node) or any inner in skipped { @leaves(tree, inner, node) }
}

// Whether it was built with that tree.
pub spec fn Successors.is_of(self, tree: Tree) -> Bool {
  @by_position.node_count() == tree.parents.size
    and are_block_keys(@by_position, tree, @block_keys.keys())
    and start_under_parents(@by_position, tree)
}

// They join nodes of the tree, and each starts under its target's parent, as in a dominator tree.
pub spec fn are_edges_of(tree: Tree, sources: [u32], targets: [u32]) -> Bool {
  sources.size == targets.size and every edge, source in sources {
    source < tree.parents.size
      and targets[edge] < tree.parents.size
      and (targets[edge] == 0 or is_under(tree.parents, tree.parents[targets[edge]], source))
  }
}

spec fn start_under_parents(by_position: Adjacency, tree: Tree) -> Bool {
  opaque

  every source in 0..tree.parents.size, target in 1..tree.parents.size {
    if by_position.has(tree.start_of(source), target) {
      is_under(tree.parents, tree.parents[target], source)
    }
  }
}

spec fn are_block_keys(by_position: Adjacency, tree: Tree, keys: [Int]) -> Bool {
  opaque

  keys.size == by_position.neighbors.size / block_size + 1
    and every slot in 0..by_position.neighbors.size {
      is_at_most_key(by_position, tree, keys[slot / block_size], slot)
    }
}

spec fn is_at_most_key(by_position: Adjacency, tree: Tree, limit: Int, slot: Int) -> Bool {
  targets = by_position.neighbors
  0 <= slot < targets.size
    and (limit <= last_slot_of_parent(by_position, tree, targets[slot])
      or any earlier in 0..slot { limit <= earlier and targets[earlier] == targets[slot] })
}

spec fn last_slot_of_parent(by_position: Adjacency, tree: Tree, node: Int) -> Int {
  opaque

  if not 0 < node < tree.parents.size { return -1 }
  (by_position.starts.get(tree.start_of(tree.parents[node]) + 1) else 0) - 1
}

spec fn Successors.start_of_run(self, tree: Tree, top: Int) -> Int {
  @by_position.starts.get(tree.start_of(top)) else 0
}

spec fn Successors.end_of_run(self, tree: Tree, top: Int) -> Int {
  @by_position.starts.get(tree.end_of(top)) else 0
}

// Whether the edge leaves the subtree of `top`, and no earlier one from there has the same target.
spec fn Successors.is_first_to_leave(self, tree: Tree, top: Int, slot: Int) -> Bool {
  opaque

  claim if result { 0 <= slot < @by_position.neighbors.size }

  targets = @by_position.neighbors
  @start_of_run(tree, top) <= slot < min(@end_of_run(tree, top), targets.size)
    and not is_strictly_under(tree.parents, top, targets[slot])
    and every earlier in @start_of_run(tree, top)..slot { targets[earlier] != targets[slot] }
}

proof fn positions_keep_edges(
  by_position: Adjacency,
  tree: Tree,
  positions: [u32],
  sources: [u32],
  targets: [u32],
) {
  require by_position.holds(positions, targets), by_position.node_count() == tree.parents.size
  require are_edges_of(tree, sources, targets)
  require every edge, source in sources { positions[edge] == tree.start_of(source) }
  claim every source: u32, target: u32 {
    (source < tree.parents.size and by_position.has(tree.start_of(source), target))
      == is_listed(sources, targets, source, target)
  }

  claim start_under_parents(by_position, tree)
}

proof fn Successors.run_has_edges_of_subtree(self, tree: Tree, top: Int) {
  spec targets = @by_position.neighbors

  require @is_of(tree), 0 <= top < tree.parents.size

  claim @start_of_run(tree, top) <= @end_of_run(tree, top) <= targets.size
  claim every slot in @start_of_run(tree, top)..@end_of_run(tree, top) {
    is_strictly_under(tree.parents, top, targets[slot]) or @leaves(tree, top, targets[slot])
  }

  tree.whole_is_in_order()
  @by_position.run_has_neighbors(tree.start_of(top), tree.end_of(top))
  prove every position in tree.start_of(top)..tree.end_of(top) {
    every target: u32 {
      if @by_position.has(position, target) {
        is_strictly_under(tree.parents, top, target) or @leaves(tree, top, target)
      }
    }
  } by {
    source = tree.subtree(0)[position]
    tree.run_is_subtree(top, source)
  }
}

// An edge that leaves the subtree of `top` from that of `inner` leaves that one too.
proof fn Successors.inner_edges_leave_both(self, tree: Tree, top: Int, inner: Int) {
  require @is_of(tree), 0 <= top, inner < tree.parents.size, is_under(tree.parents, top, inner)
  claim @start_of_run(tree, top) <= @end_of_run(tree, inner)
  claim @start_of_run(tree, inner) <= @end_of_run(tree, top)
  claim every slot in @start_of_run(tree, inner)..@end_of_run(tree, inner) {
    if @is_first_to_leave(tree, top, slot) { @leaves(tree, inner, @by_position.neighbors[slot]) }
  } by {
    @run_has_edges_of_subtree(tree, inner)
    under_is_transitive(tree.parents, top, inner, @by_position.neighbors[slot])
  }

  tree.whole_is_in_order()
  tree.run_is_subtree(top, inner)
}

proof fn Successors.first_edges_reach_all(self, tree: Tree, top: Int) {
  spec targets = @by_position.neighbors
  spec start = @start_of_run(tree, top)
  spec end = @end_of_run(tree, top)

  require @is_of(tree), 0 <= top < tree.parents.size

  claim every node: u32 {
    if @leaves(tree, top, node) {
      any slot in start..end {
        @is_first_to_leave(tree, top, slot) and targets[slot] == node
      }
    }
  } by {
    tree.whole_is_in_order()
    @by_position.run_has_neighbors(tree.start_of(top), tree.end_of(top))
    prove every source in 0..tree.parents.size {
      if @has(tree, source, node) and is_under(tree.parents, top, source) {
        any slot in start..end { targets[slot] == node }
      }
    } by {
      tree.run_is_subtree(top, source)
    }
  }
}

// If an edge to a node leaves the subtree of `top`, that node's parent is before the subtree.
proof fn Successors.parent_is_before_run(self, tree: Tree, top: Int, node: Int) {
  require @is_of(tree), 0 <= top < tree.parents.size, @leaves(tree, top, node)
  claim last_slot_of_parent(@by_position, tree, node) < @start_of_run(tree, top)

  if node > 0 {
    parent = tree.parents[node]
    prove every source in 0..tree.parents.size {
      if @has(tree, source, node) and is_under(tree.parents, top, source) {
        tree.start_of(parent) < tree.start_of(top)
      }
    } by {
      tree.ancestors_are_in_order(top, parent, source)
    }
  }
}

proof fn Successors.first_edges_have_low_keys(self, tree: Tree, top: Int) {
  require @is_of(tree), 0 <= top < tree.parents.size
  claim every slot: Int {
    if @is_first_to_leave(tree, top, slot) {
      slot / block_size < @block_keys.keys().size
        and @block_keys.keys()[slot / block_size] < @start_of_run(tree, top)
    }
  } by {
    if @is_first_to_leave(tree, top, slot) {
      @run_has_edges_of_subtree(tree, top)
      @parent_is_before_run(tree, top, @by_position.neighbors[slot])
    }
  }
}
