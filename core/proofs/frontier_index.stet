// Why the edges whose keys are before a subtree give just its frontier.
part of frontier_index

// Whether this is the index of those edges and that tree.
pub spec fn FrontierIndex.is_of(self, successors: Adjacency, tree: Tree) -> Bool {
  opaque

  @keys.keys().size == successors.neighbors.size / block_size + 1
    and every slot in 0..successors.neighbors.size {
      is_at_most_key(successors, tree, @keys.keys()[slot / block_size], slot)
    }
}

spec fn is_at_most_key(successors: Adjacency, tree: Tree, limit: Int, slot: Int) -> Bool {
  targets = successors.neighbors
  0 <= slot < targets.size
    and (limit <= last_slot_of_parent(successors, tree, targets[slot])
      or any earlier in 0..slot { limit <= earlier and targets[earlier] == targets[slot] })
}

spec fn last_slot_of_parent(successors: Adjacency, tree: Tree, node: Int) -> Int {
  opaque

  if not 0 < node < tree.parents.size { return -1 }
  (successors.starts.get(tree.start_of(tree.parents[node]) + 1) else 0) - 1
}

spec fn start_of_run(graph: Analysis, top: Int) -> Int {
  graph.successors.starts.get(graph.tree.start_of(top)) else 0
}

spec fn end_of_run(graph: Analysis, top: Int) -> Int {
  graph.successors.starts.get(graph.tree.end_of(top)) else 0
}

// Whether the edge leaves the subtree of `top`, and no earlier one from there has the same target.
spec fn is_first_exit(graph: Analysis, top: Int, slot: Int) -> Bool {
  opaque

  claim if result { 0 <= slot < graph.successors.neighbors.size }

  targets = graph.successors.neighbors
  start_of_run(graph, top) <= slot < min(end_of_run(graph, top), targets.size)
    and not graph.strictly_dominates(top, targets[slot])
    and every earlier in start_of_run(graph, top)..slot { targets[earlier] != targets[slot] }
}

// Whether the node has been found, or is in the frontier of one that was skipped.
pub spec fn is_covered(graph: Analysis, found: [u32], skipped: [u32], node: u32) -> Bool {
  found.has(node) or any inner in skipped { is_in_frontier(graph, inner, node) }
}

proof fn run_has_edges_of_subtree(graph: Analysis, top: Int) {
  spec targets = graph.successors.neighbors

  require 0 <= top < graph.size()

  claim start_of_run(graph, top) <= end_of_run(graph, top) <= targets.size
  claim every slot in start_of_run(graph, top)..end_of_run(graph, top) {
    graph.strictly_dominates(top, targets[slot]) or is_in_frontier(graph, top, targets[slot])
  }

  graph.tree.whole_is_in_order()
  graph.successors.run_has_neighbors(graph.tree.start_of(top), graph.tree.end_of(top))
  prove every position in graph.tree.start_of(top)..graph.tree.end_of(top) {
    every target: u32 {
      if graph.successors.has(position, target) {
        graph.strictly_dominates(top, target) or is_in_frontier(graph, top, target)
      }
    }
  } by {
    source = graph.tree.subtree(0)[position]
    graph.tree.run_is_subtree(top, source)
  }
}

// An edge that leaves the subtree of `top` from that of `inner` is in the frontier of `inner`.
proof fn inner_frontier_covers(graph: Analysis, top: Int, inner: Int) {
  require 0 <= top, inner < graph.size(), graph.dominates(top, inner)
  claim start_of_run(graph, top) <= end_of_run(graph, inner)
  claim start_of_run(graph, inner) <= end_of_run(graph, top)
  claim every slot in start_of_run(graph, inner)..end_of_run(graph, inner) {
    if is_first_exit(graph, top, slot) {
      is_in_frontier(graph, inner, graph.successors.neighbors[slot])
    }
  } by {
    run_has_edges_of_subtree(graph, inner)
    graph.dominance_is_transitive(top, inner, graph.successors.neighbors[slot])
  }

  graph.tree.whole_is_in_order()
  graph.tree.run_is_subtree(top, inner)
  graph.successors.run_has_neighbors(graph.tree.start_of(inner), graph.tree.end_of(top))
}

proof fn first_exits_give_frontier(graph: Analysis, top: Int) {
  spec targets = graph.successors.neighbors
  spec start = start_of_run(graph, top)
  spec end = end_of_run(graph, top)

  require 0 <= top < graph.size()

  claim every node: u32 {
    if is_in_frontier(graph, top, node) {
      any slot in start..end { is_first_exit(graph, top, slot) and targets[slot] == node }
    }
  } by {
    graph.tree.whole_is_in_order()
    graph.successors.run_has_neighbors(graph.tree.start_of(top), graph.tree.end_of(top))
    prove every source in 0..graph.size() {
      if graph.has_edge(source, node) and graph.dominates(top, source) {
        any slot in start..end { targets[slot] == node }
      }
    } by {
      graph.tree.run_is_subtree(top, source)
    }
  }
}

// The parent of a node in the frontier of `top` is before that subtree.
proof fn parent_is_before_run(graph: Analysis, top: Int, node: Int) {
  require is_in_frontier(graph, top, node)
  claim last_slot_of_parent(graph.successors, graph.tree, node) < start_of_run(graph, top)

  if node > 0 {
    parent = graph.tree.parents[node]
    prove every source in 0..graph.size() {
      if graph.has_edge(source, node) and graph.dominates(top, source) {
        graph.tree.start_of(parent) < graph.tree.start_of(top)
      }
    } by {
      graph.tree.ancestors_are_in_order(top, parent, source)
    }

    graph.tree.whole_is_in_order()
    graph.successors.run_has_neighbors(graph.tree.start_of(parent) + 1, graph.tree.start_of(top))
  }
}

proof fn FrontierIndex.first_exits_have_low_keys(self, graph: Analysis, top: Int) {
  require @is_of(graph.successors, graph.tree), 0 <= top < graph.size()
  claim every slot: Int {
    if is_first_exit(graph, top, slot) {
      slot / block_size < @keys.keys().size
        and @keys.keys()[slot / block_size] < start_of_run(graph, top)
    }
  } by {
    if is_first_exit(graph, top, slot) {
      run_has_edges_of_subtree(graph, top)
      parent_is_before_run(graph, top, graph.successors.neighbors[slot])
    }
  }
}
