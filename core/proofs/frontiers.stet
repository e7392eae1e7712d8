// Why no node is left out of a frontier.
part of frontiers

proof fn edges_leave_to_frontiers(graph: Analysis) {
  claim every top in 0..graph.size() {
    every node: u32 {
      graph.successors.leaves(graph.tree, top, node) == is_in_frontier(graph, top, node)
    }
  }
}

// A walk for `node` has nothing to do from `at` on.
spec fn is_settled(graph: Analysis, frontiers: [List<u32>], node: Int, at: Int) -> Bool {
  0 <= at < frontiers.size
    and (graph.strictly_dominates(at, node)
      or (frontiers[at].last() is some(last) and last == node))
}

proof fn parent_dominates(graph: Analysis, top: Int, node: Int) {
  require 0 <= top < graph.size(), graph.dominates(top, node)
  claim graph.dominates(graph.tree.parents[top], node)
}

// If the walks began at every predecessor, and each went on to the parent of any node that it
// passed, they got to every node that has `node` in its frontier.
proof fn walks_miss_none(graph: Analysis, frontiers: [List<u32>], node: Int, top: Int) {
  require frontiers.size == graph.size(), is_in_frontier(graph, top, node)
  require every source in 0..graph.size() {
    if graph.has_edge(source, node) { is_settled(graph, frontiers, node, source) }
  }

  require every at, frontier in frontiers {
    if frontier.last() is some(last) and last == node {
      is_settled(graph, frontiers, node, graph.tree.parents[at])
    }
  }

  claim is_settled(graph, frontiers, node, top)

  prove every source in 0..graph.size() {
    if graph.has_edge(source, node) and graph.dominates(top, source) {
      is_settled(graph, frontiers, node, top)
    }
  } by {
    settled_goes_up(graph, frontiers, node, top, source)
  }
}

proof fn settled_goes_up(graph: Analysis, frontiers: [List<u32>], node: Int, top: Int, below: Int) {
  require frontiers.size == graph.size(),
    graph.dominates(top, below),
    is_settled(graph, frontiers, node, below)
  require every at, frontier in frontiers {
    if frontier.last() is some(last) and last == node {
      is_settled(graph, frontiers, node, graph.tree.parents[at])
    }
  }

  decreases below
  claim is_settled(graph, frontiers, node, top)

  if graph.strictly_dominates(below, node) {
    graph.dominance_is_transitive(top, below, node)
  } else if below != top {
    settled_goes_up(graph, frontiers, node, top, graph.tree.parents[below])
  }
}

spec fn has_frontier_of(graph: Analysis, found: Set<u32>, top: Int) -> Bool {
  every node: u32 {
    if is_in_frontier(graph, top, node) { found.has(node) }
  }
}

spec fn Worklist.is_waiting(self, graph: Analysis, node: u32) -> Bool {
  @queue.items().has(Turn { position: graph.tree.start_of(node), node })
}

// Only merge points have been found, and just those and the starts have been queued.
spec fn Worklist.is_sound(self, graph: Analysis, starts: [u32]) -> Bool {
  (every node in @found { is_merge_point(graph, starts, node) })
    and (every node in @queued { node < graph.size() })
    and (every node: u32 { @queued.has(node) == (starts.has(node) or @found.has(node)) })
    and (every turn in @queue.items() { @queued.has(turn.node) })
}

// Since `before`, nothing has been removed, and each node that was queued is still waiting.
spec fn Worklist.follows(self, before: Worklist, graph: Analysis) -> Bool {
  (every node in before.found { @found.has(node) })
    and (every turn in before.queue.items() { @queue.items().has(turn) })
    and (every node in @queued { before.queued.has(node) or @is_waiting(graph, node) })
    and @queue.size - before.queue.size == @queued.size - before.queued.size
}

pub proof fn frontier_has_merge_points(graph: Analysis, starts: [u32], top: u32, node: u32) {
  require starts.has(top) or is_merge_point(graph, starts, top), is_in_frontier(graph, top, node)
  claim is_merge_point(graph, starts, node)

  step_is_chain((a, b) => is_in_frontier(graph, a, b), top, node)
  prove every start in starts {
    if has_chain((a, b) => is_in_frontier(graph, a, b), start, top) {
      is_merge_point(graph, starts, node)
    }
  } by {
    chains_join((a, b) => is_in_frontier(graph, a, b), start, top, node)
  }
}

// Only a node that's below `top` has one that's below `top` in its frontier.
pub proof fn frontier_comes_from_below(graph: Analysis, top: Int, a: Int, b: Int) {
  require is_in_frontier(graph, a, b), graph.strictly_dominates(top, b)
  claim graph.strictly_dominates(top, a)

  prove every source in 0..graph.size() {
    if graph.has_edge(source, b) and graph.dominates(a, source) { graph.strictly_dominates(top, a) }
  } by {
    graph.dominates_source(top, source, b)
    graph.dominators_are_in_line(a, top, source)
    graph.dominance_is_transitive(a, top, b)
  }
}

proof fn closed_is_complete(graph: Analysis, starts: [u32], found: Set<u32>) {
  require every top: u32 {
    if starts.has(top) or found.has(top) { has_frontier_of(graph, found, top) }
  }

  claim every node: u32 {
    if is_merge_point(graph, starts, node) { found.has(node) }
  }

  prove every start in starts {
    every node: u32 {
      if has_chain((a, b) => is_in_frontier(graph, a, b), start, node) { found.has(node) }
    }
  } by {
    chain_stays_inside((a, b) => is_in_frontier(graph, a, b), each => found.has(each), start, node)
  }
}
