// Why no node is left out of a frontier.
part of frontiers

// A walk for `node` has nothing to do from `at` on.
spec fn is_settled(graph: Analysis, frontiers: [List<u32>], node: Int, at: Int) -> Bool {
  0 <= at < frontiers.size
    and (graph.strictly_dominates(at, node)
      or (frontiers[at].last() is some(last) and last == node))
}

proof fn parent_dominates(graph: Analysis, top: Int, node: Int) {
  require 0 <= top < graph.size(), graph.dominates(top, node)
  claim graph.dominates(graph.tree.parents[top], node)

  graph.dominance_is_transitive(graph.tree.parents[top], top, node)
}

// If the walks began at every predecessor, and each went on to the parent of any node that it
// passed, they got to every node that has `node` in its frontier.
proof fn walks_miss_none(graph: Analysis, frontiers: [List<u32>], node: Int, top: Int) {
  require frontiers.size == graph.size(), is_in_frontier(graph, top, node)
  require every source in 0..graph.size() {
    if graph.has_edge(source, node) { is_settled(graph, frontiers, node, source) }
  }

  require every at, frontier in frontiers {
    if frontier.last() is some(last) and last == node {
      is_settled(graph, frontiers, node, graph.tree.parents[at])
    }
  }

  claim is_settled(graph, frontiers, node, top)

  prove every source in 0..graph.size() {
    if graph.has_edge(source, node) and graph.dominates(top, source) {
      is_settled(graph, frontiers, node, top)
    }
  } by {
    settled_goes_up(graph, frontiers, node, top, source)
  }
}

proof fn settled_goes_up(graph: Analysis, frontiers: [List<u32>], node: Int, top: Int, below: Int) {
  require frontiers.size == graph.size(),
    graph.dominates(top, below),
    is_settled(graph, frontiers, node, below)
  require every at, frontier in frontiers {
    if frontier.last() is some(last) and last == node {
      is_settled(graph, frontiers, node, graph.tree.parents[at])
    }
  }

  decreases below
  claim is_settled(graph, frontiers, node, top)

  if graph.strictly_dominates(below, node) {
    graph.dominance_is_transitive(top, below, node)
  } else if below != top {
    settled_goes_up(graph, frontiers, node, top, graph.tree.parents[below])
  }
}

// `found` has each successor of `source` that `top` doesn't strictly dominate.
spec fn has_exits_of(graph: Analysis, found: Set<u32>, top: Int, source: Int) -> Bool {
  every target: u32 {
    if graph.has_edge(source, target) { graph.strictly_dominates(top, target) or found.has(target) }
  }
}
