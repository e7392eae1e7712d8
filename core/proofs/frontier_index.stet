// Why the edges whose keys are before a subtree give just its frontier.
part of frontier_index

// Whether this is the index of that graph.
pub spec fn FrontierIndex.is_of(self, graph: Analysis) -> Bool {
  opaque

  @keys.keys() == @edges.map(edge => edge.key)
    and are_sorted_edges(graph, @edges)
    and every source in 0..graph.size(), target in 0..graph.size() {
      if graph.has_edge(source, target) {
        is_covered(graph, @edges, target, graph.tree.start_of(source))
      }
    }
}

spec fn start_of_parent(graph: Analysis, node: Int) -> Int {
  if 0 < node < graph.size() { graph.tree.start_of(graph.tree.parents[node]) } else { -1 }
}

// Whether the edge starts in a run, and its key is before that run.
spec fn Exit.leaves(self, start: Int, end: Int) -> Bool { @key < start <= @position < end }

spec fn Exit.is_real(self, graph: Analysis) -> Bool {
  opaque

  @key >= start_of_parent(graph, @target) and any source in 0..graph.size() {
    graph.has_edge(source, @target) and graph.tree.start_of(source) == @position
  }
}

spec fn are_sorted_edges(graph: Analysis, edges: [Exit]) -> Bool {
  (every edge in edges { edge.is_real(graph) })
    and every j in 0..edges.size, i in 0..j { edges[i].position <= edges[j].position }
}

spec fn has_leaving_edge(edges: [Exit], target: Int, start: Int, last: Int) -> Bool {
  opaque

  any edge in edges { edge.target == target and edge.leaves(start, last + 1) }
}

// An edge to `target` leaves each run that starts after the target's parent and ends with `last`.
spec fn is_covered(graph: Analysis, edges: [Exit], target: Int, last: Int) -> Bool {
  opaque

  every start in start_of_parent(graph, target) + 1..last + 1 {
    has_leaving_edge(edges, target, start, last)
  }
}

// The edges so far start at or before `position`, and `latest` has each target's next key.
spec fn are_listed(graph: Analysis, edges: [Exit], latest: [Int], position: Int) -> Bool {
  are_sorted_edges(graph, edges)
    and (every edge in edges { edge.position <= position })
    and latest.size == graph.size()
    and every target, key in latest {
      key == start_of_parent(graph, target)
        or (start_of_parent(graph, target) <= key <= position
          and is_covered(graph, edges, target, key))
    }
}

proof fn listing_covers(graph: Analysis, edges: [Exit], latest: [Int], source: Int, edge: Exit) {
  require are_listed(graph, edges, latest, edge.position), graph.has_edge(source, edge.target)
  require edge.key == latest[edge.target], edge.position == graph.tree.start_of(source)
  claim edge.is_real(graph) and start_of_parent(graph, edge.target) <= edge.position
  claim is_covered(graph, edges + [edge], edge.target, edge.position)
  claim every target: Int, last: Int {
    if is_covered(graph, edges, target, last) { is_covered(graph, edges + [edge], target, last) }
  }

  if edge.target > 0 {
    graph.tree.run_is_subtree(graph.tree.parents[edge.target], source)
  }

  // A run that has the previous edge to the target is left by that one, and a later run by this.
  prove every start in start_of_parent(graph, edge.target) + 1..edge.position + 1 {
    has_leaving_edge(edges + [edge], edge.target, start, edge.position)
  } by {
    if start <= edge.key {
      prove has_leaving_edge(edges, edge.target, start, edge.key)
    } else {
      prove (edges + [edge])[edges.size].leaves(start, edge.position + 1)
    }
  }
}

// An edge that starts under `top` stays strictly under it, unless its target's parent is before it.
proof fn parent_decides(graph: Analysis, top: Int, source: Int, target: Int) {
  require 0 <= top, graph.has_edge(source, target), graph.dominates(top, source)
  claim graph.strictly_dominates(top, target)
    == (graph.tree.start_of(top) <= start_of_parent(graph, target))

  if target > 0 {
    graph.tree.ancestors_are_in_order(top, graph.tree.parents[target], source)
  }
}

proof fn FrontierIndex.leaving_edges_give_frontier(self, graph: Analysis, top: Int) {
  spec start = graph.tree.start_of(top)
  spec end = graph.tree.end_of(top)

  require @is_of(graph), 0 <= top < graph.size()

  claim every edge in @edges {
    if edge.leaves(start, end) { is_in_frontier(graph, top, edge.target) }
  } by {
    prove every source in 0..graph.size() {
      if edge.leaves(start, end)
          and graph.has_edge(source, edge.target)
          and graph.tree.start_of(source) == edge.position {
        is_in_frontier(graph, top, edge.target)
      }
    } by {
      graph.tree.run_is_subtree(top, source)
      parent_decides(graph, top, source, edge.target)
    }
  }

  claim every node: u32 {
    if is_in_frontier(graph, top, node) { has_leaving_edge(@edges, node, start, end - 1) }
  } by {
    prove every source in 0..graph.size() {
      if is_in_frontier(graph, top, node)
          and graph.has_edge(source, node)
          and graph.dominates(top, source) {
        has_leaving_edge(@edges, node, start, end - 1)
      }
    } by {
      prove has_leaving_edge(@edges, node, start, graph.tree.start_of(source))
    }
  }
}
