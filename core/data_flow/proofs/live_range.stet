// Why the edges of a variable's live range give all the merge points that are in it. Of the lemmas'
// terms, a definition is a node that writes the variable or has been found to merge it.
part of live_range

spec fn has_no_writer_below(graph: Analysis, sites: Sites, top: Int) -> Bool {
  every writer: u32 {
    not (sites.last_writes.has(writer) and graph.strictly_dominates(top, writer))
  }
}

spec fn has_edges_into(graph: Analysis, edges: [Edge<u32>], target: u32) -> Bool {
  every source: u32 {
    if graph.has_edge(source, target) { edges.has(Edge { node: target, predecessor: source }) }
  }
}

// They're edges of the graph, and include all those into a live merge point.
spec fn are_live_edges(graph: Analysis, sites: Sites, edges: [Edge<u32>]) -> Bool {
  (every edge in edges { graph.has_edge(edge.predecessor, edge.node) }) and every node: u32 {
    if is_live(graph, sites, node) and is_merge_point(graph, sites.last_writes.keys(), node) {
      has_edges_into(graph, edges, node)
    }
  }
}

// The search has gone back from `node`, either to its parent or along each of its edges.
spec fn is_followed(
  graph: Analysis,
  sites: Sites,
  nodes: Set<u32>,
  edges: [Edge<u32>],
  node: u32,
) -> Bool {
  skips_to_parent(graph, sites, nodes, node)
    or (has_edges_into(graph, edges, node) and every source: u32 {
      if is_clear_edge(graph, sites, source, node) { nodes.has(source) }
    })
}

spec fn skips_to_parent(graph: Analysis, sites: Sites, nodes: Set<u32>, node: u32) -> Bool {
  parent = graph.tree.parents.get(node) else return false
  node != 0
    and has_no_writer_below(graph, sites, parent)
    and (sites.last_writes.has(parent) or nodes.has(parent))
}

// The search has got to `node`, or has skipped over it.
spec fn is_passed(graph: Analysis, sites: Sites, nodes: Set<u32>, node: u32) -> Bool {
  nodes.has(node) or is_skipped(graph, sites, nodes, node)
}

spec fn is_skipped(graph: Analysis, sites: Sites, nodes: Set<u32>, node: u32) -> Bool {
  opaque

  any top: u32 {
    graph.strictly_dominates(top, node)
      and has_no_writer_below(graph, sites, top)
      and (sites.last_writes.has(top) or nodes.has(top))
  }
}

// Whether the edge's source is at or below a marked node, and its target isn't below that.
spec fn leaves_marked(graph: Analysis, marks: Marks, edge: Edge<u32>) -> Bool {
  opaque

  any top: u32 {
    marks.has(top)
      and graph.dominates(top, edge.predecessor)
      and not graph.strictly_dominates(top, edge.node)
  }
}

proof fn followed_are_live_edges(
  graph: Analysis,
  sites: Sites,
  nodes: Set<u32>,
  edges: [Edge<u32>],
) {
  require every node: u32 {
    if sites.reads_early(node) { nodes.has(node) }
  }

  require every edge in edges { graph.has_edge(edge.predecessor, edge.node) }
  require every node in nodes { is_followed(graph, sites, nodes, edges, node) }
  claim are_live_edges(graph, sites, edges)

  prove every node: u32 {
    if skips_to_parent(graph, sites, nodes, node) { is_skipped(graph, sites, nodes, node) }
  }

  prove every a: u32, b: u32 {
    if is_clear_edge(graph, sites, a, b) and is_skipped(graph, sites, nodes, b) {
      is_passed(graph, sites, nodes, a)
    }
  } by {
    prove every top: u32 {
      if graph.strictly_dominates(top, b) { graph.dominates(top, a) }
    } by {
      graph.dominates_source(top, a, b)
    }
  }

  live_are_inside(graph, sites, node => is_passed(graph, sites, nodes, node))
  prove every node: u32, top: u32 {
    if has_no_writer_below(graph, sites, top) and graph.strictly_dominates(top, node) {
      not is_merge_point(graph, sites.last_writes.keys(), node)
    }
  } by {
    merge_needs_writer_below(graph, sites, top, node)
  }
}

// A chain of frontiers never leads into what's below `top`.
proof fn merge_needs_writer_below(graph: Analysis, sites: Sites, top: u32, node: u32) {
  require has_no_writer_below(graph, sites, top), graph.strictly_dominates(top, node)
  claim not is_merge_point(graph, sites.last_writes.keys(), node)

  prove every a: u32, b: u32 {
    if is_in_frontier(graph, a, b) and graph.strictly_dominates(top, b) {
      graph.strictly_dominates(top, a)
    }
  } by {
    frontiers.frontier_comes_from_below(graph, top, a, b)
  }

  prove every start in sites.last_writes.keys() {
    not frontiers.has_frontier_chain(graph, start, node)
  } by {
    chain_stays_inside(
      (a, b) => is_in_frontier(graph, a, b),
      each => not graph.strictly_dominates(top, each),
      start,
      node,
    )
  }
}

proof fn ending_edge_merges(graph: Analysis, writers: [u32], definitions: Marks, edge: Edge<u32>) {
  require graph.has_edge(edge.predecessor, edge.node), leaves_marked(graph, definitions, edge)
  require every top: u32 {
    if definitions.has(top) { writers.has(top) or is_merge_point(graph, writers, top) }
  }

  claim is_merge_point(graph, writers, edge.node)

  prove every top: u32 {
    if definitions.has(top)
        and graph.dominates(top, edge.predecessor)
        and not graph.strictly_dominates(top, edge.node) {
      is_merge_point(graph, writers, edge.node)
    }
  } by {
    frontier_has_merge_points(graph, writers, top, edge.node)
  }
}

spec fn is_definition(sites: Sites, found: Set<u32>, node: u32) -> Bool {
  sites.last_writes.has(node) or found.has(node)
}

// `found` has each live node in the frontier of a definition.
spec fn is_closed(graph: Analysis, sites: Sites, found: Set<u32>) -> Bool {
  every top: u32, node: u32 {
    if is_definition(sites, found, top)
        and is_in_frontier(graph, top, node)
        and is_live(graph, sites, node) {
      found.has(node)
    }
  }
}

proof fn closed_edges_give_candidates(
  graph: Analysis,
  sites: Sites,
  edges: [Edge<u32>],
  definitions: Marks,
  found: Set<u32>,
) {
  spec writers = sites.last_writes.keys()

  require are_live_edges(graph, sites, edges)
  require every node: u32 { definitions.has(node) == is_definition(sites, found, node) }
  require every node in found { node < graph.size() and is_merge_point(graph, writers, node) }
  require every edge in edges {
    found.has(edge.node) or not leaves_marked(graph, definitions, edge)
  }

  claim are_candidates(graph, sites, found)

  prove every top: u32, node: u32 {
    if is_definition(sites, found, top)
        and is_in_frontier(graph, top, node)
        and is_live(graph, sites, node) {
      found.has(node)
    }
  } by {
    frontier_has_merge_points(graph, writers, top, node)
  }

  // A chain of frontiers may pass through nodes that aren't live, but adds nothing by doing so.
  prove every a: u32, b: u32 {
    if is_in_frontier(graph, a, b) and is_live(graph, sites, b) and not is_live(graph, sites, a) {
      found.has(b)
    }
  } by {
    dead_frontier_is_found(graph, sites, found, a, b)
  }

  prove every start in writers {
    every node: u32 {
      if frontiers.has_frontier_chain(graph, start, node) and is_live(graph, sites, node) {
        found.has(node)
      }
    }
  } by {
    chain_stays_inside(
      (a, b) => is_in_frontier(graph, a, b),
      each => found.has(each) or not is_live(graph, sites, each),
      start,
      node,
    )
  }
}

// A live node in the frontier of one that isn't live is also in that of a definition.
proof fn dead_frontier_is_found(
  graph: Analysis,
  sites: Sites,
  found: Set<u32>,
  top: u32,
  node: u32,
) {
  require is_closed(graph, sites, found), is_in_frontier(graph, top, node)
  require is_live(graph, sites, node), not is_live(graph, sites, top)
  claim found.has(node)

  prove every source in 0..graph.size() {
    if graph.has_edge(source, node) and graph.dominates(top, source) { found.has(node) }
  } by {
    definition_is_between(graph, sites, found, top, u32(source), node)
    prove every between: u32 {
      if is_between(graph, sites, found, top, between, source) { found.has(node) }
    } by {
      graph.dominance_is_transitive(top, between, node)
    }
  }
}

spec fn is_between(
  graph: Analysis,
  sites: Sites,
  found: Set<u32>,
  top: Int,
  node: u32,
  bottom: Int,
) -> Bool {
  is_definition(sites, found, node) and graph.dominates(top, node) and graph.dominates(node, bottom)
}

// If the variable is live at the end of `source`, and isn't at the start of `top`, there's a
// definition on the way down the tree from one to the other.
proof fn definition_is_between(
  graph: Analysis,
  sites: Sites,
  found: Set<u32>,
  top: u32,
  source: u32,
  target: u32,
) {
  require is_closed(graph, sites, found), graph.dominates(top, source)
  require graph.has_edge(source, target), is_live(graph, sites, target)
  require not is_live(graph, sites, top)
  decreases source
  claim any node: u32 { is_between(graph, sites, found, top, node, source) }

  liveness_goes_back(graph, sites, source, target)

  // A live node that isn't a definition is in the frontier of none, so one that's above an earlier
  // predecessor is above the node too.
  if not is_definition(sites, found, source) {
    prove every earlier in 0..source {
      if graph.has_edge(earlier, source) {
        any node: u32 { is_between(graph, sites, found, top, node, source) }
      }
    } by {
      graph.dominates_source(top, earlier, source)
      definition_is_between(graph, sites, found, top, u32(earlier), source)
    }
  }
}
