// Why the merges find just the nodes of each natural loop.
//
// Nothing is added that shouldn't be, since each merged node has a way back to its header. Nothing
// is missed, since a loop ends up with its latches, and with the predecessors of all that it has.
part of cycles

// Each merge so far is into a loop that has the node, and whose header is `first` or later.
spec fn is_nested(graph: Analysis, enclosing: [u32?], first: Int) -> Bool {
  enclosing.size == graph.size() and every node, outer in enclosing {
    if outer is some(header) {
      first <= header < node
        and is_in_loop(graph, header, u32(node))
        and is_in_loop(graph, header, header)
    }
  }
}

// A merged node's entry is one of the headers around it, and any other node's is itself.
spec fn are_shortcuts(enclosing: [u32?], merged_into: [u32]) -> Bool {
  merged_into.size == enclosing.size and every node, target in merged_into {
    (target == node) == (enclosing[node] is none) and encloses(enclosing, target, node)
  }
}

// The loops from `first` on have their latches, and the predecessors of the nodes that were merged
// into them, except that those of `first` itself may be pending.
spec fn is_closed(graph: Analysis, enclosing: [u32?], first: Int, pending: [u32]) -> Bool {
  every header: u32, source: u32, target: u32 {
    if header >= first
        and graph.has_edge(source, target)
        and target < enclosing.size
        and (enclosing[target] == header
          or (target == header and graph.dominates(header, source))) {
      encloses(enclosing, header, source) or (header == first and pending.has(source))
    }
  }
}

pub proof fn enclosing_is_transitive(enclosing: [u32?], a: Int, b: Int, c: Int) {
  decreases max(c, 0)
  claim if encloses(enclosing, a, b) and encloses(enclosing, b, c) { encloses(enclosing, a, c) }

  if b != c and encloses(enclosing, b, c) and enclosing[c] is some(outer) {
    enclosing_is_transitive(enclosing, a, b, outer)
  }
}

proof fn merging_keeps_enclosed(enclosing: [u32?], node: u32, header: u32) {
  require node < enclosing.size, enclosing[node] is none
  claim every a in 0..enclosing.size, b in 0..enclosing.size {
    if encloses(enclosing, a, b) { encloses(enclosing.with_item_at(node, header), a, b) }
  }
}

pub proof fn loop_is_dominated(graph: Analysis, header: u32, node: u32) {
  claim if is_in_loop(graph, header, node) { node < graph.size() and graph.dominates(header, node) }
}

// A loop has its latches, and the predecessors of each of its nodes but the header.
pub proof fn loop_grows(graph: Analysis, header: u32, source: u32, target: u32) {
  require graph.has_edge(source, target)
  require if target == header {
    graph.dominates(header, source)
  } else {
    is_in_loop(graph, header, target)
  }

  claim is_in_loop(graph, header, source)

  graph.dominates_source(header, source, target)
  step_is_chain((a, b) => is_loop_edge(graph, header, a, b), source, target)
  chains_join((a, b) => is_loop_edge(graph, header, a, b), source, target, header)
}

// There's a way from a node to each that it dominates, which stays among those.
proof fn dominator_leads_down(graph: Analysis, header: u32, top: u32, node: u32) {
  require graph.dominates(header, top), graph.strictly_dominates(top, node)
  decreases node
  claim has_chain((a, b) => is_loop_edge(graph, header, a, b), top, node)

  prove every source in 0..node {
    if graph.has_edge(source, node) {
      has_chain((a, b) => is_loop_edge(graph, header, a, b), top, node)
    }
  } by {
    graph.dominates_source(top, source, node)
    graph.dominance_is_transitive(header, top, source)
    step_is_chain((a, b) => is_loop_edge(graph, header, a, b), u32(source), node)
    if source != top {
      dominator_leads_down(graph, header, top, u32(source))
      chains_join((a, b) => is_loop_edge(graph, header, a, b), top, u32(source), node)
    }
  }
}

// A loop has each node between its header and one of its nodes in the dominator tree.
pub proof fn loop_has_dominator(graph: Analysis, header: u32, top: u32, node: u32) {
  require is_in_loop(graph, header, node), graph.dominates(header, top), graph.dominates(top, node)
  claim is_in_loop(graph, header, top)

  if top != node {
    dominator_leads_down(graph, header, top, node)
    chains_join((a, b) => is_loop_edge(graph, header, a, b), top, node, header)
  }
}

proof fn headers_have_latches(graph: Analysis, header: u32) {
  claim is_in_loop(graph, header, header)
    == any source: u32 { is_loop_edge(graph, header, source, header) }

  prove every source: u32 {
    if is_loop_edge(graph, header, source, header) { is_in_loop(graph, header, header) }
  } by {
    loop_has_dominator(graph, header, header, source)
  }
}

proof fn enclosed_is_in_loop(
  graph: Analysis,
  enclosing: [u32?],
  first: Int,
  header: u32,
  node: u32,
) {
  require is_nested(graph, enclosing, first)
  decreases node
  claim if header != node and encloses(enclosing, header, node) {
    header >= first and is_in_loop(graph, header, node)
  }

  if header != node
      and encloses(enclosing, header, node)
      and enclosing[node] is some(inner)
      and inner != header {
    enclosed_is_in_loop(graph, enclosing, first, header, inner)
    loops_nest(graph, header, inner, node)
  }
}

proof fn loops_nest(graph: Analysis, outer: u32, inner: u32, node: u32) {
  require is_in_loop(graph, outer, inner), is_in_loop(graph, inner, node)
  claim is_in_loop(graph, outer, node)

  prove every source: u32 {
    if graph.dominates(inner, source) { graph.dominates(outer, source) }
  } by {
    graph.dominance_is_transitive(outer, inner, source)
  }

  // So the way to the inner header stays inside the outer loop.
  more_steps_keep_chain(
    (a, b) => is_loop_edge(graph, inner, a, b),
    (a, b) => is_loop_edge(graph, outer, a, b),
    node,
    inner,
  )
  chains_join((a, b) => is_loop_edge(graph, outer, a, b), node, inner, outer)
}

// A loop that has a node also has the outermost header that the node has been merged into.
proof fn outermost_is_in_loop(
  graph: Analysis,
  enclosing: [u32?],
  header: u32,
  top: u32,
  node: u32,
) {
  require is_nested(graph, enclosing, header),
    encloses(enclosing, top, node),
    is_in_loop(graph, header, node)
  claim header <= top and is_in_loop(graph, header, top) and is_in_loop(graph, header, header)

  enclosed_is_in_loop(graph, enclosing, header, top, node)
  graph.dominators_are_in_line(header, top, node)
  loop_has_dominator(graph, header, top, node)
}

proof fn loop_is_enclosed(graph: Analysis, enclosing: [u32?], header: u32, node: u32) {
  require enclosing.size == graph.size(), is_closed(graph, enclosing, 0, [])
  claim if is_in_loop(graph, header, node) { encloses(enclosing, header, node) }

  prove every source: u32, target: u32 {
    if encloses(enclosing, header, target) and is_loop_edge(graph, header, source, target) {
      encloses(enclosing, header, source)
    }
  } by {
    if target != header and enclosing[target] is some(inner) {
      enclosing_is_transitive(enclosing, header, inner, source)
    }
  }

  chain_starts_inside(
    (a, b) => is_loop_edge(graph, header, a, b),
    each => encloses(enclosing, header, each),
    node,
    header,
  )
}
