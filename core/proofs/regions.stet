// Why Kosaraju's algorithm finds the irreducible regions.
//
// A component has the unplaced nodes that lead to its first one, which is the last of them that the
// search finished. So they were all finished while the search was in the middle of that node, which
// therefore leads back to them.
part of cycles

proof fn leads_on(graph: Analysis, a: u32, b: u32, c: u32) {
  claim if leads_forward(graph, a, b) and leads_forward(graph, b, c) { leads_forward(graph, a, c) }

  chains_join((source, target) => is_forward_edge(graph, source, target), a, b, c)
}

proof fn edge_leads_on(graph: Analysis, a: u32, b: u32, c: u32) {
  require is_forward_edge(graph, a, b), b == c or leads_forward(graph, b, c)
  claim leads_forward(graph, a, c)

  step_is_chain((source, target) => is_forward_edge(graph, source, target), a, b)
  leads_on(graph, a, b, c)
}

proof fn leads_on_by_edge(graph: Analysis, a: u32, b: u32, c: u32) {
  require a == b or leads_forward(graph, a, b), is_forward_edge(graph, b, c)
  claim leads_forward(graph, a, c)

  edge_leads_on(graph, b, c, c)
  leads_on(graph, a, b, c)
}

// The search got to `node` from `top`.
spec fn is_below(graph: Analysis, starts: [Int], top: u32, node: u32) -> Bool {
  top < starts.size
    and node < starts.size
    and starts[top] <= starts[node]
    and leads_forward(graph, top, node)
}

spec fn is_postorder(graph: Analysis, finished: [u32], starts: [Int]) -> Bool {
  starts.size == graph.size()
    and (every start in starts { start >= 0 })
    and (every node in finished { node < graph.size() })
    and (every node in 0..graph.size() { finished.has(u32(node)) })
    and (every turn, source in finished {
      every target: u32 {
        if graph.has_edge(source, target) { starts[target] <= turn }
      }
    })
    and every turn, top in finished {
      every earlier in starts[top]..turn { is_below(graph, starts, top, finished[earlier]) }
    }
}

proof fn dominators_are_seen(graph: Analysis, is_seen: [Bool], top: Int, node: Int) {
  require is_seen.size == graph.size(), 0 <= node < graph.size(), is_seen[node]
  require every each in 0..graph.size() {
    if is_seen[each] { is_seen[graph.tree.parents[each]] }
  }

  decreases node
  claim if graph.dominates(top, node) { is_seen[top] }

  if graph.strictly_dominates(top, node) {
    dominators_are_seen(graph, is_seen, top, graph.tree.parents[node])
  }
}

proof fn all_are_seen(graph: Analysis, is_seen: [Bool], node: Int) {
  require is_seen.size == graph.size(), 0 <= node < graph.size(), is_seen[0]
  require every source in 0..graph.size(), target in 0..graph.size() {
    if is_seen[source] and graph.has_edge(source, target) { is_seen[target] }
  }

  decreases node
  claim is_seen[node]

  if node > 0 {
    prove every source in 0..node { is_seen[source] } by { all_are_seen(graph, is_seen, source) }
  }
}

// The source of each forward edge into `node` is placed.
spec fn has_sources(graph: Analysis, is_placed: [Bool], node: u32) -> Bool {
  every source: u32 {
    if is_forward_edge(graph, source, node) { source < is_placed.size and is_placed[source] }
  }
}

spec fn has_all_sources(graph: Analysis, is_placed: [Bool]) -> Bool {
  every node: u32 {
    if node < is_placed.size and is_placed[node] { has_sources(graph, is_placed, node) }
  }
}

// Whatever leads to a placed node is placed.
proof fn leads_to_placed(graph: Analysis, is_placed: [Bool], start: u32, end: u32) {
  require has_all_sources(graph, is_placed), end < is_placed.size
  claim if is_placed[end] and leads_forward(graph, start, end) {
    start < is_placed.size and is_placed[start]
  }

  if is_placed[end] {
    chain_starts_inside(
      (a, b) => is_forward_edge(graph, a, b),
      each => each < is_placed.size and is_placed[each],
      start,
      end,
    )
  }
}

// `component` lists the nodes that have been placed since `before`, which all lead to `first`.
spec fn is_component(
  graph: Analysis,
  before: [Bool],
  is_placed: [Bool],
  component: [u32],
  first: u32,
) -> Bool {
  before.size == graph.size()
    and is_placed.size == graph.size()
    and component.size > 0
    and component[0] == first
    and (every node in component { node < graph.size() and not before[node] })
    and (every i in 1..component.size {
      component[i] != first and leads_forward(graph, component[i], first)
    })
    and every node in 0..graph.size() {
      is_placed[node] == (before[node] or component.has(u32(node)))
    }
}

// `first` leads to each other unplaced node that leads to it.
spec fn leads_back(graph: Analysis, is_placed: [Bool], first: u32) -> Bool {
  every node: u32 {
    if node < is_placed.size
        and not is_placed[node]
        and node != first
        and leads_forward(graph, node, first) {
      leads_forward(graph, first, node)
    }
  }
}

proof fn unplaced_are_closed(
  graph: Analysis,
  finished: [u32],
  starts: [Int],
  is_placed: [Bool],
  turn: Int,
) {
  require is_postorder(graph, finished, starts),
    0 <= turn < finished.size,
    is_placed.size == graph.size()
  require has_all_sources(graph, is_placed)
  require every later in turn + 1..finished.size { is_placed[finished[later]] }
  claim leads_back(graph, is_placed, finished[turn])

  first = finished[turn]

  // This is why Kosaraju's order works: an unplaced source was finished while the search was in the
  // middle of `first`.
  prove every source: u32, target: u32 {
    if is_placed_or_below(graph, starts, is_placed, first, target)
        and is_forward_edge(graph, source, target) {
      is_placed_or_below(graph, starts, is_placed, first, source)
    }
  } by {
    // An unplaced source was finished while the search was in the middle of `first`.
    if finished.find(source) is some(earlier) and earlier < turn and not is_placed[source] {
      prove starts[first] <= starts[target] <= earlier
      prove is_below(graph, starts, first, finished[earlier])
    }
  }

  prove every node: u32 {
    if leads_forward(graph, node, first) {
      is_placed_or_below(graph, starts, is_placed, first, node)
    }
  } by {
    chain_starts_inside(
      (a, b) => is_forward_edge(graph, a, b),
      each => is_placed_or_below(graph, starts, is_placed, first, each),
      node,
      first,
    )
  }
}

spec fn is_placed_or_below(
  graph: Analysis,
  starts: [Int],
  is_placed: [Bool],
  first: u32,
  node: u32,
) -> Bool {
  node == first
    or (node < is_placed.size and is_placed[node])
    or is_below(graph, starts, first, node)
}

proof fn component_is_region(
  graph: Analysis,
  before: [Bool],
  is_placed: [Bool],
  component: [u32],
  first: u32,
) {
  require is_component(graph, before, is_placed, component, first), leads_back(graph, before, first)
  require has_all_sources(graph, before), has_all_sources(graph, is_placed)
  claim if component.size > 1 {
    is_region(graph, component)
  } else {
    not are_tangled(graph, first, first)
  }

  prove every a in component {
    every b: u32 {
      if are_tangled(graph, a, b) { component.has(b) }
    }
  } by {
    leads_to_placed(graph, is_placed, b, a)
  }

  if component.size > 1 {
    leads_on(graph, first, component[1], first)
  } else if leads_forward(graph, first, first) {
    tangled_has_company(graph, first)
  }
}

// An edge from a node to itself is a back edge, so a cycle without one has another node.
proof fn tangled_has_company(graph: Analysis, node: u32) {
  require leads_forward(graph, node, node)
  claim any other: u32 { other != node and are_tangled(graph, node, other) }

  chain_has_first_step((a, b) => is_forward_edge(graph, a, b), node, node)
  prove every other: u32 {
    if is_forward_edge(graph, node, other) { other != node and leads_forward(graph, node, other) }
  } by {
    edge_leads_on(graph, node, other, other)
  }
}

pub proof fn cycles_are_loops_or_tangles(graph: Analysis, node: u32) {
  claim has_chain((a, b) => graph.has_edge(a, b), node, node)
    == (are_tangled(graph, node, node) or any header: u32 { is_in_loop(graph, header, node) })

  prove every header: u32 {
    if is_in_loop(graph, header, node) { has_chain((a, b) => graph.has_edge(a, b), node, node) }
  } by {
    if header != node {
      dominator_leads_down(graph, header, header, node)
      chains_join((a, b) => is_loop_edge(graph, header, a, b), node, header, node)
    }
  }

  if every header: u32 { not is_in_loop(graph, header, node) } {
    prove every source: u32, target: u32 {
      if (source == node or needs_no_back_edge(graph, node, source))
          and graph.has_edge(source, target) {
        needs_no_back_edge(graph, node, target)
      }
    } by {
      back_edge_is_needless(graph, node, source, target)
    }

    chain_stays_inside(
      (a, b) => graph.has_edge(a, b),
      each => needs_no_back_edge(graph, node, each),
      node,
      node,
    )
  }
}

// `start` gets to `end` without a back edge, and to each dominator of `end` too, unless it has a
// way to `end` that never leaves what that one dominates.
spec fn needs_no_back_edge(graph: Analysis, start: u32, end: u32) -> Bool {
  leads_forward(graph, start, end) and every top: u32 {
    if graph.dominates(top, end) {
      leads_forward(graph, start, top)
        or has_chain((a, b) => is_loop_edge(graph, top, a, b), start, end)
    }
  }
}

// From a node that's in no loop, a back edge only leads to where the way has already been.
proof fn back_edge_is_needless(graph: Analysis, start: u32, source: u32, target: u32) {
  require every header: u32 { not is_in_loop(graph, header, start) }
  require source == start or needs_no_back_edge(graph, start, source),
    graph.has_edge(source, target)
  claim needs_no_back_edge(graph, start, target)

  prove every top: u32 {
    if graph.dominates(top, source) {
      leads_forward(graph, start, top)
        or has_chain((a, b) => is_loop_edge(graph, top, a, b), start, target)
    }
  } by {
    step_is_chain((a, b) => is_loop_edge(graph, top, a, b), source, target)
    chains_join((a, b) => is_loop_edge(graph, top, a, b), start, source, target)
  }

  if not graph.dominates(target, source) { leads_on_by_edge(graph, start, source, target) }
  prove every top: u32 {
    if graph.strictly_dominates(top, target) { graph.dominates(top, source) }
  } by {
    graph.dominates_source(top, source, target)
  }
}
