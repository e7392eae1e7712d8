// The cycles in a graph of numbered nodes. A back edge is one whose target dominates its source.
// Its target is a loop's header, and its source is one of that loop's latches.
part proofs/loops

import ./analysis { Analysis }
import ./chains {
  chain_starts_inside, chains_join, has_chain, more_steps_keep_chain, step_is_chain,
}

// Returns the sources of the back edges into a node. It's a header if there are any.
pub fn latches(graph: Analysis, node: u32) -> List<u32> {
  require node < graph.size()
  claim every source: u32 {
    result.has(source) == is_loop_edge(graph, node, source, node)
  }

  claim result.is_empty() == not is_in_loop(graph, node, node) by {
    headers_have_latches(graph, node)
  }

  graph.predecessors.of(node).filter(source => graph.tree.contains(node, source))
}

// Returns, for each node, the header of the innermost loop that has it, other than a loop that the
// node itself is the header of.
pub fn enclosing_headers(graph: Analysis) -> List<u32?> {
  claim result.size == graph.size()
  claim every node, outer in result {
    if outer is some(header) { header < node and is_in_loop(graph, header, header) }
  }

  claim every header: u32, node: u32 {
    if header != node {
      encloses(result, header, node) == is_in_loop(graph, header, node)
    }
  }

  count = graph.size()
  var enclosing: List<u32?> = List.filled(count, none)

  // Inner loops have higher numbers, so they come first. Each is then merged into its header, which
  // is the only way into it, so that the loops around it don't have to walk through it again.
  var merged_into = List.filled_by(count, node => u32(node))
  for header in reverse 0..count {
    invariant is_nested(graph, enclosing, header) and are_shortcuts(enclosing, merged_into)
    invariant is_closed(graph, enclosing, header, [])

    merge_loop(graph, u32(header), edit enclosing, edit merged_into)
  }

  prove every header: u32, node: u32 {
    if header != node {
      encloses(enclosing, header, node) == is_in_loop(graph, header, node)
    }
  } by {
    enclosed_is_in_loop(graph, enclosing, 0, header, node)
    loop_is_enclosed(graph, enclosing, header, node)
  }

  enclosing
}

// Walks backwards from the header's latches, and merges all that it meets into the header.
fn merge_loop(
  graph: Analysis,
  header: u32,
  edit enclosing: List<u32?>,
  edit merged_into: List<u32>,
) {
  proved require header < graph.size(), is_nested(graph, enclosing, header + 1)
  proved require are_shortcuts(enclosing, merged_into), is_closed(graph, enclosing, header + 1, [])
  claim is_nested(graph, enclosing, header) and are_shortcuts(enclosing, merged_into)
  claim is_closed(graph, enclosing, header, [])

  var pending = latches(graph, header)
  prove every source in pending { is_in_loop(graph, header, source) } by {
    loop_grows(graph, header, source, header)
  }

  while pending.pop() is some(source) {
    invariant is_nested(graph, enclosing, header) and are_shortcuts(enclosing, merged_into)
    invariant is_closed(graph, enclosing, header, pending)
    invariant every waiting in pending { is_in_loop(graph, header, waiting) }
    decreases (enclosing.count(outer => outer is none), pending.size)

    proof loop_is_dominated(graph, header, source)
    node = representative(edit merged_into, source, proof_only(enclosing))
    if node == header { continue }

    proof outermost_is_in_loop(graph, enclosing, header, node, source)
    proof merging_keeps_enclosed(enclosing, node, header)
    spec before = enclosing
    spec rest = pending
    merged_into[node] = header
    enclosing[node] = header
    pending.extend(graph.predecessors.of(node))
    prove every waiting in graph.predecessors.of(node) { is_in_loop(graph, header, waiting) } by {
      loop_grows(graph, header, waiting, node)
    }

    prove encloses(enclosing, header, source) by {
      enclosing_is_transitive(enclosing, header, node, source)
    }
  }
}

// Follows a node's merges to their end, and halves the path for the next time.
fn representative(edit merged_into: [u32], node: u32, enclosing: ProofOnly<List<u32?>>) -> u32 {
  proved require node < merged_into.size, are_shortcuts(enclosing, merged_into)
  claim are_shortcuts(enclosing, merged_into)
  claim result < enclosing.size and enclosing[result] is none and encloses(enclosing, result, node)

  var at = node
  while merged_into[at] != at {
    invariant are_shortcuts(enclosing, merged_into)
      and at < merged_into.size
      and encloses(enclosing, at, node)
    decreases at

    proof enclosing_is_transitive(enclosing, merged_into[merged_into[at]], merged_into[at], at)
    proof enclosing_is_transitive(enclosing, merged_into[merged_into[at]], at, node)
    merged_into[at] = merged_into[merged_into[at]]
    at = merged_into[at]
  }

  at
}

// Returns the groups of nodes that are still joined in cycles once the back edges are left out. It
// uses Kosaraju's algorithm for strongly connected components.
pub fn irreducible_regions(graph: Analysis) -> List<List<u32>> {
  count = graph.size()
  var regions = List<List<u32>>(), is_placed = List.filled(count, false), component = List<u32>()

  // The first search needn't leave out back edges, since they only lead to nodes that it has seen.
  for first in reverse postorder(graph) {
    if is_placed[first] { continue }
    is_placed[first] = true
    component.clear()
    component.push(first)

    var done = 0
    while component.get(done) is some(node) {
      done += 1
      for source in graph.predecessors.of(node) {
        if is_placed[source] or graph.tree.contains(node, source) { continue }
        is_placed[source] = true
        component.push(source)
      }
    }

    if component.size > 1 { regions.push(component) }
  }

  regions
}

// A node that a search is in the middle of, and the successors that it has yet to try.
type Visit { node: u32, rest: [u32] }

// Returns the nodes in the order that a depth-first search finishes with them.
fn postorder(graph: Analysis) -> List<u32> {
  var finished = List<u32>(), is_seen = List.filled(graph.size(), false)
  var path: List<Visit> = [Visit { node: 0, rest: graph.successors.of(0) }]
  is_seen[0] = true
  while path.pop() is some(Visit { node, rest }) {
    target = rest.first() else {
      finished.push(node)
      continue
    }

    path.push(Visit { node, rest: rest[1..] })
    if not is_seen[target] {
      is_seen[target] = true
      path.push(Visit { node: target, rest: graph.successors.of(target) })
    }
  }

  finished
}

// Whether there's an edge from `source`, which `header` dominates, to `target`.
pub spec fn is_loop_edge(graph: Analysis, header: u32, source: u32, target: u32) -> Bool {
  graph.has_edge(source, target) and graph.dominates(header, source)
}

// Whether the node can get back to `header` through only nodes that `header` dominates.
pub spec fn is_in_loop(graph: Analysis, header: u32, node: u32) -> Bool {
  opaque

  has_chain((a, b) => is_loop_edge(graph, header, a, b), node, header)
}

// Whether going from `node` to its enclosing header, and so on, gets to `header`.
pub spec fn encloses(enclosing: [u32?], header: Int, node: Int) -> Bool {
  decreases max(node, 0)
  claim if result { header <= node }

  node == header
    or (0 <= node < enclosing.size
      and enclosing[node] is some(outer)
      and outer < node
      and encloses(enclosing, header, outer))
}
