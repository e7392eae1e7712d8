// The cycles in a graph of numbered nodes. A back edge is one whose target dominates its source.
// Its target is a loop's header, and its source is one of that loop's latches.
part proofs/loops, proofs/regions

import ./analysis { Analysis }
import ./chains {
  chain_starts_inside, chain_stays_inside, chain_has_first_step, chains_join, has_chain,
  more_steps_keep_chain, step_is_chain,
}

// Returns the sources of the back edges into a node. It's a header if there are any.
pub fn latches(graph: Analysis, node: u32) -> List<u32> {
  require node < graph.size()
  claim every source: u32 {
    result.has(source) == is_loop_edge(graph, node, source, node)
  }

  claim result.is_empty() == not is_in_loop(graph, node, node) by {
    headers_have_latches(graph, node)
  }

  graph.predecessors.of(node).filter(source => graph.tree.contains(node, source))
}

// How the natural loops nest. Each list has an entry for each node.
pub type Nesting {
  // The header of the innermost loop that has the node, other than the node's own.
  pub readonly enclosing: List<u32?>,
  pub readonly is_header: List<Bool>,
  // How many loops have the node.
  pub readonly depths: List<Size>,
}
  claim @is_header.size == @enclosing.size and @depths.size == @enclosing.size
  claim every node, outer in @enclosing {
    if outer is some(header) {
      header < node
        and @is_header[header]
        and @depths[node] == @depths[header] + Int(@is_header[node])
    } else {
      @depths[node] == Int(@is_header[node])
    }
  }

pub fn nesting(graph: Analysis) -> Nesting {
  claim result.enclosing.size == graph.size()
  claim every node, is_header in result.is_header {
    is_header == is_in_loop(graph, u32(node), u32(node))
  }

  claim every header: u32, node: u32 {
    if header != node {
      encloses(result.enclosing, header, node) == is_in_loop(graph, header, node)
    }
  }

  enclosing = enclosing_headers(graph)

  // A header has a lower number than the nodes in its loop, so its depth is known before theirs.
  var depths = List<Size>(), is_header = List<Bool>()
  for node, outer in enclosing {
    invariant depths.size == node and is_header.size == node
    invariant every done in 0..node {
      is_header[done] == is_in_loop(graph, u32(done), u32(done))
        and depths[done] <= done + 1
        and depths[done]
          == Int(is_header[done]) + if enclosing[done] is some(header) { depths[header] } else { 0 }
    }

    is_header.push(not latches(graph, u32(node)).is_empty())
    depths.push((outer.map(header => depths[header]) else 0) + Int(is_header[node]))
  }

  Nesting { enclosing, is_header, depths }
}

fn enclosing_headers(graph: Analysis) -> List<u32?> {
  claim result.size == graph.size()
  claim every node, outer in result {
    if outer is some(header) { header < node and is_in_loop(graph, header, header) }
  }

  claim every header: u32, node: u32 {
    if header != node {
      encloses(result, header, node) == is_in_loop(graph, header, node)
    }
  }

  count = graph.size()
  var enclosing: List<u32?> = List.filled(count, none)

  // Inner loops have higher numbers, so they come first. Each is then merged into its header, which
  // is the only way into it, so that the loops around it don't have to walk through it again.
  var merged_into = graph.numbers()
  for header in reverse 0..count {
    // The loops that are done have only their own nodes, and all of those.
    invariant is_nested(graph, enclosing, header)
      and are_shortcuts(enclosing, merged_into)
      and is_closed(graph, enclosing, header, [])

    merge_loop(graph, u32(header), edit enclosing, edit merged_into)
  }

  prove every header: u32, node: u32 {
    if header != node {
      encloses(enclosing, header, node) == is_in_loop(graph, header, node)
    }
  } by {
    enclosed_is_in_loop(graph, enclosing, 0, header, node)
    loop_is_enclosed(graph, enclosing, header, node)
  }

  enclosing
}

// Walks backwards from the header's latches, and merges all that it meets into the header.
fn merge_loop(
  graph: Analysis,
  header: u32,
  edit enclosing: List<u32?>,
  edit merged_into: List<u32>,
) {
  proved require header < graph.size(), is_nested(graph, enclosing, header + 1)
  proved require are_shortcuts(enclosing, merged_into), is_closed(graph, enclosing, header + 1, [])
  claim is_nested(graph, enclosing, header) and are_shortcuts(enclosing, merged_into)
  claim is_closed(graph, enclosing, header, [])

  var pending = latches(graph, header)
  prove every source in pending { is_in_loop(graph, header, source) } by {
    loop_grows(graph, header, source, header)
  }

  // No node is merged twice.
  var merges_left: Size = graph.size()
  while pending.pop() is some(source) {
    invariant is_nested(graph, enclosing, header) and are_shortcuts(enclosing, merged_into)
    invariant is_closed(graph, enclosing, header, pending)
    invariant every waiting in pending { is_in_loop(graph, header, waiting) }
    invariant merges_left >= enclosing.count(outer => outer is none)
    decreases (merges_left, pending.size)

    proof loop_is_dominated(graph, header, source)
    node = representative(edit merged_into, source, proof_only(enclosing))
    if node == header { continue }

    proof outermost_is_in_loop(graph, enclosing, header, node, source)
    proof merging_keeps_enclosed(enclosing, node, header)
    spec before = enclosing
    spec rest = pending
    merges_left -= 1
    merged_into[node] = header
    enclosing[node] = header
    pending.extend(graph.predecessors.of(node))
    prove every waiting in graph.predecessors.of(node) { is_in_loop(graph, header, waiting) } by {
      loop_grows(graph, header, waiting, node)
    }

    prove encloses(enclosing, header, source) by {
      enclosing_is_transitive(enclosing, header, node, source)
    }
  }
}

// Follows a node's merges to their end, and halves the path for the next time.
fn representative(edit merged_into: [u32], node: u32, enclosing: ProofOnly<List<u32?>>) -> u32 {
  proved require node < merged_into.size, are_shortcuts(enclosing, merged_into)
  claim are_shortcuts(enclosing, merged_into)
  claim result < enclosing.size and enclosing[result] is none and encloses(enclosing, result, node)

  var at = node
  while merged_into[merged_into[at]] < at {
    decreases at

    above = merged_into[merged_into[at]]
    proof enclosing_is_transitive(enclosing, above, merged_into[at], at)
    merged_into[at] = above
    at = above
  }

  at
}

// Returns the groups of nodes that are still joined in cycles once the back edges are left out. It
// uses Kosaraju's algorithm for strongly connected components.
pub fn irreducible_regions(graph: Analysis) -> List<List<u32>> {
  claim are_regions(graph, result)
  claim every region in result { region.all_distinct(node => node) }
  claim every node: u32 {
    if are_tangled(graph, node, node) {
      any region in result { region.has(node) }
    }
  }

  count = graph.size()
  var regions = List<List<u32>>(), is_placed = List.filled(count, false), component = List<u32>()

  // The first search needn't leave out back edges, since they only lead to nodes that it has seen.
  Postorder { finished, starts } = postorder(graph)
  for turn, first in reverse finished {
    invariant is_placed.size == count
      and every later in turn..finished.size { is_placed[finished[later]] }
    invariant every region in regions {
      every node in region { node < count and is_placed[node] }
    }

    invariant every node: u32 {
      if node < count and is_placed[node] and are_tangled(graph, node, node) {
        any region in regions { region.has(node) }
      }
    }

    if is_placed[first] { continue }
    spec before = is_placed
    proof unplaced_are_closed(graph, finished, starts, is_placed, turn)
    place_component(graph, first, edit is_placed, edit component)
    proof component_is_region(graph, before, is_placed, component, first)
    if component.size > 1 { regions.push(component) }
  }

  regions
}

// Places `first`, and each unplaced node that gets to it without a back edge, and lists them.
fn place_component(
  graph: Analysis,
  first: u32,
  edit is_placed: List<Bool>,
  edit component: List<u32>,
) {
  proved require is_placed.size == graph.size(), first < graph.size(), not is_placed[first]
  proved require has_all_sources(graph, is_placed)
  claim is_component(graph, old is_placed, is_placed, component, first)
    and has_all_sources(graph, is_placed)
  claim component.all_distinct(node => node)

  is_placed[first] = true
  component.clear()
  component.push(first)

  // No node is placed twice.
  for done in 0..graph.size() {
    invariant is_component(graph, old is_placed, is_placed, component, first)
      and done <= component.size
    invariant every i in 0..done { has_sources(graph, is_placed, component[i]) }

    node = component.get(done) else break
    sources = graph.predecessors.of(node)
    for at, source in sources {
      invariant every i in 0..at { is_placed[sources[i]] or graph.dominates(node, sources[i]) }
      invariant component.size + is_placed.count(each => not each) <= graph.size()

      if is_placed[source] or graph.tree.contains(node, source) { continue }
      proof edge_leads_on(graph, source, node, first)
      is_placed[source] = true
      component.push(source)
    }
  }
}

// A node that a search is in the middle of, and the successors that it has yet to try.
type Visit { node: u32, rest: [u32] }

// The nodes in the order that a depth-first search finishes with them. For each node, `starts` has
// how many had been finished when the search got to it.
internal type Postorder { internal finished: List<u32>, starts: ProofOnly<List<Int>> }

internal fn postorder(graph: Analysis) -> Postorder {
  claim is_postorder(graph, result.finished, result.starts)

  var finished = List<u32>(), is_seen = List.filled(graph.size(), false)
  var path: List<Visit> = [Visit { node: 0, rest: graph.successors_of(0) }]
  is_seen[0] = true
  var unseen_count: Size = graph.size() - 1
  spec var starts = range_list(0, graph.size()).map(_ => 0)
  while path.pop() is some(Visit { node, rest }) {
    invariant is_seen.size == graph.size() and starts.size == graph.size() and is_seen[0]
    invariant unseen_count == is_seen.count(each => not each)
    invariant every each in finished { each < graph.size() and is_seen[each] }
    invariant every visit in path { visit.node < graph.size() and is_seen[visit.node] }
    invariant every each in 0..graph.size() {
      if is_seen[each] {
        0 <= starts[each] <= finished.size
          and is_seen[graph.tree.parents[each]]
          and (finished.has(u32(each)) or any visit in path { visit.node == each })
      }
    }

    // A node is only finished once the search has got to all of its successors.
    invariant every visit in path {
      every target: u32 {
        if visit.rest.has(target) {
          graph.has_edge(visit.node, target)
        } else {
          not graph.has_edge(visit.node, target) or is_seen[target]
        }
      }
    }

    invariant every turn, source in finished {
      every target: u32 {
        if graph.has_edge(source, target) { is_seen[target] and starts[target] <= turn }
      }
    }

    // What's finished while the search is in the middle of a node is below that node.
    invariant every turn, top in finished {
      every earlier in starts[top]..turn { is_below(graph, starts, top, finished[earlier]) }
    }

    invariant every visit in path {
      every turn in starts[visit.node]..finished.size {
        is_below(graph, starts, visit.node, finished[turn])
      }
    }

    invariant every j in 0..path.size, i in 0..j {
      is_below(graph, starts, path[i].node, path[j].node)
    }

    decreases (unseen_count, path.size)

    at = rest.find_where(each => not is_seen[each]) else {
      finished.push(node)
      continue
    }

    target = rest[at]
    path.push(Visit { node, rest: rest[at + 1..] })
    proof dominators_are_seen(graph, is_seen, target, node)
    proof dominators_are_seen(graph, is_seen, graph.tree.parents[target], node)
    proof graph.dominates_source(graph.tree.parents[target], node, target)
    prove every visit in path { leads_forward(graph, visit.node, target) } by {
      leads_on_by_edge(graph, visit.node, node, target)
    }

    spec starts = starts.with_item_at(target, finished.size)
    is_seen[target] = true
    unseen_count -= 1
    path.push(Visit { node: target, rest: graph.successors_of(target) })
  }

  prove every node in 0..graph.size() { is_seen[node] } by { all_are_seen(graph, is_seen, node) }
  Postorder { finished, starts: proof_only(starts) }
}

// Whether there's an edge from `source`, which `header` dominates, to `target`.
pub spec fn is_loop_edge(graph: Analysis, header: u32, source: u32, target: u32) -> Bool {
  graph.has_edge(source, target) and graph.dominates(header, source)
}

// Whether the node can get back to `header` through only nodes that `header` dominates.
pub spec fn is_in_loop(graph: Analysis, header: u32, node: u32) -> Bool {
  opaque

  has_chain((a, b) => is_loop_edge(graph, header, a, b), node, header)
}

// Whether going from `node` to its enclosing header, and so on, gets to `header`.
pub spec fn encloses(enclosing: [u32?], header: Int, node: Int) -> Bool {
  decreases max(node, 0)
  claim if result { header <= node }

  node == header
    or (0 <= node < enclosing.size
      and enclosing[node] is some(outer)
      and outer < node
      and encloses(enclosing, header, outer))
}

// Whether there's an edge from `source` to `target`, and it isn't a back edge.
pub spec fn is_forward_edge(graph: Analysis, source: u32, target: u32) -> Bool {
  graph.has_edge(source, target) and not graph.dominates(target, source)
}

pub spec fn leads_forward(graph: Analysis, start: u32, end: u32) -> Bool {
  opaque

  has_chain((a, b) => is_forward_edge(graph, a, b), start, end)
}

// Whether the two nodes are on a cycle that has no back edge.
pub spec fn are_tangled(graph: Analysis, a: u32, b: u32) -> Bool {
  leads_forward(graph, a, b) and leads_forward(graph, b, a)
}

// Each region has just the nodes that any one of them is tangled with, and no node is in two.
pub spec fn are_regions(graph: Analysis, regions: [List<u32>]) -> Bool {
  (every region in regions { is_region(graph, region) }) and every j in 0..regions.size, i in 0..j {
    every node in regions[i] { not regions[j].has(node) }
  }
}

pub spec fn is_region(graph: Analysis, region: [u32]) -> Bool {
  opaque

  region.size > 0 and every a in region {
    a < graph.size() and every b: u32 { region.has(b) == are_tangled(graph, a, b) }
  }
}
