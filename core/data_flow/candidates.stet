// Finds the nodes where a variable may have to merge, without a pass over the graph for each one.
import ../chains { chain_stays_inside }
import ../frontiers { frontier_has_merge_points, is_in_frontier, is_merge_point }
import ./live_range
import ./proofs/liveness { are_candidates }
import ./ranked_graph { RankedGraph }
import ./scope { Scope }
import ./sites { Sites }

// Returns nodes from the iterated frontier of the variable's writers, with all those from whose
// start it can be read before it's written.
internal fn find(ranked: RankedGraph, sites: Sites) -> Set<u32> {
  proved require sites.fits(ranked.graph.size())
  claim are_candidates(ranked.graph, sites, result)

  graph = ranked.graph
  writers = sites.last_writes.keys()
  in_scope = Scope.new(ranked, sites)
  var found = Set<u32>(), pending = copy writers

  // Frontiers can overlap so much that listing them all is quadratic. Once that has cost as much
  // as a pass over the graph would, the pass is made instead.
  pass_cost = graph.size() + graph.successors.edge_count()

  // There's no telling whether going back from the reads would be quicker. So that's tried whenever
  // the cost has grown fourfold, with a share of it, and neither way costs much more than the
  // other.
  allowance = 8 * (writers.size + sites.reads.size)
  var cost: Size = 0, next_try: Int = allowance
  while pending.pop() is some(top) {
    invariant every node in found { node < graph.size() and is_merge_point(graph, writers, node) }
    invariant every node in pending { writers.has(node) or found.has(node) }
    invariant every node: u32 {
      if writers.has(node) or found.has(node) {
        pending.has(node) or has_frontier_of(ranked, in_scope, found, node)
      }
    }

    decreases pass_cost - cost

    limit = next_try - cost
    listed = graph.successors.leaving_if_few(graph.tree, top, limit)
    cost += 1 + (listed?.size else limit)
    if cost >= pass_cost { return Set.of(frontiers.iterated(graph, writers)) }
    frontier = listed else {
      budget = allowance + cost / 8
      if live_range.merge_points(ranked, sites, budget) is some(nodes) { return nodes }
      next_try = 4 * cost
      pending.push(top)  // Its frontier was cut short.
      continue
    }

    proof frontiers.edges_leave_to_frontiers(graph)
    for done, node in frontier {
      invariant every each in found { each < graph.size() and is_merge_point(graph, writers, each) }
      invariant every each in pending { writers.has(each) or found.has(each) }
      invariant writers.has(top) or found.has(top)
      invariant every each: u32 {
        if writers.has(each) or found.has(each) {
          each == top or pending.has(each) or has_frontier_of(ranked, in_scope, found, each)
        }
      }

      invariant every i in 0..done {
        if in_scope.includes(ranked, frontier[i]) { found.has(frontier[i]) }
      }

      proof frontier_has_merge_points(graph, writers, top, node)
      if in_scope.has(ranked, node) and found.add(node) { pending.push(node) }
    }
  }

  proof in_scope.includes_live(ranked, sites)
  proof closed_is_complete(ranked, in_scope, writers, found)
  found
}

// `found` has all of the frontier of `top` that's in scope.
spec fn has_frontier_of(ranked: RankedGraph, in_scope: Scope, found: Set<u32>, top: u32) -> Bool {
  every node: u32 {
    if is_in_frontier(ranked.graph, top, node) and in_scope.includes(ranked, node) {
      found.has(node)
    }
  }
}

// A chain of frontiers that leaves the scope never comes back into it.
proof fn closed_is_complete(ranked: RankedGraph, in_scope: Scope, writers: [u32], found: Set<u32>) {
  require every top: u32 {
    if writers.has(top) or found.has(top) { has_frontier_of(ranked, in_scope, found, top) }
  }

  claim every node: u32 {
    if is_merge_point(ranked.graph, writers, node) and in_scope.includes(ranked, node) {
      found.has(node)
    }
  }

  prove every a: u32, b: u32 {
    if is_in_frontier(ranked.graph, a, b) and in_scope.includes(ranked, b) {
      in_scope.includes(ranked, a)
    }
  } by {
    in_scope.goes_back_from_frontier(ranked, a, b)
  }

  prove every start in writers {
    every node: u32 {
      if frontiers.has_frontier_chain(ranked.graph, start, node)
          and in_scope.includes(ranked, node) {
        found.has(node)
      }
    }
  } by {
    chain_stays_inside(
      (a, b) => is_in_frontier(ranked.graph, a, b),
      each => found.has(each) or not in_scope.includes(ranked, each),
      start,
      node,
    )
  }
}
