// Finds the nodes where a variable may have to merge, without a pass over the graph for each one.
import ./sites { Sites }
import ../analysis { Analysis }
import ../chains { chain_stays_inside }
import ./variable_flow { are_predecessors }
import ../frontiers { frontier_has_merge_points, is_in_frontier, is_merge_point }
import ./live_range
import ./proofs/liveness { is_live }
import ./scope { Scope, are_ranks }

// Returns nodes from the iterated frontier of the variable's writers, with all those from whose
// start it can be read before it's written.
internal fn find(
  graph: Analysis,
  predecessors: [List<u32>],
  ranks: [Size],
  sites: Sites,
) -> Set<u32> {
  proved require are_predecessors(graph, predecessors)
  proved require are_ranks(graph, ranks), sites.fits(graph.size())
  claim are_candidates(graph, sites, result)

  writers = sites.last_writes.keys()
  in_scope = Scope.new(graph, ranks, sites)
  var found = Set<u32>(), pending = copy writers

  // Frontiers can overlap so much that listing them all is quadratic. Once that has cost as much
  // as a pass over the graph would, the pass is made instead.
  pass_cost = graph.size() + graph.successors.edge_count()

  // There's no telling whether going back from the reads would be quicker. So that's tried whenever
  // the cost has grown fourfold, with a share of it, and neither way costs much more than the
  // other.
  allowance = 8 * (writers.size + sites.reads.size)
  var cost: Size = 0, next_try: Int = allowance
  while pending.pop() is some(top) {
    invariant every node in found { node < graph.size() and is_merge_point(graph, writers, node) }
    invariant every node in pending { writers.has(node) or found.has(node) }
    invariant every node: u32 {
      if writers.has(node) or found.has(node) {
        pending.has(node) or has_frontier_of(graph, ranks, in_scope, found, node)
      }
    }

    decreases pass_cost - cost

    limit = next_try - cost
    listed = graph.successors.leaving_if_few(graph.tree, top, limit)
    cost += 1 + (listed?.size else limit)
    if cost >= pass_cost { return Set.of(frontiers.iterated(graph, writers)) }
    frontier = listed else {
      budget = allowance + cost / 8
      if live_range.merge_points(graph, predecessors, sites, budget) is some(nodes) { return nodes }
      next_try = 4 * cost
      pending.push(top)  // Its frontier was cut short.
      continue
    }

    proof frontiers.edges_leave_to_frontiers(graph)
    for done, node in frontier {
      invariant every each in found { each < graph.size() and is_merge_point(graph, writers, each) }
      invariant every each in pending { writers.has(each) or found.has(each) }
      invariant writers.has(top) or found.has(top)
      invariant every each: u32 {
        if writers.has(each) or found.has(each) {
          each == top or pending.has(each) or has_frontier_of(graph, ranks, in_scope, found, each)
        }
      }

      invariant every i in 0..done {
        if in_scope.includes(graph, ranks, frontier[i]) { found.has(frontier[i]) }
      }

      proof frontier_has_merge_points(graph, writers, top, node)
      if in_scope.has(graph, ranks, node) and found.add(node) { pending.push(node) }
    }
  }

  proof in_scope.includes_live(graph, ranks, sites)
  proof closed_is_complete(graph, ranks, in_scope, writers, found)
  found
}

pub spec fn are_candidates(graph: Analysis, sites: Sites, nodes: Set<u32>) -> Bool {
  opaque

  writers = sites.last_writes.keys()
  (every node in nodes { node < graph.size() and is_merge_point(graph, writers, node) })
    and every node: u32 {
      if is_merge_point(graph, writers, node) and is_live(graph, sites, node) { nodes.has(node) }
    }
}

// `found` has all of the frontier of `top` that's in scope.
spec fn has_frontier_of(
  graph: Analysis,
  ranks: [Size],
  in_scope: Scope,
  found: Set<u32>,
  top: u32,
) -> Bool {
  every node: u32 {
    if is_in_frontier(graph, top, node) and in_scope.includes(graph, ranks, node) {
      found.has(node)
    }
  }
}

// A chain of frontiers that leaves the scope never comes back into it.
proof fn closed_is_complete(
  graph: Analysis,
  ranks: [Size],
  in_scope: Scope,
  writers: [u32],
  found: Set<u32>,
) {
  require are_ranks(graph, ranks),
    every top: u32 {
      if writers.has(top) or found.has(top) { has_frontier_of(graph, ranks, in_scope, found, top) }
    }

  claim every node: u32 {
    if is_merge_point(graph, writers, node) and in_scope.includes(graph, ranks, node) {
      found.has(node)
    }
  }

  prove every a: u32, b: u32 {
    if is_in_frontier(graph, a, b) and in_scope.includes(graph, ranks, b) {
      in_scope.includes(graph, ranks, a)
    }
  } by {
    in_scope.goes_back_from_frontier(graph, ranks, a, b)
  }

  prove every start in writers {
    every node: u32 {
      if frontiers.has_frontier_chain(graph, start, node)
          and in_scope.includes(graph, ranks, node) {
        found.has(node)
      }
    }
  } by {
    chain_stays_inside(
      (a, b) => is_in_frontier(graph, a, b),
      each => found.has(each) or not in_scope.includes(graph, ranks, each),
      start,
      node,
    )
  }
}
