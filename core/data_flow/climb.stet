// Finds where a variable may have to merge by climbing from its writes: it lists their frontiers,
// then the frontiers of what's in those, and so on. It goes no further from a node that's outside
// the variable's scope. It can be stopped, and resumed later.
part proofs/climb

import ../chains { chain_stays_inside }
import ../frontiers { frontier_has_merge_points, is_in_frontier, is_merge_point }
import ./proofs/liveness { are_candidates }
import ./ranked_graph { RankedGraph }
import ./scope { Scope }
import ./sites { Sites }

pub type Climb {
  scope: Scope,
  found: Set<u32>,
  // The nodes whose frontiers haven't been listed yet.
  pending: List<u32>,
  // There's one for each frontier, and one for each node that's listed in it.
  steps: Size,
}

internal fn Climb.new(ranked: RankedGraph, sites: Sites) -> Climb {
  proved require sites.fits(ranked.graph.size())
  claim result.is_of(ranked, sites)

  Climb {
    scope: Scope.new(ranked, sites),
    found: Set(),
    pending: sites.last_writes.keys(),
    steps: 0,
  }
}

// Returns the candidates, which uses the climb up. It's none if they take more than `budget` steps,
// counting those of earlier calls.
internal fn Climb.resume(
  edit self,
  ranked: RankedGraph,
  sites: ProofOnly<Sites>,
  budget: Size,
) -> Set<u32>? {
  proved require @is_of(ranked, sites)
  claim if result is some(nodes) {
    are_candidates(ranked.graph, sites, nodes)
  } else {
    @is_of(ranked, sites)
  }

  // The steps never go over the budget. The condition shows an importer that the loop ends.
  graph = ranked.graph
  while @steps <= budget {
    invariant @is_of(ranked, sites)
    decreases budget - @steps

    top = @pending.pop() else {
      proof @scope.includes_live(ranked, sites)
      proof closed_is_complete(ranked, @scope, sites.last_writes.keys(), @found)
      return replace(edit @found, Set())
    }

    frontier = graph.successors.leaving_if_few(graph.tree, top, budget - @steps) else {
      @pending.push(top)
      @steps = budget
      break
    }

    @add_frontier(ranked, sites, proof_only(top), frontier)
    @steps += 1 + frontier.size
  }

  none
}

// Adds the nodes of the frontier of `top` that are in scope.
fn Climb.add_frontier(
  edit self,
  ranked: RankedGraph,
  sites: ProofOnly<Sites>,
  top: ProofOnly<u32>,
  frontier: [u32],
) {
  proved require @is_sound(ranked, sites), sites.last_writes.has(top) or @found.has(top)
  proved require every node: u32 {
    frontier.has(node) == is_in_frontier(ranked.graph, top, node)
  }

  proved require @has_handled_others(ranked, sites, top)
  claim @is_of(ranked, sites) and @steps == old @steps

  for done, node in frontier {
    invariant @is_sound(ranked, sites) and @has_handled_others(ranked, sites, top)
    invariant every i in 0..done {
      if @scope.includes(ranked, frontier[i]) { @found.has(frontier[i]) }
    }

    proof frontier_has_merge_points(ranked.graph, sites.last_writes.keys(), top, node)
    if @scope.has(ranked, node) and @found.add(node) { @pending.push(node) }
  }
}
