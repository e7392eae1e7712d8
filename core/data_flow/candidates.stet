// Finds the nodes where a variable may have to merge. There are three ways, and any one alone is
// quadratic on some shapes. After each are the shapes in test/time_data_flow.stet that need it.
//
// - The climb from the writes (climb.stet) is quick if their frontiers are small, however far away
//   the reads are. That's ordinary code (far_reads_and_early_returns, loops_and_branches).
// - The search back from the reads (live_range.stet) is quick if the writes are near them, however
//   large the frontiers are (merges_in_nested_branches, and the two short_ranges shapes).
// - A pass over the whole graph limits what one variable can cost, if both of those would take
//   longer (one_variable_in_loops_in_branches).
//
// There's no telling which of the first two is quicker, so they take turns, with budgets that grow.
import ../frontiers
import ./climb { Climb }
import ./live_range
import ./proofs/liveness { are_candidates }
import ./ranked_graph { RankedGraph }
import ./sites { Sites }

// These three only trade one shape's speed against another's, by a constant factor.

// The climb's first budget, for each write and read. In ordinary code, a write leads to the few
// branches and loops around it, so most variables finish in that, and never start a second search.
const steps_per_site = 8

// The live range is searched afresh on each turn. With this growth, all its earlier turns add up to
// about a third of the last.
const growth = 4

// The live range gets the first budget again, and then one step for this many of the climb's. Its
// steps are slower, since each searches the writers, and they're wasted if it gives up.
const climb_steps_per_step_back = 8

// Returns nodes from the iterated frontier of the variable's writers, with all those from whose
// start it can be read before it's written.
internal fn find(ranked: RankedGraph, sites: Sites) -> Set<u32> {
  proved require sites.fits(ranked.graph.size())
  claim are_candidates(ranked.graph, sites, result)

  pass_cost = ranked.graph.size() + ranked.graph.successors.edge_count()
  first_budget = steps_per_site * (sites.last_writes.size + sites.reads.size)
  var climb = Climb.new(ranked, sites), budget: Int = first_budget
  while budget < pass_cost {
    invariant budget >= first_budget and climb.is_of(ranked, sites)
    decreases pass_cost - budget

    if climb.resume(ranked, proof_only(sites), budget) is some(nodes) { return nodes }

    live_range_budget = first_budget + budget / climb_steps_per_step_back
    if live_range.merge_points(ranked, sites, live_range_budget) is some(nodes) { return nodes }
    budget = growth * (budget + 1)
  }

  climb.resume(ranked, proof_only(sites), pass_cost)
    else Set.of(frontiers.iterated(ranked.graph, sites.last_writes.keys()))
}
