// Rules out nodes from which a variable can't be read before it's written, without a search.
//
// In deeply nested branches, a write's iterated frontier has the join of every branch around it.
// The scope ends the climb at the last of those that can lead to a read. That's needed if the live
// range is long too, as when each arm updates a variable from before the branches. Without it,
// updates_in_nested_branches in test/time_data_flow.stet times out. But it rules out nothing in a
// loop that has a read with no write above it, so that's left to live_range.stet.
part proofs/scope

import ../analysis { Analysis }
import ../frontiers { is_in_frontier }
import ../marks { Marks }
import ./proofs/liveness { is_clear_edge, is_live, live_are_inside }
import ./ranked_graph { RankedGraph }
import ./sites { Sites }

pub type Scope {
  // The highest rank of a node that reads the variable before it writes it.
  last_rank: Int,
  // The nearest writer above each such node, or none if one of them has no writer above it. A path
  // to the node from outside what its writer dominates has to pass through that writer.
  writers: Marks?,
}

internal fn Scope.new(ranked: RankedGraph, sites: Sites) -> Scope {
  proved require sites.fits(ranked.graph.size())
  claim result.is_of(ranked.graph, sites)
  claim every node: u32 {
    if sites.reads_early(node) { result.includes(ranked, node) }
  }

  readers = sites.early_readers()
  tree = ranked.graph.tree
  all_writers = Marks.new(tree, sites.last_writes.keys())
  nearest = readers.map(node => all_writers.nearest_above(tree, node))
  Scope {
    last_rank: readers.map(node => Int(ranked.ranks[node])).max() else -1,
    writers: if nearest.has(none) { none } else { Marks.new(tree, nearest.filter_map(it => it)) },
  }
}

// It's true of each node from whose start some path gets to a read before any write.
internal fn Scope.has(self, ranked: RankedGraph, node: u32) -> Bool {
  proved require node < ranked.graph.size(), @is_in(ranked.graph)
  claim result == @includes(ranked, node)

  if ranked.ranks[node] > @last_rank { return false }
  writers = @writers else return true
  writers.nearest_above(ranked.graph.tree, node) is not none
}
