// Rules out nodes from which a variable can't be read before it's written, without a search. In
// deeply nested branches, a write's iterated frontier has the join of every branch around it, and
// this is what stops the climb through those.
part proofs/scope

import ./sites { Sites }
import ../analysis { Analysis }
import ../cycles
import ../frontiers { is_in_frontier }
import ./proofs/liveness { is_clear_edge, is_live, live_are_inside }
import ../marks { Marks }

// Returns a rank for each node, such that no edge leads to a lower one. Only nodes that are on a
// cycle together have the same rank.
pub fn ranks(graph: Analysis) -> List<Size> {
  claim are_ranks(graph, result)

  count = graph.size()
  var all = List.filled(count, count), unranked_count: Size = count, pending = List<u32>()
  for rank, first in cycles.postorder(graph).finished.reversed() {
    invariant pending.is_empty() and is_ranked_up_to(graph, all, rank, pending)
    invariant unranked_count >= all.count(each => each > rank - 1)

    pending.push(first)
    while pending.pop() is some(node) {
      invariant is_ranked_up_to(graph, all, rank, pending)
      invariant unranked_count >= all.count(each => each > rank)
      decreases (unranked_count, pending.size)

      if all[node] <= rank { continue }
      all[node] = rank
      unranked_count -= 1
      pending.extend(graph.predecessors.of(node))
    }
  }

  all
}

pub type Scope {
  // The highest rank of a node that reads the variable before it writes it.
  last_rank: Int,
  // The nearest writer above each such node, or none if one of them has no writer above it. A path
  // to the node from outside what its writer dominates has to pass through that writer.
  writers: Marks?,
}

internal fn Scope.new(graph: Analysis, ranks: [Size], sites: Sites) -> Scope {
  proved require are_ranks(graph, ranks), sites.fits(graph.size())
  claim result.is_of(graph, sites)
  claim every node: u32 {
    if sites.reads_early(node) { result.includes(graph, ranks, node) }
  }

  readers = sites.early_readers()
  all_writers = Marks.new(graph.tree, sites.last_writes.keys())
  nearest = readers.map(node => all_writers.nearest_above(graph.tree, node))
  Scope {
    last_rank: readers.map(node => Int(ranks[node])).max() else -1,
    writers: if nearest.has(none) {
      none
    } else {
      Marks.new(graph.tree, nearest.filter_map(it => it))
    },
  }
}

// It's true of each node from whose start some path gets to a read before any write.
internal fn Scope.has(self, graph: Analysis, ranks: [Size], node: u32) -> Bool {
  proved require ranks.size == graph.size(), node < graph.size(), @is_in(graph)
  claim result == @includes(graph, ranks, node)

  if ranks[node] > @last_rank { return false }
  writers = @writers else return true
  writers.nearest_above(graph.tree, node) is not none
}
