// A graph, with what's worked out once for the searches of all its variables.
import ../analysis { Analysis }
import ../cycles

pub type RankedGraph {
  pub readonly graph: read Analysis,
  // Each node's predecessors. Repeated edges are dropped, so they cost nothing for each variable.
  pub readonly predecessors: List<List<u32>>,
  // No edge leads to a lower rank. Only nodes that are on a cycle together have the same one.
  pub readonly ranks: List<Size>,
}
  claim are_predecessors(@graph, @predecessors) and are_ranks(@graph, @ranks)

internal fn RankedGraph.new(graph: Analysis) -> RankedGraph {
  claim identical(result.graph, graph)

  RankedGraph { graph, predecessors: distinct_predecessors(graph), ranks: ranks_of(graph) }
}

fn distinct_predecessors(graph: Analysis) -> List<List<u32>> {
  claim are_predecessors(graph, result)

  var all = List<List<u32>>()
  for node in 0..graph.size() {
    invariant all.size == node and every done, list in all {
      every each: u32 { list.has(each) == graph.has_edge(each, done) }
    }

    all.push(Set.of(graph.predecessors.of(node)).keys())
  }

  all
}

fn ranks_of(graph: Analysis) -> List<Size> {
  claim are_ranks(graph, result)

  count = graph.size()
  var all = List.filled(count, count), unranked_count: Size = count, pending = List<u32>()
  for rank, first in cycles.postorder(graph).finished.reversed() {
    invariant pending.is_empty() and is_ranked_up_to(graph, all, rank, pending)
    invariant unranked_count >= all.count(each => each > rank - 1)

    pending.push(first)
    while pending.pop() is some(node) {
      invariant is_ranked_up_to(graph, all, rank, pending)
      invariant unranked_count >= all.count(each => each > rank)
      decreases (unranked_count, pending.size)

      if all[node] <= rank { continue }
      all[node] = rank
      unranked_count -= 1
      pending.extend(graph.predecessors.of(node))
    }
  }

  all
}

spec fn are_predecessors(graph: Analysis, predecessors: [List<u32>]) -> Bool {
  predecessors.size == graph.size() and every node, list in predecessors {
    every each: u32 { list.has(each) == graph.has_edge(each, node) }
  }
}

spec fn are_ranks(graph: Analysis, ranks: [Size]) -> Bool {
  ranks.size == graph.size() and every source in 0..ranks.size, target in 0..ranks.size {
    if graph.has_edge(source, target) { ranks[source] <= ranks[target] }
  }
}

// No edge leads to a lower rank, unless that's `rank` and the edge's source is waiting to be given
// it.
spec fn is_ranked_up_to(graph: Analysis, ranks: [Size], rank: Int, pending: [u32]) -> Bool {
  ranks.size == graph.size()
    and (every node in pending { node < ranks.size })
    and every source in 0..ranks.size, target in 0..ranks.size {
      if graph.has_edge(source, target) {
        ranks[source] <= ranks[target] or (ranks[target] == rank and pending.has(u32(source)))
      }
    }
}
