// Finds the nodes where a variable may have to merge, without a pass over the graph for each one.
import ./accesses { Usage }
import ./analysis { Analysis }
import ./frontier_index { FrontierIndex }
import ./frontiers
import ./scope { Scope }

// Returns nodes from the iterated frontier of the variable's writers, with all those from whose
// start it can be read before it's written.
internal fn find(graph: Analysis, index: FrontierIndex, ranks: [Size], usage: Usage) -> Set<u32> {
  writers = usage.last_writes.keys()
  in_scope = Scope.new(graph, ranks, usage)
  var found = Set<u32>(), pending = copy writers

  // Frontiers can overlap so much that listing them all is quadratic. Once that has cost as much
  // as a pass over the graph would, the pass is made instead.
  var budget = graph.size() + index.edge_count()
  while pending.pop() is some(top) {
    decreases budget

    frontier = index.frontier(graph, top)
    if frontier.size >= budget { return Set.of(frontiers.iterated(graph, writers)) }
    budget -= 1 + frontier.size
    for node in frontier {
      if in_scope.has(graph, ranks, node) and found.add(node) { pending.push(node) }
    }
  }

  found
}
