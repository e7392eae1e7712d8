// Finds the nodes where a variable may have to merge, without a pass over the graph for each one.
import ./analysis { Analysis }
import ./frontier_index { FrontierIndex }
import ./frontiers

// Returns the iterated frontier of `writers`.
internal fn find(graph: Analysis, index: FrontierIndex, writers: [u32]) -> Set<u32> {
  var found = Set<u32>(), pending = copy writers

  // Frontiers can overlap so much that listing them all is quadratic. Once that has cost as much
  // as a pass over the graph would, the pass is made instead.
  var budget = graph.size() + index.edge_count()
  while pending.pop() is some(top) {
    decreases budget

    frontier = index.frontier(graph, top)
    if frontier.size >= budget { return Set.of(frontiers.iterated(graph, writers)) }
    budget -= 1 + frontier.size
    for node in frontier {
      if found.add(node) { pending.push(node) }
    }
  }

  found
}
