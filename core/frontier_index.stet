// Gives any node's frontier in logarithmic time for each node in it. The index takes linear space,
// where the frontiers themselves can be quadratic.
//
// The edges are listed in the tree's order of their sources, so those that start in a subtree are
// one run. An edge puts its target in the frontier of the subtree's top if the target's parent is
// before that top in the order. Only the first such edge to a target matters. So an edge's key is
// the position of the previous edge to its target, or else that of the target's parent, and the
// frontier comes from the edges in the run whose keys are before it.
part proofs/frontier_index

import ./analysis { Analysis }
import ./frontiers { is_in_frontier }
import ./minima { Minima }

// `position` is that of the edge's source.
data Exit { position: Int, target: u32, key: Int }

pub type FrontierIndex { edges: List<Exit>, keys: Minima }

internal fn FrontierIndex.new(graph: Analysis) -> FrontierIndex {
  claim result.is_of(graph)

  var edges = List<Exit>(), latest = graph.numbers().map(node => parent_position(graph, node))
  proof graph.tree.whole_is_in_order()
  for position, source in graph.tree.subtree(0) {
    // `latest` has the key that the next edge to each target will get.
    invariant are_listed(graph, edges, latest, position)

    // No edge from an earlier node has been missed.
    invariant every earlier in 0..graph.size(), target in 0..graph.size() {
      if graph.has_edge(earlier, target) and graph.tree.start_of(earlier) < position {
        is_covered(graph, edges, target, graph.tree.start_of(earlier))
      }
    }

    targets = graph.successors_of(source)
    for done, target in targets {
      invariant every i in 0..done { is_covered(graph, edges, targets[i], position) }
      invariant every earlier in 0..graph.size(), other in 0..graph.size() {
        if graph.has_edge(earlier, other) and graph.tree.start_of(earlier) < position {
          is_covered(graph, edges, other, graph.tree.start_of(earlier))
        }
      }

      edge = Exit { position, target, key: latest[target] }
      proof listing_covers(graph, edges, latest, source, edge)
      edges.push(edge)
      latest[target] = position
    }
  }

  keys = Minima.new(edges.map(edge => edge.key))
  FrontierIndex { edges, keys }
}

// The root has no parent, and counts as having one that's before every node.
fn parent_position(graph: Analysis, node: u32) -> Int {
  require node < graph.size()
  claim result == start_of_parent(graph, node)

  if node == 0 { -1 } else { graph.tree.position(graph.tree.parents[node]) }
}

pub fn FrontierIndex.edge_count(self) -> Size { @edges.size }

internal fn FrontierIndex.frontier(self, graph: Analysis, top: u32) -> List<u32> {
  proved require @is_of(graph), top < graph.size()
  claim every node: u32 { result.has(node) == is_in_frontier(graph, top, node) }

  start = graph.tree.position(top)
  end = graph.tree.end(top)
  var frontier = List<u32>(), next: Size = @edges.partition_point(edge => edge.position < start)
  proof @leaving_edges_give_frontier(graph, top)

  // No edge is found twice.
  for turn in 0..@edges.size {
    invariant turn <= next <= @edges.size
    invariant every i in next..@edges.size { @edges[i].position >= start }
    invariant every node in frontier { is_in_frontier(graph, top, node) }
    invariant every i in 0..next {
      if @edges[i].leaves(start, end) { frontier.has(@edges[i].target) }
    }

    at = @keys.next_below(next, start) else break
    if @edges[at].position >= end { break }
    frontier.push(@edges[at].target)
    next = at + 1
  }

  prove every edge in @edges {
    if edge.leaves(start, end) { frontier.has(edge.target) }
  }

  frontier
}
