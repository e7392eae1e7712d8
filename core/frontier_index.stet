// Gives any node's frontier in logarithmic time for each node in it. The index takes linear space,
// where the frontiers themselves can be quadratic.
//
// The edges are listed in the tree's order of their sources, so those that start in a subtree are
// one run. An edge puts its target in the frontier of the subtree's top if the target's parent is
// before that top in the order. Only the first such edge to a target matters. So an edge's key is
// the position of the previous edge to its target, or else that of the target's parent, and the
// frontier comes from the edges in the run whose keys are before it.
import ./analysis { Analysis }
import ./minima { Minima }

// `position` is that of the edge's source.
data Exit { position: Int, target: u32 }

pub type FrontierIndex { edges: List<Exit>, keys: Minima }

internal fn FrontierIndex.new(graph: Analysis) -> FrontierIndex {
  var edges = List<Exit>(), keys = List<Int>()
  var latest = graph.numbers().map(node => parent_position(graph, node))
  for position, source in graph.tree.subtree(0) {
    for target in graph.successors.of(source) {
      edges.push(Exit { position, target })
      keys.push(latest[target])
      latest[target] = position
    }
  }

  FrontierIndex { edges, keys: Minima.new(keys) }
}

// The root has no parent, and counts as having one that's before every node.
fn parent_position(graph: Analysis, node: u32) -> Int {
  if node == 0 { -1 } else { graph.tree.position(graph.tree.parents[node]) }
}

pub fn FrontierIndex.edge_count(self) -> Size { @edges.size }

internal fn FrontierIndex.frontier(self, graph: Analysis, top: u32) -> List<u32> {
  start = graph.tree.position(top)
  end = graph.tree.end(top)
  var frontier = List<u32>(), next = @edges.partition_point(edge => edge.position < start)
  while @keys.next_below(next, start) is some(at) and @edges[at].position < end {
    frontier.push(@edges[at].target)
    next = at + 1
  }

  frontier
}
