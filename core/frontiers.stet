// Dominance frontiers of numbered nodes. A node's frontier has each node that it doesn't strictly
// dominate, but that has a predecessor which it does dominate.
part proofs/frontiers

import ./analysis { Analysis }

// Returns every node's frontier, in time proportional to the edges plus the size of the answer.
pub fn all(graph: Analysis) -> List<List<u32>> {
  claim result.size == graph.size()
  claim every top, frontier in result {
    every node: u32 { frontier.has(node) == is_in_frontier(graph, top, node) }
  }

  var frontiers = List.filled(graph.size(), List<u32>())
  for node in 0..graph.size() {
    invariant frontiers.size == graph.size()
    invariant every top, frontier in frontiers {
      every other: u32 {
        frontier.has(other) == (other < node and is_in_frontier(graph, top, other))
      }
    }

    spec before = frontiers
    sources = graph.predecessors.of(node)
    for done, source in sources {
      invariant frontiers.size == graph.size()
      invariant every top, frontier in frontiers {
        frontier == before[top]
          or (frontier == before[top] + [u32(node)] and is_in_frontier(graph, top, node))
      }

      invariant every i in 0..done { is_settled(graph, frontiers, node, sources[i]) }
      invariant every top, frontier in frontiers {
        if frontier.last() == u32(node) {
          is_settled(graph, frontiers, node, graph.tree.parents[top])
        }
      }

      // Once a frontier has the node, the walk from an earlier predecessor has done the rest. That
      // also ends a walk that gets to the root, which is its own parent.
      var at = source
      while not graph.tree.strictly_contains(at, node) and frontiers[at].last() != u32(node) {
        invariant frontiers.size == graph.size()
          and at < graph.size()
          and graph.dominates(at, source)
        invariant every top, frontier in frontiers {
          frontier == before[top]
            or (frontier == before[top] + [u32(node)] and is_in_frontier(graph, top, node))
        }

        invariant every i in 0..done { is_settled(graph, frontiers, node, sources[i]) }
        invariant at == source or is_settled(graph, frontiers, node, source)
        invariant every top, frontier in frontiers {
          if frontier.last() == u32(node) {
            graph.tree.parents[top] == at
              or is_settled(graph, frontiers, node, graph.tree.parents[top])
          }
        }

        decreases if frontiers[at].last() == u32(node) { 0 } else { at + 1 }

        proof parent_dominates(graph, at, source)
        frontiers[at].push(u32(node))
        at = graph.tree.parents[at]
      }
    }

    prove every top, frontier in frontiers {
      if is_in_frontier(graph, top, node) { frontier.last() == u32(node) }
    } by {
      walks_miss_none(graph, frontiers, node, top)
    }
  }

  frontiers
}

// Returns one node's frontier, from the edges that leave its subtree.
pub fn of(graph: Analysis, top: Size) -> List<u32> {
  require top < graph.size()
  claim every node: u32 { result.has(node) == is_in_frontier(graph, top, node) }

  var frontier = Set<u32>()
  nodes = graph.tree.subtree(top)
  for done, node in nodes {
    invariant every target in frontier { is_in_frontier(graph, top, target) }
    invariant every i in 0..done { has_exits_of(graph, frontier, top, nodes[i]) }

    targets = graph.successors.of(node)
    for at, target in targets {
      invariant every each in frontier { is_in_frontier(graph, top, each) }
      invariant every i in 0..done { has_exits_of(graph, frontier, top, nodes[i]) }
      invariant every i in 0..at {
        graph.strictly_dominates(top, targets[i]) or frontier.has(targets[i])
      }

      if not graph.tree.strictly_contains(top, target) { frontier.add(target) }
    }
  }

  frontier.keys()
}

// Returns the frontiers of `starts`, the frontiers of what's in those, and so on. As in Sreedhar
// and Gao's algorithm, it builds none of them, and looks at each edge at most once.
pub fn iterated(graph: Analysis, starts: [u32]) -> List<u32> {
  var found = Set<u32>(), queued = Set.of(starts), queue = Heap.of(queued.keys(), is_higher)

  // The highest number goes first, so a node's turn comes before that of any node above it.
  while queue.pop(is_higher) is some(top) {
    var rest = graph.tree.subtree(top)
    while rest.first() is some(node) {
      if node != top and queued.has(node) {
        // It has had its turn, which found every edge that leaves its subtree.
        rest = rest[graph.tree.subtree(node).size..]
        continue
      }

      for target in graph.successors.of(node) {
        if graph.tree.strictly_contains(top, target) { continue }
        found.add(target)
        if queued.add(target) { queue.push(target, is_higher) }
      }

      rest = rest[1..]
    }
  }

  found.keys()
}

fn is_higher(a: u32, b: u32) -> Bool { a > b }

pub spec fn is_in_frontier(graph: Analysis, top: Int, node: Int) -> Bool {
  opaque

  claim if result { 0 <= node < graph.size() }

  not graph.strictly_dominates(top, node) and any source in 0..graph.size() {
    graph.has_edge(source, node) and graph.dominates(top, source)
  }
}
