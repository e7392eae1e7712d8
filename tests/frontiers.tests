import dominators { DominatorTree, Unreachable }
import ./graphs { Graph, each_small_graph, random_graph }
import ./model

fn tree_of(successors: [List<Int>]) -> DominatorTree<Int> {
  DominatorTree.new(0, node => successors[node])
}

fn check_frontiers(graph: Graph) {
  tree = tree_of(graph.successors)
  expected = model.dominance(graph)
  frontiers = tree.frontiers()
  expect frontiers.keys() == expected.nodes
  for node, frontier in frontiers {
    expect frontier == expected.frontier(graph, node)
    expect tree.frontier(node) == frontier
  }
}

test "the frontiers of every small graph agree with the model" { each_small_graph(check_frontiers) }

test "the frontiers of a random graph agree with the model" (seed: Int) {
  check_frontiers(random_graph(seed))
}

test "the two arms of a branch end where they meet" {
  expect tree_of([[1, 2], [3], [3], []]).frontiers().values() == [[], [3], [3], []]
}

test "a root with an edge back to it is in its own frontier" {
  expect tree_of([[1], [0]]).frontiers().values() == [[0], [0]]
}

test "an edge from an unreachable node puts nothing in a frontier" {
  tree = tree_of([[1], [], [1]])
  expect tree.frontiers() == Map.of_pairs([(0, []), (1, [])])
  expect tree.frontier(2) fails Unreachable { node: 2 }
}
