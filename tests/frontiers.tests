import dominators { Unreachable }
import /test/shapes { post_tree_of, tree_of }
import ./graphs { Graph, each_small_graph, larger_graph, random_graph }
import ./model

fn check_frontiers(graph: Graph) {
  tree = tree_of(graph.successors)
  expected = model.dominance(graph)
  frontiers = tree.frontiers()
  expect frontiers.keys() == expected.nodes
  for node, frontier in frontiers {
    expect frontier == expected.frontier(graph, node)
    expect tree.frontier(node) == frontier
    expect tree.iterated_frontier([node]) == expected.iterated_frontier(graph, [node])
  }

  for step in 1..=4 {
    starts = expected.nodes.filter(node => node % step == step - 1)
    expect tree.iterated_frontier(starts) == expected.iterated_frontier(graph, starts)
  }
}

test "the frontiers of every small graph agree with the model" { each_small_graph(check_frontiers) }

test "the frontiers of a random graph agree with the model" (seed: Int) {
  check_frontiers(random_graph(seed))
}

test "the frontiers of a larger graph agree with the model" {
  check_frontiers(larger_graph(each(0..12)))
}

test "the two arms of a branch end where they meet" {
  expect tree_of([[1, 2], [3], [3], []]).frontiers().values() == [[], [3], [3], []]
}

test "a root with an edge back to it is in its own frontier" {
  expect tree_of([[1], [0]]).frontiers().values() == [[0], [0]]
}

test "an edge from an unreachable node puts nothing in a frontier" {
  tree = tree_of([[1], [], [1]])
  expect tree.frontiers() == Map.of_pairs([(0, []), (1, [])])
  expect tree.frontier(2) fails Unreachable { node: 2 }
  expect tree.iterated_frontier([1, 2]) fails Unreachable { node: 2 }
}

test "an assignment in a branch in a loop merges after the branch, and at the top of the loop" {
  tree = tree_of([[1], [2, 5], [3, 4], [4], [1], []])
  expect tree.iterated_frontier([3]) == [1, 4]
  expect tree.iterated_frontier([3, 0, 3]) == [1, 4]
  expect tree.iterated_frontier([]).is_empty()
}

test "many copies of an edge count once" {
  edges: List<List<Int>> = [
    [1, 3],
    List.filled(40, 2) + List.filled(40, 3),
    List.filled(40, 1) + [3],
    [],
  ]

  tree = tree_of(edges)
  expect tree.frontier(1) == [1, 3] and tree.frontier(2) == [1, 3]
  expect tree.iterated_frontier([2]) == [1, 3]
  expect tree.loops().by_header[1].latches == [2]

  post_tree = post_tree_of(edges, [3])
  expect post_tree.frontier(1) == [0, 2] and post_tree.frontier(2) == [1]
  expect post_tree.iterated_frontier([2]) == [0, 1, 2]
}
