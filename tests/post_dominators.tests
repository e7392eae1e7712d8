import dominators { PostDominatorTree, ReachesNoExit, Unreachable }
import /test/shapes { post_tree_of }
import ./graphs { Graph, each_small_graph, larger_graph, random_graph }
import ./model

fn check_tree(graph: Graph, exits: [Int]) {
  tree = post_tree_of(graph.successors, exits)
  expected = model.post_dominance(graph, exits)
  expect tree.nodes() == expected.nodes
  expect tree.top_nodes()
    == expected.nodes.filter(node => expected.immediate_dominator(node) is none)
  expect tree.nodes_reaching_no_exit() == model.reached(graph, [0])
    .keys()
    .sorted()
    .filter(node => { not model.reached(graph, [node]).has_any(Set.of(exits)) })

  for a in graph.nodes() {
    expect tree.has(a) == expected.nodes.has(a)
    for b in graph.nodes() {
      expect tree.post_dominates(a, b) == expected.dominates(a, b)
      expect tree.strictly_post_dominates(a, b) == expected.strictly_dominates(a, b)
    }
  }

  for node in expected.nodes {
    expect tree.immediate_post_dominator(node) == expected.immediate_dominator(node)
    expect tree.post_dominators(node) == expected.dominators(node)
    expect tree.children(node) == expected.children(node)
    expect tree.post_dominated_by(node) == expected.dominated[node].keys().sorted()
    for other in expected.nodes {
      expect tree.nearest_common_post_dominator(node, other) == expected.nearest_common(node, other)
    }
  }

  check_frontiers(graph, tree, expected)
}

fn check_frontiers(graph: Graph, tree: PostDominatorTree<Int>, expected: model.Dominance) {
  backwards = model.reachable_part_reversed(graph)
  frontiers = tree.frontiers()
  expect frontiers.keys() == expected.nodes
  for node, frontier in frontiers {
    expect frontier == expected.frontier(backwards, node) and tree.frontier(node) == frontier
  }

  starts = expected.nodes.filter(node => node % 3 == 1)
  expect tree.iterated_frontier(starts) == expected.iterated_frontier(backwards, starts)
}

test "the tree of every small graph agrees with the model" {
  exits = each([0].list(), [2].list(), [1, 2].list())
  each_small_graph(graph => check_tree(graph, exits))
}

type Picks = List<u8> where it.size <= 4

test "the tree of a random graph agrees with the model" (seed: Int, picks: Picks) {
  graph = random_graph(seed)
  last = graph.successors.size - 1
  check_tree(graph, picks.map(pick => last - Int(pick) % (last + 1)))
}

test "the frontiers of a larger graph agree with the model" {
  graph = larger_graph(each(0..12))
  exits = graph.nodes().filter(node => node % 100 == 99 or node == graph.successors.size - 1)
  check_frontiers(graph, post_tree_of(graph.successors, exits), model.post_dominance(graph, exits))
}

test "paths to different exits only meet at the virtual one" {
  tree = post_tree_of([[1], [2, 3], [], []], [2, 3])
  expect tree.immediate_post_dominator(0) == 1 and tree.immediate_post_dominator(1) is none
  expect tree.top_nodes() == [1, 2, 3]
}

test "a path may stop at an exit that has successors" {
  tree = post_tree_of([[1], [2], []], [1, 2])
  expect tree.post_dominates(1, 0) and not tree.post_dominates(2, 1)
}

test "a node with no way out is told apart from an unreachable one" {
  // Node 1 loops forever, and node 3 is an exit that nothing leads to.
  tree = post_tree_of([[1, 2], [1], [], [2]], [2, 3])
  expect tree.nodes() == [0, 2] and tree.nodes_reaching_no_exit() == [1]
  expect tree.immediate_post_dominator(0) == 2
  expect tree.immediate_post_dominator(1) fails ReachesNoExit { node: 1 }
  expect tree.immediate_post_dominator(3) fails Unreachable { node: 3 }
  expect tree.post_dominators(1) fails ReachesNoExit { node: 1 }
  expect tree.children(1) fails ReachesNoExit { node: 1 }
  expect tree.post_dominated_by(1) fails ReachesNoExit { node: 1 }
  expect tree.nearest_common_post_dominator(0, 1) fails ReachesNoExit { node: 1 }
  expect tree.frontier(1) fails ReachesNoExit { node: 1 }
  expect tree.iterated_frontier([0, 3]) fails Unreachable { node: 3 }
  expect "{ReachesNoExit { node: 1 }}" == "1 has no path to an exit"
}

test "with no exits, the tree is empty" {
  tree = post_tree_of([[1], []], [])
  expect tree.nodes().is_empty() and tree.nodes_reaching_no_exit() == [0, 1]
}

test "an inner branch's arm depends on that branch, and through it on the outer one" {
  tree = post_tree_of([[1, 4], [2, 3], [3], [4], []], [4])
  expect tree.frontiers().values() == [[], [0], [1], [0], []]
  expect tree.iterated_frontier([2]) == [0, 1]
}

test "a branch into an endless loop controls nothing, unless the loop is given an exit" {
  successors: List<List<Int>> = [[1, 2], [1], []]
  expect post_tree_of(successors, [2]).frontier(2).is_empty()
  expect post_tree_of(successors, [1, 2]).frontier(2) == [0]
}

test "of two nodes that aren't in the tree, the first is named, whichever way it's missing" {
  tree = post_tree_of([[1, 2], [1], []], [2])
  expect tree.nearest_common_post_dominator(1, 3) fails ReachesNoExit { node: 1 }
  expect tree.nearest_common_post_dominator(3, 1) fails Unreachable { node: 3 }
}
