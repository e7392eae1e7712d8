import dominators { DominatorTree, WeightOverflow }
import /test/shapes { tree_of }
import ./graphs { Graph, each_small_graph, random_graph }
import ./model

fn retained(successors: [List<Int>], weights: [Int]) -> Map<Int, Int> {
  tree_of(successors).retained_weights(node => weights[node])
}

fn check_weights(graph: Graph) {
  // With powers of two, a total says just which nodes were counted.
  weights = graph.nodes().map(node => 1 << node)
  totals = retained(graph.successors, weights)
  expect totals.keys() == model.reached(graph, [0]).keys().sorted()
  for node, total in totals { expect total == model.retained_weight(graph, weights, node) }
}

test "the retained weights of every small graph agree with the model" {
  each_small_graph(check_weights)
}

test "the retained weights of a random graph agree with the model" (seed: Int) {
  check_weights(random_graph(seed))
}

test "an object that two others share is retained by neither" {
  expect retained([[1, 2], [3], [3], []], [1, 10, 20, 500]).values() == [531, 10, 20, 500]
}

test "garbage is never weighed, and keeps nothing alive" {
  // Node 2 has no weight to look up.
  expect retained([[1], [], [1]], [1, 10]) == Map.of_pairs([(0, 11), (1, 10)])
}

test "a total that doesn't fit is refused" {
  chain: List<List<Int>> = [[1], [2], []]
  expect retained(chain, [0, 1, Int.max_value() - 1])[0] == Int.max_value()
  expect retained(chain, [-1, 1, Int.max_value()]) fails WeightOverflow { node: 1 }
  expect retained(chain, [-1, 0, Int.min_value()]) fails WeightOverflow { node: 0 }
  expect "{WeightOverflow { node: 7 }}" == "the weight that 7 retains doesn't fit in 64 bits"
}

test "of several totals that don't fit, the least node's is the one that's refused" {
  // The chain is 0, 3, 1, 2, 4, so node 1 is neither the first nor the last of those that overflow.
  chain: List<List<Int>> = [[3], [2], [4], [1], []]
  expect retained(chain, [-1, 0, 1, 0, Int.max_value()]) fails WeightOverflow { node: 1 }
}

test "a total that fits is exact, whatever order it's added up in" {
  huge = Int.max_value()
  expect retained([[1, 2, 3], [], [], []], [huge, huge, -huge, -5])[0] == huge - 5
  expect retained([[1, 2, 3], [], [], []], [huge, -5, -huge, huge])[0] == huge - 5
}

data Unknown { node: Int }

test "the weight function's failure gets to the caller" {
  tree = DominatorTree.new(0, _ => [1])
  expect tree.retained_weights(node => if node == 1 {
    fail Unknown { node }
  } else {
    5
  }) fails Unknown { node: 1 }
}

test "a failed weight comes before an overflow" {
  edges: List<List<Int>> = [[3, 1], [2], [], []]
  weights = [0, Int.max_value(), Int.max_value(), 0]
  expect retained(edges, weights) fails WeightOverflow { node: 0 }

  expect tree_of(edges).retained_weights(node => {
    if node == 3 { fail Unknown { node } }
    weights[node]
  }) fails Unknown { node: 3 }
}
