// How often the package calls the functions that it's given, which may be slow or have effects.
import dominators { Access, DominatorTree, PostDominatorTree, Split }
import /test/shapes { tree_of }
import ./graphs { Graph, each_small_graph, random_graph }
import ./model

fn check_calls(graph: Graph) {
  reachable = model.reached(graph, [0]).keys().sorted()

  var asked = List<Int>()
  tree = DominatorTree.new(0, node => {
    asked.push(node)
    graph.successors[node]
  })

  expect asked.sorted() == reachable

  // Some of these exits are unreachable, and some nodes reach none of them.
  exits = graph.nodes().filter(node => node % 3 == 2)
  asked.clear()
  _ = PostDominatorTree.new(0, exits, node => {
    asked.push(node)
    graph.successors[node]
  })

  expect asked.sorted() == reachable

  var weighed = List<Int>()
  _ = tree.retained_weights(node => {
    weighed.push(node)
    1
  })

  expect weighed.sorted() == reachable

  asked.clear()
  _ = tree.data_flow(node => {
    asked.push(node)
    own_read_and_shared_write(node)
  })

  expect asked.sorted() == reachable
}

fn own_read_and_shared_write(node: Int) -> List<Access<Int>> { [:read(node), :write(0)] }

test "each reachable node of a small graph is asked about once, and no other is" {
  each_small_graph(check_calls)
}

test "each reachable node of a random graph is asked about once, and no other is" (seed: Int) {
  check_calls(random_graph(seed))
}

test "splitting an edge doesn't ask for successors again" {
  var asked = List<Int>()
  tree = DominatorTree.new(0, node => {
    asked.push(node)
    [(node + 1) % 3]
  })

  expect tree.split_edges([Split { source: 1, target: 2, node: 9 }]).nodes() == [0, 1, 2, 9]
  expect asked == [0, 1, 2]
}

fn weighing_order(tree: DominatorTree<Int>) -> List<Int> {
  var weighed = List<Int>()
  _ = tree.retained_weights(node => {
    weighed.push(node)
    1
  })

  weighed
}

test "an empty list of splits doesn't even change the order of the calls" (seed: Int) {
  graph = random_graph(seed)
  tree = tree_of(graph.successors)
  expect weighing_order(tree.split_edges([])) == weighing_order(tree)
}

data Refused { node: Int }

test "a failure of the successor function ends the search for either tree" {
  var asked = List<Int>()
  expect DominatorTree.new(0, node => ask_up_to_two(edit asked, node)) fails Refused { node: 2 }
  expect asked == [0, 1, 2]

  asked.clear()
  expect PostDominatorTree.new(0, [1], node => ask_up_to_two(edit asked, node)) fails Refused {
    node: 2,
  }

  expect asked == [0, 1, 2]
}

fn ask_up_to_two(edit asked: List<Int>, node: Int) -> List<Int> {
  asked.push(node)
  if node == 2 { fail Refused { node } }
  [node + 1]
}

test "either tree fails exactly when a reachable node's successors can't be listed" (seed: Int) {
  graph = random_graph(seed)
  reachable = model.reached(graph, [0])
  for broken in graph.nodes() {
    expected: Refused? = if reachable.has(broken) { Refused { node: broken } } else { none }
    expect refusal(() => { _ = DominatorTree.new(0, node => ask(graph, broken, node)) }) == expected
    expect refusal(() => {
      _ = PostDominatorTree.new(0, [0], node => ask(graph, broken, node))
    }) == expected
  }
}

fn ask(graph: Graph, broken: Int, node: Int) -> List<Int> {
  if node == broken { fail Refused { node } }
  graph.successors[node]
}

fn refusal(build: fn() fails Refused) -> Refused? {
  build() catch refused { return refused }
  none
}

test "data flow fails exactly when a reachable node's accesses can't be listed" (seed: Int) {
  graph = random_graph(seed)
  tree = tree_of(graph.successors)
  reachable = model.reached(graph, [0])
  for broken in graph.nodes() {
    expected: Refused? = if reachable.has(broken) { Refused { node: broken } } else { none }
    expect refusal(() => {
      _ = tree.data_flow(node => ask(graph, broken, node).flat_map(own_read_and_shared_write))
    }) == expected
  }
}

test "a node's last successor is asked about first, so its failure is the one that's passed on" {
  graph = Graph { successors: [[1, 2], [3], [3], []] }
  var asked = List<Int>()
  tree = DominatorTree.new(0, node => {
    asked.push(node)
    graph.successors[node]
  })

  expect asked == [0, 2, 3, 1] and weighing_order(tree) == [0, 2, 3, 1]

  asked.clear()
  _ = tree.data_flow(node => {
    asked.push(node)
    own_read_and_shared_write(node)
  })

  expect asked == [0, 2, 3, 1]
  expect DominatorTree.new(0, node => {
    if node == 1 or node == 2 { fail Refused { node } }
    graph.successors[node]
  }) fails Refused { node: 2 }
}
