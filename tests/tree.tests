import dominators { DominatorTree, Unreachable }
import /test/shapes { tree_of }
import ./graphs { Graph, each_small_graph, random_graph }
import ./model

fn check_tree(graph: Graph) {
  tree = tree_of(graph.successors)
  expected = model.dominance(graph)
  expect tree.root() == 0 and tree.nodes() == expected.nodes
  for a in graph.nodes() {
    expect tree.is_reachable(a) == expected.nodes.has(a)
    for b in graph.nodes() {
      expect tree.dominates(a, b) == expected.dominates(a, b)
      expect tree.strictly_dominates(a, b) == expected.strictly_dominates(a, b)
    }
  }

  for node in expected.nodes {
    expect tree.immediate_dominator(node) == expected.immediate_dominator(node)
    expect tree.dominators(node) == expected.dominators(node)
    expect tree.children(node) == expected.children(node)
    expect tree.dominated_by(node) == expected.dominated[node].keys().sorted()
    for other in expected.nodes {
      expect tree.nearest_common_dominator(node, other) == expected.nearest_common(node, other)
    }
  }
}

test "the tree of every small graph agrees with the model" { each_small_graph(check_tree) }

test "the tree of a random graph agrees with the model" (seed: Int) {
  check_tree(random_graph(seed))
}

test "the example in Lengauer and Tarjan's paper" {
  edges = Map<Char, Text>.of_pairs([
    ('R', "ABC"),
    ('A', "D"),
    ('B', "ADE"),
    ('C', "FG"),
    ('D', "L"),
    ('E', "H"),
    ('F', "I"),
    ('G', "IJ"),
    ('H', "EK"),
    ('I', "K"),
    ('J', "I"),
    ('K', "IR"),
    ('L', "H"),
  ])

  tree = DominatorTree<Char>.new('R', node => edges[node].char_list())
  expect "ABCDEFGHIJKL".char_list().filter_map(node => tree.immediate_dominator(node))
    == "RRRRRCCRRGRD".char_list()
}

data Cell { row: Int, column: Int }
Cell is Ordered

test "a node can be a record, in a graph that's never stored" {
  tree = DominatorTree.new(Cell { row: 0, column: 0 }, Cell { row, column } => {
    [Cell { row: row + 1, column }, Cell { row, column: column + 1 }].filter(
      cell => cell.row < 3 and cell.column < 3
    )
  })

  expect tree.nodes().size == 9
  expect tree.immediate_dominator(Cell { row: 0, column: 2 }) == Cell { row: 0, column: 1 }
  expect tree.immediate_dominator(Cell { row: 2, column: 2 }) == tree.root()
}

test "an unreachable node isn't mistaken for the root" {
  tree = DominatorTree<Text>.new("alone", _ => [])
  expect tree.immediate_dominator("alone") is none
  expect tree.immediate_dominator("lost") fails Unreachable { node: "lost" }
  expect tree.dominators("lost") fails Unreachable { node: "lost" }
  expect tree.children("lost") fails Unreachable { node: "lost" }
  expect tree.dominated_by("lost") fails Unreachable { node: "lost" }
  expect tree.nearest_common_dominator("alone", "lost") fails Unreachable { node: "lost" }
  expect "{Unreachable { node: 7 }}" == "7 can't be reached from the root"
}

data Dangling { address: Int }

test "the successor function's failure gets to the caller" {
  expect DominatorTree.new(0, address => {
    if address == 3 { fail Dangling { address } }
    [address + 1]
  }) fails Dangling { address: 3 }
}

test "of two unreachable nodes in one question, the first is named" {
  tree = tree_of([[1, 2], [1], []])
  expect tree.nearest_common_dominator(4, 3) fails Unreachable { node: 4 }
  expect tree.iterated_frontier([2, 4, 3]) fails Unreachable { node: 4 }
}
