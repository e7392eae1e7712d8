import dominators { Access, DominatorTree, Input, NoSuchEdge, NodeTaken, Split, Unreachable }

fn tree_of(successors: [List<Int>]) -> DominatorTree<Int> {
  DominatorTree.new(0, node => successors[node])
}

fn split(source: Int, target: Int, node: Int) -> Split<Int> { Split { source, target, node } }

test "a branch that skips a block" {
  original = tree_of([[1, 2], [2], []])
  tree = original.split_edges([split(0, 2, 9)])
  expect tree.nodes() == [0, 1, 2, 9] and tree.children(0) == [1, 2, 9]
  expect tree.frontier(9) == [2]

  retained = tree.retained_weights(_ => 1)
  expect retained[0] == 4 and retained[9] == 1
  expect original.nodes() == [0, 1, 2] and original.split_edges([]).nodes() == [0, 1, 2]
}

test "a repeated edge is split as one, which makes a place for a copy" {
  accesses: List<List<Access<Text>>> = [[:write("x")], [:write("x")], [:read("x")]]
  tree = tree_of([[1, 2, 2], [2], []]).split_edges([split(0, 2, 9)])
  flow = tree.data_flow(node => accesses.get(node) else [])
  expect flow.merged_at(2) == ["x"]
  expect flow.inputs(2, "x") == [
    Input<Int> { predecessor: 1, source: :write(1, 0) },
    Input<Int> { predecessor: 9, source: :write(0, 0) },
  ]
}

test "the new node on a back edge is its loop's latch" {
  tree = tree_of([[1], [2], [1, 3], []]).split_edges([split(2, 1, 9)])
  expect tree.children(2) == [3, 9] and tree.frontier(9) == [1]

  loops = tree.loops()
  expect loops.body(1) == [1, 2, 9] and loops.by_header[1].latches == [9]
}

test "the root's edge to itself" {
  tree = tree_of([[0, 1], []]).split_edges([split(0, 0, 9)])
  expect tree.root() == 0 and tree.children(0) == [1, 9]

  loops = tree.loops()
  expect loops.body(0) == [0, 9] and loops.by_header[0].latches == [9]
}

test "both edges of a cycle with two ways in" {
  tree = tree_of([[1, 2], [2], [1]]).split_edges([split(1, 2, 8), split(2, 1, 9)])
  expect tree.children(0) == [1, 2] and tree.children(1) == [8] and tree.children(2) == [9]

  loops = tree.loops()
  expect loops.by_header.is_empty() and loops.irreducible_regions == [[1, 2, 8, 9]]
}

test "the new node on the only way into a node dominates it" {
  // The edge is alone, or it's repeated, or the only others come from below its target.
  edges = each<List<List<Int>>>([[1], [2], []], [[1, 1], [2], []], [[1], [1, 2], [1]])
  tree = tree_of(edges).split_edges([split(0, 1, 9)])
  expect tree.dominators(2) == [2, 1, 9, 0]
  expect tree.frontier(9).is_empty() and tree.retained_weights(_ => 1)[9] == 3
}

test "a node stays where it is when both ways into it are split" {
  tree = tree_of([[1, 2], [2], []]).split_edges([split(0, 2, 8), split(1, 2, 9)])
  expect tree.children(0) == [1, 2, 8] and tree.children(1) == [9]
}

fn tree_with_dead_block() -> DominatorTree<Int> { tree_of([[1, 2], [2], [], [2]]) }

test "the first bad split fails the call" {
  tree = tree_with_dead_block()
  expect tree.split_edges([split(3, 2, 9)]) fails Unreachable { node: 3 }
  expect tree.split_edges([split(2, 0, 1)]) fails NoSuchEdge { source: 2, target: 0 }
  expect tree.split_edges([split(0, 2, 8), split(0, 2, 9)]) fails NoSuchEdge {
    source: 0,
    target: 2,
  }

  expect tree.split_edges([split(0, 2, 1), split(3, 2, 9)]) fails NodeTaken { node: 1 }
  expect tree.split_edges([split(0, 2, 9), split(1, 2, 9)]) fails NodeTaken { node: 9 }
  expect tree.split_edges([split(0, 2, 8), split(8, 2, 9)]) fails Unreachable { node: 8 }
  expect tree.nodes() == [0, 1, 2] and tree.children(0) == [1, 2]
}

test "a split's source is checked first, then its target, its edge and its new node" {
  tree = tree_with_dead_block()
  expect tree.split_edges([split(4, 3, 1)]) fails Unreachable { node: 4 }
  expect tree.split_edges([split(0, 3, 1)]) fails Unreachable { node: 3 }
  expect tree.split_edges([split(0, 2, 9), split(0, 2, 9)]) fails NoSuchEdge {
    source: 0,
    target: 2,
  }
}

test "a new node can have an unreachable node's name, and doesn't get its edges" {
  tree = tree_with_dead_block()
  expect tree.split_edges([split(0, 2, 3)]).children(0) == [1, 2, 3]
  expect tree.split_edges([split(0, 1, 3)]).split_edges([split(3, 2, 9)]) fails NoSuchEdge {
    source: 3,
    target: 2,
  }
}

test "a failure says what was wrong with the split" {
  expect "{NoSuchEdge { source: 2, target: 0 }}" == "there's no edge from 2 to 0 to split"
  expect "{NodeTaken { node: 7 }}" == "7 is already in the graph"
}
