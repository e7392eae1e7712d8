import dominators { Access, DominatorTree, Input, NoSuchEdge, NodeTaken, Split, Unreachable }
import random
import /test/shapes { tree_of }
import ./graphs { Graph, Insertion, all_insertions, each_small_graph, larger_graph, random_graph }
import ./model { Refusal }

fn split(source: Int, target: Int, node: Int) -> Split<Int> { Split { source, target, node } }

fn splits_of(insertions: [Insertion]) -> List<Split<Int>> {
  insertions.map(each => split(each.source, each.target, each.node))
}

// Compares the tree with the model, and its other calls with those of a tree that's built from the
// graph, which the other tests compare with the model.
fn check_is_tree_of(tree: DominatorTree<Int>, graph: Graph) {
  expected = model.dominance(graph)
  fresh = tree_of(graph.successors)
  expect tree.root() == 0 and tree.nodes() == expected.nodes
  for node in expected.nodes {
    expect tree.dominated_by(node) == expected.dominated[node].keys().sorted()
    expect tree.children(node) == fresh.children(node)
    expect tree.iterated_frontier([node]) == fresh.iterated_frontier([node])
  }

  expect tree.frontiers() == fresh.frontiers()
  expect tree.retained_weights(node => node) == fresh.retained_weights(node => node)

  loops = tree.loops()
  fresh_loops = fresh.loops()
  expect loops.by_header == fresh_loops.by_header
  expect loops.irreducible_regions == fresh_loops.irreducible_regions

  flow = tree.data_flow(recurring_accesses)
  fresh_flow = fresh.data_flow(recurring_accesses)
  for node in expected.nodes {
    expect flow.source(node, 0) == fresh_flow.source(node, 0)
    for variable in 0..3 {
      expect flow.inputs(node, variable) == fresh_flow.inputs(node, variable)
    }
  }
}

// A few variables come round again and again, so most graphs have merge points.
fn recurring_accesses(node: Int) -> List<Access<Int>> { [:read(node % 3), :write(node % 5)] }

// `original` is the tree of `graph`.
fn check_splits(original: DominatorTree<Int>, graph: Graph, insertions: [Insertion]) {
  tree = original.split_edges(splits_of(insertions))
  check_is_tree_of(tree, model.with_insertions(graph, insertions))
  expect tree.nodes() == (original.nodes() + insertions.map(each => each.node)).sorted()

  // A target moves under its new node if there's no other way into it, and nothing else moves.
  var parents = Map.of(original.nodes(), node => (node, original.immediate_dominator(node)))
  for Insertion { source, target, node } in insertions {
    parents[node] = source
    ways_in = graph.predecessors(target)
      .filter(each => original.is_reachable(each) and not original.dominates(target, each))

    if ways_in == [source] { parents[target] = node }
  }

  for node, parent in parents { expect tree.immediate_dominator(node) == parent }
}

// Returns about half of the graph's edges, in any order.
fn some_insertions(graph: Graph, edit rng: random.Rng) -> List<Insertion> {
  var insertions = all_insertions(graph, model.reached(graph, [0]))
  rng.shuffle(edit insertions)
  insertions.truncate(rng.below(insertions.size + 1))
  insertions
}

test "splitting any one edge of a small graph, or all of them, agrees with the model" {
  set_time_limit(120s)
  each_small_graph(graph => {
    tree = tree_of(graph.successors)
    all = all_insertions(graph, model.reached(graph, [0]))
    for insertion in all { check_splits(tree, graph, [insertion]) }

    check_splits(tree, graph, all)
  })
}

test "splitting a random graph, and then the result, agrees with the model" (seed: Int) {
  var rng = random.new(seed)
  graph = random_graph(rng.below(1 << 32))
  tree = tree_of(graph.successors)
  first = some_insertions(graph, edit rng)
  check_splits(tree, graph, first)
  check_is_tree_of(tree, graph)

  changed = model.with_insertions(graph, first)
  check_splits(tree.split_edges(splits_of(first)), changed, some_insertions(changed, edit rng))
}

test "splitting a larger graph agrees with the model" {
  seed = each(0..4)
  var rng = random.new(seed)
  graph = larger_graph(seed)
  check_splits(tree_of(graph.successors), graph, some_insertions(graph, edit rng))
}

fn refusal(tree: DominatorTree<Int>, insertions: [Insertion]) -> Refusal? {
  _ = tree.split_edges(splits_of(insertions)) catch e {
    return match e {
      Unreachable { node } => :unreachable(node)
      NoSuchEdge { source, target } => :no_edge(source, target)
      NodeTaken { node } => :taken(node)
    }
  }

  none
}

test "a damaged list fails as the model says, and leaves the tree as it was" (seed: Int) {
  var rng = random.new(seed)
  graph = random_graph(rng.below(1 << 32))
  tree = tree_of(graph.successors)

  // Each round damages the list further, with a part of another split or with any node.
  var insertions = some_insertions(graph, edit rng)
  for _ in 0..insertions.size {
    other = insertions[rng.below(insertions.size)]
    node = rng.below(graph.successors.size + 2)
    at = rng.below(insertions.size)
    match rng.below(5) {
      0 => insertions[at].source = node
      1 => insertions[at].target = node
      2 => insertions[at].node = node
      3 => insertions[at].node = other.node
      else => insertions[at] = Insertion { ..other, node }
    }

    expect refusal(tree, insertions) == model.first_refusal(graph, insertions)
  }

  check_is_tree_of(tree, graph)
}

test "a branch that skips a block" {
  original = tree_of([[1, 2], [2], []])
  tree = original.split_edges([split(0, 2, 9)])
  expect tree.nodes() == [0, 1, 2, 9] and tree.children(0) == [1, 2, 9]
  expect tree.frontier(9) == [2]

  retained = tree.retained_weights(_ => 1)
  expect retained[0] == 4 and retained[9] == 1
  expect original.nodes() == [0, 1, 2] and original.split_edges([]).nodes() == [0, 1, 2]
}

test "a repeated edge is split as one, which makes a place for a copy" {
  accesses: List<List<Access<Text>>> = [[:write("x")], [:write("x")], [:read("x")]]
  tree = tree_of([[1, 2, 2], [2], []]).split_edges([split(0, 2, 9)])
  flow = tree.data_flow(node => accesses.get(node) else [])
  expect flow.merged_at(2) == ["x"]
  expect flow.inputs(2, "x") == [
    Input<Int> { predecessor: 1, source: :write(1, 0) },
    Input<Int> { predecessor: 9, source: :write(0, 0) },
  ]
}

test "the new node on a back edge is its loop's latch" {
  tree = tree_of([[1], [2], [1, 3], []]).split_edges([split(2, 1, 9)])
  expect tree.children(2) == [3, 9] and tree.frontier(9) == [1]

  loops = tree.loops()
  expect loops.body(1) == [1, 2, 9] and loops.by_header[1].latches == [9]
}

test "the root's edge to itself" {
  tree = tree_of([[0, 1], []]).split_edges([split(0, 0, 9)])
  expect tree.root() == 0 and tree.children(0) == [1, 9]

  loops = tree.loops()
  expect loops.body(0) == [0, 9] and loops.by_header[0].latches == [9]
}

test "both edges of a cycle with two ways in" {
  tree = tree_of([[1, 2], [2], [1]]).split_edges([split(1, 2, 8), split(2, 1, 9)])
  expect tree.children(0) == [1, 2] and tree.children(1) == [8] and tree.children(2) == [9]

  loops = tree.loops()
  expect loops.by_header.is_empty() and loops.irreducible_regions == [[1, 2, 8, 9]]
}

test "the new node on the only way into a node dominates it" {
  // The edge is alone, or it's repeated, or the only others come from below its target.
  edges = each<List<List<Int>>>([[1], [2], []], [[1, 1], [2], []], [[1], [1, 2], [1]])
  tree = tree_of(edges).split_edges([split(0, 1, 9)])
  expect tree.dominators(2) == [2, 1, 9, 0]
  expect tree.frontier(9).is_empty() and tree.retained_weights(_ => 1)[9] == 3
}

test "a node stays where it is when both ways into it are split" {
  tree = tree_of([[1, 2], [2], []]).split_edges([split(0, 2, 8), split(1, 2, 9)])
  expect tree.children(0) == [1, 2, 8] and tree.children(1) == [9]
}

fn tree_with_dead_block() -> DominatorTree<Int> { tree_of([[1, 2], [2], [], [2]]) }

test "the first bad split fails the call" {
  tree = tree_with_dead_block()
  expect tree.split_edges([split(3, 2, 9)]) fails Unreachable { node: 3 }
  expect tree.split_edges([split(2, 0, 1)]) fails NoSuchEdge { source: 2, target: 0 }
  expect tree.split_edges([split(0, 2, 8), split(0, 2, 9)]) fails NoSuchEdge {
    source: 0,
    target: 2,
  }

  expect tree.split_edges([split(0, 2, 1), split(3, 2, 9)]) fails NodeTaken { node: 1 }
  expect tree.split_edges([split(0, 2, 9), split(1, 2, 9)]) fails NodeTaken { node: 9 }
  expect tree.split_edges([split(0, 2, 8), split(8, 2, 9)]) fails Unreachable { node: 8 }
  expect tree.nodes() == [0, 1, 2] and tree.children(0) == [1, 2]
}

test "a split's source is checked first, then its target, its edge and its new node" {
  tree = tree_with_dead_block()
  expect tree.split_edges([split(4, 3, 1)]) fails Unreachable { node: 4 }
  expect tree.split_edges([split(0, 3, 1)]) fails Unreachable { node: 3 }
  expect tree.split_edges([split(0, 2, 9), split(0, 2, 9)]) fails NoSuchEdge {
    source: 0,
    target: 2,
  }
}

test "a new node can have an unreachable node's name, and doesn't get its edges" {
  tree = tree_with_dead_block()
  expect tree.split_edges([split(0, 2, 3)]).children(0) == [1, 2, 3]
  expect tree.split_edges([split(0, 1, 3)]).split_edges([split(3, 2, 9)]) fails NoSuchEdge {
    source: 3,
    target: 2,
  }
}

test "a failure says what was wrong with the split" {
  expect "{NoSuchEdge { source: 2, target: 0 }}" == "there's no edge from 2 to 0 to split"
  expect "{NodeTaken { node: 7 }}" == "7 is already in the graph"
}

test "a new node's edge can be split in the result" {
  tree = tree_of([[1], [1, 2], []])
    .split_edges([split(0, 1, 9)])
    .split_edges([split(9, 1, 8), split(1, 1, 7)])

  expect tree.dominators(2) == [2, 1, 8, 9, 0] and tree.retained_weights(_ => 1)[9] == 5

  loops = tree.loops()
  expect loops.body(1) == [1, 7] and loops.by_header[1].latches == [7]

  accesses: List<List<Access<Text>>> = [[:write("x")], [:read("x"), :write("x")]]
  expect tree.data_flow(node => accesses.get(node) else []).inputs(1, "x") == [
    Input<Int> { predecessor: 7, source: :write(1, 1) },
    Input<Int> { predecessor: 8, source: :write(0, 0) },
  ]
}
