// Makes every call with nodes of several types. It's mostly here for `stet prove`, which proves
// generic code only for the types that it's given. An importer has to prove it again for its own,
// and a proof that's found for Int may not be found for these.
import dominators { Access, DominatorTree, PostDominatorTree, Split }

data Block { function: Text, label: Int }
Block is Ordered

// 0 leads to a loop of 1 and 2, which leads to the exit, 3.
const edges: List<(Size, Size)> = [(0, 1), (1, 2), (2, 1), (2, 3)]

// The nodes have to be in ascending order, and `spare` is none of them.
fn are_answers_right<Node: Ordered + Key + Copy + Owned>(nodes: List<Node>, spare: Node) -> Bool {
  var successors = Map<Node, List<Node>>()
  for (source, target) in edges {
    successors.get_or_insert(nodes[source], []).push(nodes[target])
  }

  tree = DominatorTree.new(nodes[0], node => successors.get(node) else [])
  post_tree = PostDominatorTree.new(nodes[0], nodes[3..], node => successors.get(node) else [])
  (is_tree_right(tree, nodes)
      and is_flow_right(tree, nodes)
      and is_split_right(tree, nodes, spare)
      and is_post_tree_right(post_tree, nodes)) catch _ {
    false
  }
}

fn is_tree_right<Node: Ordered + Key + Copy + Owned>(
  tree: DominatorTree<Node>,
  nodes: [Node],
) -> Bool {
  [entry, header, latch, exit] = nodes else return false
  loops = tree.loops()
  tree.root() == entry
    and tree.nodes() == nodes
    and tree.strictly_dominates(header, exit)
    and tree.immediate_dominator(exit) == latch
    and tree.dominators(exit) == nodes.reversed()
    and tree.children(header) == [latch]
    and tree.dominated_by(latch) == [latch, exit]
    and tree.nearest_common_dominator(exit, header) == header
    and tree.frontier(latch) == [header]
    and tree.frontiers()[latch] == [header]
    and tree.iterated_frontier([latch]) == [header]
    and tree.retained_weights(_ => 1).values() == [4, 3, 2, 1]
    and loops.body(header) == nodes[1..3].list()
    and loops.depth(latch) == 1
}

// The variables are of the nodes' type. The latch reads one and then writes it, as does the exit.
fn is_flow_right<Node: Ordered + Key + Copy + Owned>(
  tree: DominatorTree<Node>,
  nodes: [Node],
) -> Bool {
  [entry, header, latch, exit] = nodes else return false
  variable = entry
  var accesses = Map<Node, List<Access<Node>>>()
  for node in [latch, exit] { accesses[node] = [:read(variable), :write(variable)] }

  flow = tree.data_flow(node => accesses.get(node) else [])
  inputs = flow.inputs(header, variable) else return false
  of_write = flow.uses_of_write(latch, 1) else return false
  of_merge = flow.uses_of_merge(header, variable) else return false
  flow.merged_at(header) == [variable]
    and inputs.map(input => input.source) == [:entry, :write(latch, 1)]
    and flow.source(latch, 0) == :merge(header)
    and of_write.reads.map(place => place.node) == [exit]
    and of_write.inputs.map(edge => edge.predecessor) == [latch]
    and of_merge.reads.map(place => place.node) == [latch]
    and flow.possibly_unset_reads().map(place => place.node) == [latch]
}

fn is_split_right<Node: Ordered + Key + Copy + Owned>(
  tree: DominatorTree<Node>,
  nodes: [Node],
  spare: Node,
) -> Bool {
  [entry, header, latch, _] = nodes else return false
  split_tree = tree.split_edges([Split { source: entry, target: header, node: spare }])
  split_tree.dominators(latch) == [latch, header, spare, entry]
}

fn is_post_tree_right<Node: Ordered + Key + Copy + Owned>(
  tree: PostDominatorTree<Node>,
  nodes: [Node],
) -> Bool {
  [entry, header, latch, exit] = nodes else return false
  tree.nodes() == nodes
    and tree.nodes_reaching_no_exit().is_empty()
    and tree.top_nodes() == [exit]
    and tree.strictly_post_dominates(exit, header)
    and tree.immediate_post_dominator(header) == latch
    and tree.post_dominators(entry) == nodes
    and tree.children(latch) == [header]
    and tree.post_dominated_by(header) == [entry, header]
    and tree.nearest_common_post_dominator(entry, latch) == latch
    and tree.frontier(header) == [latch]
    and tree.frontiers()[header] == [latch]
    and tree.iterated_frontier([header]) == [latch]
}

data WrongAnswer { node_type: Text }

fn main() {
  // The package's own numbers are u32s, and the greatest of those is its virtual exit.
  if not are_answers_right<u32>([0, 7, 300, u32.max_value()], 8) {
    fail WrongAnswer { node_type: "u32" }
  }

  if not are_answers_right<List<Int>>([[], [-1, 5], [2], [2, 0]], [1]) {
    fail WrongAnswer { node_type: "list" }
  }

  blocks = [("f", 2), ("f", 10), ("g", 0), ("main", -1)].map(((function, label)) => Block {
    function,
    label,
  })

  if not are_answers_right(blocks, Block { function: "f", label: 3 }) {
    fail WrongAnswer { node_type: "record" }
  }
}
