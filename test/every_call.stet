// Makes every public call on one small graph, with nodes of any type, and checks the answers. Add
// each new call here. node_types.stet, slow/importer.sh and slow/no_claims.sh all run it.
import dominators {
  Access, DataFlow, DominatorTree, Loops, NoSuchEdge, NodeTaken, PostDominatorTree, ReachesNoExit,
  Split, Unreachable, WeightOverflow,
}

pub data WrongAnswer { call: Text }

// The entry leads to a loop, whose header branches left and right. Those meet at the latch, which
// goes back to the header or on to the exit. The spare node isn't in the graph.
//
// A caller names the seven nodes in that order, and all but the spare one have to be ascending.
pub type Names<Node: Owned> = [Node; 7]

pub fn successor_table<Node: Key + Copy + Owned>(names: Names<Node>) -> Map<Node, List<Node>> {
  [entry, header, left, right, latch, exit, _] = names
  Map.of_pairs([
    (entry, [header]),
    (header, [left, right]),
    (left, [latch]),
    (right, [latch]),
    (latch, [header, exit]),
  ])
}

// The only variable is named after the spare node.
pub fn access_table<Node: Key + Copy + Owned>(names: Names<Node>) -> Map<Node, List<Access<Node>>> {
  [_, _, left, _, latch, _, variable] = names
  Map.of_pairs([(left, [:write(variable), :read(variable)]), (latch, [:read(variable)])])
}

// It makes the calls with functions that have no side effects, which are what the claims cover.
pub fn check_with_tables<Node: Ordered + Key + Copy + Owned>(names: Names<Node>) {
  successors = successor_table(names)
  accesses = access_table(names)
  check_with(
    names,
    node => successors.get(node) else [],
    _ => 1,
    node => accesses.get(node) else [],
  )
}

// The functions have to agree with the tables, and every weight has to be 1.
pub fn check_with<Node: Ordered + Key + Copy + Owned, E>(
  names: Names<Node>,
  successors: fn(Node) -> List<Node> fails E,
  weight: fn(Node) -> Int,
  accesses: fn(Node) -> List<Access<Node>>,
)
    fails WrongAnswer | Unreachable<Node> | ReachesNoExit<Node> | WeightOverflow<Node> | NoSuchEdge<Node> | NodeTaken<Node> | E {
  [entry, _, _, _, _, exit, _] = names
  tree = DominatorTree.new(entry, successors)
  check_tree(tree, names)
  check("retained_weights", tree.retained_weights(weight).values() == [6, 5, 1, 1, 2, 1])
  check_loops(tree.loops(), names)
  check_flow(tree.data_flow(accesses), names)
  check_splits(tree, names)
  check_post_tree(PostDominatorTree.new(entry, [exit], successors), names)
}

fn check(call: Str, is_right: Bool) {
  if not is_right { fail WrongAnswer { call } }
}

fn check_tree<Node: Ordered + Key + Copy + Owned>(tree: DominatorTree<Node>, names: Names<Node>) {
  [entry, header, left, right, latch, exit, spare] = names
  check("root", tree.root() == entry)
  check("nodes", tree.nodes() == names[..6])
  check("is_reachable", tree.is_reachable(exit) and not tree.is_reachable(spare))
  check("dominates", tree.dominates(header, latch))
  check("strictly_dominates", tree.strictly_dominates(header, exit))
  check("strictly_dominates", not tree.strictly_dominates(left, left))
  check("immediate_dominator", tree.immediate_dominator(latch) == header)
  check("dominators", tree.dominators(exit) == [exit, latch, header, entry])
  check("children", tree.children(header) == [left, right, latch])
  check("dominated_by", tree.dominated_by(latch) == [latch, exit])
  check("nearest_common_dominator", tree.nearest_common_dominator(left, exit) == header)
  check("frontier", tree.frontier(left) == [latch])
  check("frontiers", tree.frontiers()[latch] == [header])
  check("iterated_frontier", tree.iterated_frontier([left]) == [header, latch])
}

fn check_loops<Node: Ordered + Key + Copy + Owned>(loops: Loops<Node>, names: Names<Node>) {
  [_, header, _, right, latch, exit, _] = names
  check("by_header", loops.by_header.keys() == [header])
  check("irreducible_regions", loops.irreducible_regions.is_empty())
  check("body", loops.body(header) == names[1..5].list())
  check("depth", loops.depth(latch) == 1 and loops.depth(exit) == 0)
  check("innermost", loops.innermost(right)?.header == header)
}

fn check_flow<Node: Ordered + Key + Copy + Owned>(flow: DataFlow<Node, Node>, names: Names<Node>) {
  [_, header, left, _, latch, _, variable] = names
  check("merged_at", flow.merged_at(header) == [variable] and flow.merged_at(latch) == [variable])
  check("source", flow.source(latch, 0) == :merge(latch))
  check("possibly_unset_reads", flow.possibly_unset_reads().map(place => place.node) == [latch])

  at_header = flow.inputs(header, variable) else []
  at_latch = flow.inputs(latch, variable) else []
  check("inputs", at_header.map(input => input.source) == [:entry, :merge(latch)])
  check("inputs", at_latch.map(input => input.source) == [:write(left, 0), :merge(header)])

  of_write = flow.uses_of_write(left, 0) else fail WrongAnswer { call: "uses_of_write" }
  check("uses_of_write", of_write.reads.map(place => place.node) == [left])
  check("uses_of_write", of_write.inputs.map(edge => edge.predecessor) == [left])

  of_merge = flow.uses_of_merge(latch, variable) else fail WrongAnswer { call: "uses_of_merge" }
  check("uses_of_merge", of_merge.reads.map(place => place.node) == [latch])
}

fn check_splits<Node: Ordered + Key + Copy + Owned>(tree: DominatorTree<Node>, names: Names<Node>) {
  [entry, header, _, _, latch, exit, spare] = names
  entering = tree.split_edges([Split { source: entry, target: header, node: spare }])
  check("split_edges", entering.dominators(latch) == [latch, header, spare, entry])

  leaving = tree.split_edges([Split { source: latch, target: exit, node: spare }])
  check("split_edges", leaving.immediate_dominator(exit) == spare)
}

fn check_post_tree<Node: Ordered + Key + Copy + Owned>(
  tree: PostDominatorTree<Node>,
  names: Names<Node>,
) {
  [entry, header, left, right, latch, exit, spare] = names
  check("post nodes", tree.nodes() == names[..6])
  check("has", tree.has(entry) and not tree.has(spare))
  check("nodes_reaching_no_exit", tree.nodes_reaching_no_exit().is_empty())
  check("top_nodes", tree.top_nodes() == [exit])
  check("post_dominates", tree.post_dominates(latch, header))
  check("strictly_post_dominates", tree.strictly_post_dominates(exit, header))
  check("strictly_post_dominates", not tree.strictly_post_dominates(left, header))
  check("immediate_post_dominator", tree.immediate_post_dominator(header) == latch)
  check("post_dominators", tree.post_dominators(left) == [left, latch, exit])
  check("post children", tree.children(latch) == [header, left, right])
  check("post_dominated_by", tree.post_dominated_by(header) == [entry, header])
  check("nearest_common_post_dominator", tree.nearest_common_post_dominator(left, right) == latch)
  check("post frontier", tree.frontier(left) == [header])
  check("post frontiers", tree.frontiers()[header] == [latch])
  check("post iterated_frontier", tree.iterated_frontier([left]) == [header, latch])
}
