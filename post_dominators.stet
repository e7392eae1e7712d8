part of dominators

import ./core/proofs/reversal

// No node has this number, since a Map has fewer than 2^32 entries.
const virtual_exit: u32 = 0xffff_ffff

// Says which nodes every path from a given node to an exit passes through. It has the nodes that
// the root reaches and that reach an exit. At its top is a virtual exit, which follows all the real
// ones. That's never in a list of nodes, and where it's the answer, a function returns none.
pub type PostDominatorTree<Node: Ordered + Key + Copy + Owned> {
  // Every reachable node, whether or not it reaches an exit. Its number is its position.
  numbers: Map<Node, ()>,
  // The tree of the reversed graph, whose nodes are those numbers and the virtual exit.
  reversed: DominatorTree<u32>,
} where numbers.size <= u32.max_value()
  claim @reversed.root() == virtual_exit
  claim every later: u32, earlier: u32 {
    if @reversed.has_edge(later, earlier) { earlier < @numbers.size }
  }

// A question was about a node that's reachable, but has no path to an exit.
pub data ReachesNoExit<Node: Owned> { node: Node }

ReachesNoExit<Node: Owned + Shown> is Shown {
  fn text(self) -> Text { "{@node} has no path to an exit" }
}

// Builds the tree in O(edges × log nodes) time. It calls `successors` once for each reachable node,
// and only fails if that does. An exit that the root doesn't reach is ignored.
pub fn PostDominatorTree.new<Node: Ordered + Key + Copy + Owned, E>(
  root: Node,
  exits: [Node],
  successors: fn(Node) -> List<Node> fails E,
) -> PostDominatorTree<Node> fails E {
  claim if succeeds {
    every node: Node { result.is_reachable(node) == reaches(successors, root, node) }
  }

  // The tree has just the nodes that the root reaches and that reach an exit.
  claim if succeeds {
    every node: Node {
      result.is_in_tree(node)
        == (reaches(successors, root, node)
          and any exit in exits { reaches(successors, node, exit) })
    }
  }

  // One node post-dominates another exactly when the second is in the tree, and every route from it
  // to an exit passes through the first.
  claim if succeeds {
    every a: Node, b: Node {
      result.is_above(a, b)
        == (result.is_in_tree(b) and every exit in exits { must_pass(successors, b, exit, a) })
    }
  }

  claim if succeeds {
    every a: Node, b: Node {
      result.has_edge(a, b)
        == (reaches(successors, root, a) and leads_to(successors, a, b) and result.is_in_tree(b))
    }
  }

  found = search.explore(root, successors)
  predecessors = analysis.predecessors_of(found)
  proof numbering.packing_mirrors(successors, found, predecessors)

  reached_exits = numbers_of(exits, found)
  proof reversal.answers_reverse(
    successors,
    found.numbers,
    predecessors,
    found.parents,
    exits,
    number => earlier_nodes(predecessors, reached_exits, number),
    virtual_exit,
  )
  reversed =
    DominatorTree.new(virtual_exit, number => earlier_nodes(predecessors, reached_exits, number))
  PostDominatorTree { numbers: found.numbers, reversed }
}

// Returns the numbers of those of the nodes that the search found.
fn numbers_of<Node: Key + Copy + Owned>(nodes: [Node], found: search.Search<Node>) -> List<u32> {
  claim every number: u32 {
    result.has(number) == (number < found.numbers.size and nodes.has(found.numbers.key_at(number)))
  }

  nodes.filter_map(node => u32(try found.numbers.position(node)))
}

// Returns a node's successors in the reversed graph, where only the virtual exit isn't numbered.
fn earlier_nodes(predecessors: Adjacency, exits: [u32], number: u32) -> List<u32> {
  if number < predecessors.node_count() { predecessors.of(number) } else { exits }
}

// Returns the nodes in the tree, which are the reachable ones that reach an exit.
pub fn PostDominatorTree.nodes(self) -> List<Node> {
  claim every node: Node { result.has(node) == @is_in_tree(node) } by {
    if @number_in_tree(node) is some(number) {
      all_are_under_root(@reversed.graph.tree.parents, number)
    }
  }

  claim is_ascending(result)

  @sorted_nodes(@reversed.graph.tree.subtree(0))
}

// Returns the reachable nodes that have no path to an exit, such as those of an endless loop.
pub fn PostDominatorTree.nodes_reaching_no_exit(self) -> List<Node> {
  claim every node: Node { result.has(node) == @reaches_no_exit(node) }
  claim is_ascending(result)

  @numbers.keys().filter(node => not @has(node)).sorted()
}

// Whether the node is reachable, and reaches an exit.
pub fn PostDominatorTree.has(self, node: Node) -> Bool {
  claim result == @is_in_tree(node)

  @numbers.position(node) is some(number) and @reversed.is_reachable(u32(number))
}

// Whether every path from `b` to an exit passes through `a`, in constant time. A node in the tree
// post-dominates itself. It's false if either node isn't in the tree.
pub fn PostDominatorTree.post_dominates(self, a: Node, b: Node) -> Bool {
  claim result == @is_above(a, b)

  top = @numbers.position(a) else return false
  number = @numbers.position(b) else return false
  @reversed.dominates(u32(top), u32(number))
}

pub fn PostDominatorTree.strictly_post_dominates(self, a: Node, b: Node) -> Bool {
  claim result == (a != b and @is_above(a, b))

  a != b and @post_dominates(a, b)
}

// Returns the first other node that every path from `node` to an exit passes through, or none if
// those paths only meet at the virtual exit.
pub fn PostDominatorTree.immediate_post_dominator(self, node: Node) -> Node?
    fails Unreachable<Node> | ReachesNoExit<Node> {
  claim fails == not @is_in_tree(node)
  claim if fails Unreachable { node: named } { named == node and not @is_reachable(node) }
  claim if fails ReachesNoExit { node: named } { named == node and @reaches_no_exit(node) }

  // The node's other post-dominators are just those of the answer.
  claim if succeeds {
    every other: Node {
      (result is some(parent) and @is_above(other, parent))
        == (other != node and @is_above(other, node))
    }
  }

  @node_at(@reversed.graph.tree.parents[@number_of(node)])
}

// Returns the nodes that post-dominate `node`, nearest first, beginning with the node itself.
pub fn PostDominatorTree.post_dominators(self, node: Node) -> List<Node>
    fails Unreachable<Node> | ReachesNoExit<Node> {
  claim fails == not @is_in_tree(node)
  claim if fails Unreachable { node: named } { named == node and not @is_reachable(node) }
  claim if fails ReachesNoExit { node: named } { named == node and @reaches_no_exit(node) }
  claim if succeeds {
    every other: Node { result.has(other) == @is_above(other, node) }
  }

  // None is at or above a later one, so they're nearest first, and none is there twice.
  claim if succeeds {
    every j in 0..result.size, i in 0..j { not @is_above(result[i], result[j]) }
  }

  @nodes_at(@reversed.graph.tree.path_to_root(@number_of(node)))
}

// Returns the nodes that have no immediate post-dominator but the virtual exit. Those are all the
// reachable exits, and any node whose ways out have no other node in common.
pub fn PostDominatorTree.top_nodes(self) -> List<Node> {
  claim every node: Node { result.has(node) == @is_just_above(none, node) }
  claim is_ascending(result)

  proof @parents_are_just_above()
  @sorted_nodes(@reversed.graph.tree.children(0))
}

// Returns the nodes whose immediate post-dominator is `node`.
pub fn PostDominatorTree.children(self, node: Node) -> List<Node>
    fails Unreachable<Node> | ReachesNoExit<Node> {
  claim fails == not @is_in_tree(node)
  claim if fails Unreachable { node: named } { named == node and not @is_reachable(node) }
  claim if fails ReachesNoExit { node: named } { named == node and @reaches_no_exit(node) }
  claim if succeeds {
    every other: Node { result.has(other) == @is_just_above(node, other) }
  }

  claim if succeeds { is_ascending(result) }

  proof @parents_are_just_above()
  @sorted_nodes(@reversed.graph.tree.children(@number_of(node)))
}

// Returns the nodes that `node` post-dominates, including itself.
pub fn PostDominatorTree.post_dominated_by(self, node: Node) -> List<Node>
    fails Unreachable<Node> | ReachesNoExit<Node> {
  claim fails == not @is_in_tree(node)
  claim if fails Unreachable { node: named } { named == node and not @is_reachable(node) }
  claim if fails ReachesNoExit { node: named } { named == node and @reaches_no_exit(node) }
  claim if succeeds {
    every other: Node { result.has(other) == @is_above(node, other) }
  }

  claim if succeeds { is_ascending(result) }

  @sorted_nodes(@reversed.graph.tree.subtree(@number_of(node)))
}

// Returns the lowest node in the tree that post-dominates both, or none if only the virtual exit
// does. It takes time proportional to the answer's distance from whichever is nearer.
pub fn PostDominatorTree.nearest_common_post_dominator(self, a: Node, b: Node) -> Node?
    fails Unreachable<Node> | ReachesNoExit<Node> {
  claim fails == not (@is_in_tree(a) and @is_in_tree(b))
  claim if fails Unreachable { node } { (node == a or node == b) and not @is_reachable(node) }
  claim if fails ReachesNoExit { node } { (node == a or node == b) and @reaches_no_exit(node) }
  claim if succeeds {
    every other: Node {
      (result is some(common) and @is_above(other, common))
        == (@is_above(other, a) and @is_above(other, b))
    }
  }

  @node_at(@reversed.graph.tree.nearest_common_ancestor(@number_of(a), @number_of(b)))
}

// Returns the branches that decide whether `node` is run, which it's said to be control dependent
// on: those that it doesn't strictly post-dominate, though it post-dominates one of their
// successors. It takes logarithmic time for each of them.
pub fn PostDominatorTree.frontier(self, node: Node) -> List<Node>
    fails Unreachable<Node> | ReachesNoExit<Node> {
  claim fails == not @is_in_tree(node)
  claim if fails Unreachable { node: named } { named == node and not @is_reachable(node) }
  claim if fails ReachesNoExit { node: named } { named == node and @reaches_no_exit(node) }
  claim if succeeds {
    every other: Node { result.has(other) == @is_in_frontier(node, other) }
  }

  claim if succeeds { is_ascending(result) }

  proof @frontiers_carry_over()
  @sorted_nodes(frontiers.of(@reversed.graph, @number_of(node)))
}

// Returns the frontier of every node in the tree. Their total size can be quadratic in the graph's.
pub fn PostDominatorTree.frontiers(self) -> Map<Node, List<Node>> {
  claim every node: Node { result.has(node) == @is_in_tree(node) }
  claim every node, frontier in result {
    every other: Node { frontier.has(other) == @is_in_frontier(node, other) }
  }

  claim is_ascending(result.keys()) and every _, frontier in result { is_ascending(frontier) }

  // Here it takes two lookups to get from a number to its node, and the virtual exit has none. So
  // this names each node once, and sorts the entries. Sorting the numbers, as the dominator tree
  // does, took twice as long when the nodes were in no order.
  proof @frontiers_carry_over()
  var entries = List<(Node, List<Node>)>()
  entries.reserve(@reversed.numbers.size)
  for number, frontier in take frontiers.all(@reversed.graph) {
    invariant every entry in entries {
      @is_in_tree(entry.0)
        and every other: Node { entry.1.has(other) == @is_in_frontier(entry.0, other) }
    }

    invariant every node: Node {
      if @number_in_tree(node) is some(done) and done < number {
        any entry in entries { entry.0 == node }
      }
    }

    invariant every entry in entries { is_ascending(entry.1) }
    invariant entries.all_distinct(entry => entry.0)
      and every entry in entries { @number_in_tree(entry.0) is some(done) and done < number }

    if @node_at(number) is some(node) { entries.push((node, @sorted_nodes(frontier))) }
  }

  map_in_order(entries)
}

// Returns the frontiers of `nodes`, the frontiers of what's in those, and so on. Those are all the
// branches that `nodes` depend on, however indirectly. It takes about as long as the frontiers of
// `nodes` and of the answer are, and near-linear time at most.
pub fn PostDominatorTree.iterated_frontier(self, nodes: [Node]) -> List<Node>
    fails Unreachable<Node> | ReachesNoExit<Node> {
  claim fails == any node in nodes { not @is_in_tree(node) }
  claim if fails Unreachable { node } { nodes.has(node) and not @is_reachable(node) }
  claim if fails ReachesNoExit { node } { nodes.has(node) and @reaches_no_exit(node) }
  claim if succeeds {
    every other: Node { result.has(other) == @is_in_iterated_frontier(nodes, other) }
  }

  claim if succeeds { is_ascending(result) }

  starts = nodes.map(node => u32(@number_of(node)))
  proof @iterated_frontier_carries_over(nodes, starts)
  @sorted_nodes(frontiers.iterated(@reversed.graph, starts))
}

// `reversed` numbers its nodes afresh. These helpers go between its numbers and the caller's nodes.

fn PostDominatorTree.number_of(self, node: Node) -> Size
    fails Unreachable<Node> | ReachesNoExit<Node> {
  claim if succeeds { result < @reversed.numbers.size }

  position = @numbers.position(node) else fail Unreachable { node }
  @reversed.numbers.position(u32(position)) else fail ReachesNoExit { node }
}

fn PostDominatorTree.node_at(self, number: Size) -> Node? {
  proved require number < @reversed.numbers.size

  position = @reversed.node_at(number)
  proof @only_virtual_exit_is_unnumbered(position)
  if position == virtual_exit { none } else { numbered_key(@numbers, position) }
}

fn PostDominatorTree.nodes_at(self, numbers: [u32]) -> List<Node> {
  proved require every number in numbers { number < @reversed.numbers.size }
  claim every node: Node {
    result.has(node) == (@number_in_tree(node) is some(number) and numbers.has(u32(number)))
  }

  claim if numbers.all_distinct(number => number) { result.all_distinct(node => node) }
  claim if is_descending(numbers) {
    every j in 0..result.size, i in 0..j {
      @number_in_tree(result[i]) is some(x) and @number_in_tree(result[j]) is some(y) and x > y
    }
  }

  numbers.filter_map(number => @node_at(number))
}

fn PostDominatorTree.sorted_nodes(self, numbers: [u32]) -> List<Node> {
  proved require every number in numbers { number < @reversed.numbers.size }
  claim every node: Node {
    result.has(node) == (@number_in_tree(node) is some(number) and numbers.has(u32(number)))
  }

  claim if numbers.all_distinct(number => number) { is_ascending(result) }

  var nodes = @nodes_at(numbers)
  nodes.sort()
  nodes
}

pub spec fn PostDominatorTree.is_reachable(self, node: Node) -> Bool { @numbers.has(node) }

pub spec fn PostDominatorTree.is_in_tree(self, node: Node) -> Bool {
  @numbers.position(node) is some(number) and @reversed.is_reachable(u32(number))
}

pub spec fn PostDominatorTree.reaches_no_exit(self, node: Node) -> Bool {
  @is_reachable(node) and not @is_in_tree(node)
}

// Whether `a` is `b`, or one of its ancestors in the tree.
pub spec fn PostDominatorTree.is_above(self, a: Node, b: Node) -> Bool {
  @numbers.position(a) is some(top)
    and @numbers.position(b) is some(number)
    and @reversed.is_above(u32(top), u32(number))
}

// Whether the post-dominators of `parent` are those of `node`, apart from `node` itself. A parent
// of none is the virtual exit, which has none.
pub spec fn PostDominatorTree.is_just_above(self, parent: Node?, node: Node) -> Bool {
  @is_in_tree(node) and (if parent is some(known) { @is_in_tree(known) }) and every other: Node {
    (parent is some(known) and @is_above(other, known))
      == (other != node and @is_above(other, node))
  }
}

// Whether `source` is reachable, and has an edge to `target`, which is in the tree.
pub spec fn PostDominatorTree.has_edge(self, source: Node, target: Node) -> Bool {
  @numbers.position(source) is some(earlier)
    and @numbers.position(target) is some(later)
    and @reversed.has_edge(u32(later), u32(earlier))
}

// Whether `top` post-dominates a successor of `node`, and doesn't strictly post-dominate `node`.
pub spec fn PostDominatorTree.is_in_frontier(self, top: Node, node: Node) -> Bool {
  opaque

  (top == node or not @is_above(top, node))
    and any target: Node { @has_edge(node, target) and @is_above(top, target) }
}

// Whether going from one of `nodes` to a node in its frontier, once or more, gets to `end`.
pub spec fn PostDominatorTree.is_in_iterated_frontier(self, nodes: [Node], end: Node) -> Bool {
  opaque

  any start in nodes { has_chain((a, b) => @is_in_frontier(a, b), start, end) }
}

spec fn PostDominatorTree.number_in_tree(self, node: Node) -> Int? {
  position = try @numbers.position(node)
  @reversed.numbers.position(u32(position))
}
