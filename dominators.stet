// Dominator and post-dominator trees for any rooted directed graph, with dominance frontiers,
// natural loops, retained weights, and the flow of variables from their writes to their reads.
//
// Every list or map of nodes is in ascending order, unless its function says otherwise, so no
// answer depends on the order in which successors are listed.

pub module

// A guard in a generic function mustn't need a claim, or an importer whose successor function has
// side effects couldn't release. So such lookups go through helpers that panic explicitly, and a
// `proved require` or a `never panics` shows that they never do. slow/importer.sh checks that.
must only panic explicitly

// An importer gets no help from claims to show that a loop ends, so each one shows that by its own
// condition or count. slow/importer.sh checks that too.
must terminate

part data_flow
part lookups
part loops
part order
part post_dominators
part proofs/data_flow
part proofs/frontiers
part proofs/loops
part proofs/parents
part proofs/splits
part proofs/weights
part splits
part weights

import ./core/adjacency { Adjacency }
import ./core/analysis { Analysis }
import ./core/chains { chain_stays_inside, chains_carry_over, has_chain }
import ./core/frontiers
import ./core/proofs/numbering
import ./core/routes { Route, is_route, leads_to, must_pass, reaches, reaches_without }
import ./core/search
import ./core/tree { all_are_under_root, is_descending }

// Says which nodes every path from the root to a given node passes through. It has only the nodes
// that the root reaches, and keeps its own copy of the edges between them.
pub type DominatorTree<Node: Ordered + Key + Copy + Owned> {
  // A node's number is its position in this map, and the root's is 0.
  numbers: Map<Node, ()>,
  graph: Analysis,
} where numbers.size == graph.tree.parents.size

// A question was about a node that no path from the root leads to.
pub data Unreachable<Node: Owned> { node: Node }

Unreachable<Node: Owned + Shown> is Shown {
  fn text(self) -> Text { "{@node} can't be reached from the root" }
}

// Builds the tree in O(edges × log nodes) time. It calls `successors` once for each reachable node,
// and only fails if that does.
pub fn DominatorTree.new<Node: Ordered + Key + Copy + Owned, E>(
  root: Node,
  successors: fn(Node) -> List<Node> fails E,
) -> DominatorTree<Node> fails E {
  // One node dominates another exactly when the second is reachable, and every route to it from the
  // root passes through the first.
  claim if succeeds {
    every a: Node, b: Node {
      result.is_above(a, b) == (reaches(successors, root, b) and must_pass(successors, root, b, a))
    }
  }

  // So a node dominates just those that its removal would make unreachable.
  claim if succeeds {
    every a: Node, b: Node {
      result.is_above(a, b)
        == (reaches(successors, root, b) and not reaches_without(successors, root, b, a))
    }
  }

  claim if succeeds {
    every node: Node { result.is_reachable(node) == reaches(successors, root, node) }
  }

  claim if succeeds {
    every a: Node, b: Node {
      result.has_edge(a, b) == (reaches(successors, root, a) and leads_to(successors, a, b))
    }
  }

  claim if succeeds { result.root() == root }

  // The first claim also holds of the edges that the tree keeps, which are all that a split has.
  claim if succeeds { result.follows_paths() }

  found = search.explore(root, successors)
  graph = analysis.analyze(found)
  proof numbering.answers_are_right(successors, found, graph.predecessors, graph.tree.parents)
  proof numbering.packing_mirrors(successors, found, graph.predecessors)
  proof numbering.edges_are_right(successors, found.numbers, graph.predecessors)
  built = DominatorTree { numbers: found.numbers, graph }
  proof built.new_tree_follows_paths(successors)
  built
}

pub fn DominatorTree.root(self) -> Node { @node_at(0) }

// Returns every node that the root reaches, including itself.
pub fn DominatorTree.nodes(self) -> List<Node> {
  claim every node: Node { result.has(node) == @is_reachable(node) }
  claim is_ascending(result)

  @numbers.keys().sorted()
}

pub fn DominatorTree.is_reachable(self, node: Node) -> Bool { @numbers.has(node) }

// Whether every path from the root to `b` passes through `a`, in constant time. A reachable node
// dominates itself. It's false if either node is unreachable.
pub fn DominatorTree.dominates(self, a: Node, b: Node) -> Bool {
  claim result == @is_above(a, b)

  top = @numbers.position(a) else return false
  number = @numbers.position(b) else return false
  @graph.tree.contains(top, number)
}

pub fn DominatorTree.strictly_dominates(self, a: Node, b: Node) -> Bool {
  claim result == (a != b and @is_above(a, b))

  a != b and @dominates(a, b)
}

// Returns the last node that every path from the root passes through before it first gets to
// `node`. Only the root has none.
pub fn DominatorTree.immediate_dominator(self, node: Node) -> Node? fails Unreachable<Node> {
  claim fails == not @is_reachable(node)
  claim if fails Unreachable { node: named } { named == node }
  claim if succeeds { (result is none) == (node == @root()) }

  // The node's other dominators are just those of the answer.
  claim if succeeds and result is some(parent) {
    every other: Node {
      @is_above(other, parent) == (other != node and @is_above(other, node))
    }
  }

  number = @number_of(node)
  if number == 0 { none } else { @node_at(@graph.tree.parents[number]) }
}

// Returns the nodes that dominate `node`, nearest first: from the node itself up to the root.
pub fn DominatorTree.dominators(self, node: Node) -> List<Node> fails Unreachable<Node> {
  claim fails == not @is_reachable(node)
  claim if fails Unreachable { node: named } { named == node }
  claim if succeeds {
    every other: Node { result.has(other) == @is_above(other, node) }
  }

  // None is at or above a later one, so they're nearest first, and none is there twice.
  claim if succeeds {
    every j in 0..result.size, i in 0..j { not @is_above(result[i], result[j]) }
  }

  @graph.tree.path_to_root(@number_of(node)).map(number => @node_at(number))
}

// Returns the nodes whose immediate dominator is `node`.
pub fn DominatorTree.children(self, node: Node) -> List<Node> fails Unreachable<Node> {
  claim fails == not @is_reachable(node)
  claim if fails Unreachable { node: named } { named == node }
  claim if succeeds {
    every other: Node { result.has(other) == @is_just_above(node, other) }
  }

  claim if succeeds { is_ascending(result) }

  proof @parents_are_just_above()
  @sorted_nodes(@graph.tree.children(@number_of(node)))
}

// Returns the nodes that `node` dominates, including itself. They're the ones that would be
// unreachable without it.
pub fn DominatorTree.dominated_by(self, node: Node) -> List<Node> fails Unreachable<Node> {
  claim fails == not @is_reachable(node)
  claim if fails Unreachable { node: named } { named == node }
  claim if succeeds {
    every other: Node { result.has(other) == @is_above(node, other) }
  }

  claim if succeeds { is_ascending(result) }

  @sorted_nodes(@graph.tree.subtree(@number_of(node)))
}

// Returns the lowest node in the tree that dominates both, in time proportional to its distance
// from whichever is nearer.
pub fn DominatorTree.nearest_common_dominator(self, a: Node, b: Node) -> Node
    fails Unreachable<Node> {
  claim fails == not (@is_reachable(a) and @is_reachable(b))
  claim if fails Unreachable { node } { (node == a or node == b) and not @is_reachable(node) }
  claim if succeeds {
    every other: Node {
      @is_above(other, result) == (@is_above(other, a) and @is_above(other, b))
    }
  }

  @node_at(@graph.tree.nearest_common_ancestor(@number_of(a), @number_of(b)))
}

// Returns the nodes where the dominance of `node` ends: those that it doesn't strictly dominate,
// though it dominates one of their predecessors. It takes logarithmic time for each of them.
pub fn DominatorTree.frontier(self, node: Node) -> List<Node> fails Unreachable<Node> {
  claim fails == not @is_reachable(node)
  claim if fails Unreachable { node: named } { named == node }
  claim if succeeds {
    every other: Node { result.has(other) == @is_in_frontier(node, other) }
  }

  claim if succeeds { is_ascending(result) }

  proof @frontiers_carry_over()
  @sorted_nodes(frontiers.of(@graph, @number_of(node)))
}

// Returns every reachable node's frontier. Their total size can be quadratic in the graph's.
pub fn DominatorTree.frontiers(self) -> Map<Node, List<Node>> {
  claim every node: Node { result.has(node) == @is_reachable(node) }
  claim every node, frontier in result {
    every other: Node { frontier.has(other) == @is_in_frontier(node, other) }
  }

  claim is_ascending(result.keys()) and every _, frontier in result { is_ascending(frontier) }

  // Sorting just the numbers is quickest when the nodes are nearly in order, as a compiler's blocks
  // often are. The post-dominator tree says why it sorts whole entries instead.
  proof @frontiers_carry_over()
  all = frontiers.all(@graph)
  numbers = @sorted_numbers()
  prove numbers.all_distinct(number => @numbers.key_at(number))
  by_node = Map.of(numbers, number => (@node_at(number), @sorted_nodes(entry_at(all, number))))
  prove by_node.size == numbers.size
  prove every i, number in numbers { by_node.key_at(i) == @numbers.key_at(number) }
  by_node
}

// Returns the frontiers of `nodes`, the frontiers of what's in those, and so on. If a variable is
// written in `nodes`, these are where its values can meet. `data_flow` only merges it at those that
// a read needs. It takes about as long as the frontiers of `nodes` and of the answer are, and
// near-linear time at most.
pub fn DominatorTree.iterated_frontier(self, nodes: [Node]) -> List<Node> fails Unreachable<Node> {
  claim fails == any node in nodes { not @is_reachable(node) }
  claim if fails Unreachable { node } { nodes.has(node) and not @is_reachable(node) }
  claim if succeeds {
    every other: Node { result.has(other) == @is_merge_point(nodes, other) }
  }

  claim if succeeds { is_ascending(result) }

  starts = nodes.map(node => u32(@number_of(node)))
  proof @merge_points_carry_over(nodes, starts)
  @sorted_nodes(frontiers.iterated(@graph, starts))
}

fn DominatorTree.number_of(self, node: Node) -> Size fails Unreachable<Node> {
  claim if succeeds { result < @numbers.size }

  @numbers.position(node) else fail Unreachable { node }
}

fn DominatorTree.node_at(self, number: Size) -> Node {
  proved require number < @numbers.size

  numbered_key(@numbers, number)
}

fn DominatorTree.sorted_nodes(self, numbers: [u32]) -> List<Node> {
  proved require every number in numbers { number < @numbers.size }
  claim every node: Node {
    result.has(node) == (@numbers.position(node) is some(number) and numbers.has(u32(number)))
  }

  claim is_in_order(result)
  claim if numbers.all_distinct(number => number) { is_ascending(result) }

  var nodes = numbers.map(number => @node_at(number))
  nodes.sort()
  nodes
}

// Returns all the numbers, in the order of their nodes.
fn DominatorTree.sorted_numbers(self) -> List<u32> {
  claim every number in result { number < @numbers.size }
  claim every number in 0..@numbers.size { result.has(u32(number)) }
  claim every node: Node {
    if @is_reachable(node) {
      any number in result { @numbers.key_at(number) == node }
    }
  } by {
    if @numbers.position(node) is some(number) { prove result.has(u32(number)) }
  }

  claim @are_in_node_order(result)

  var numbers = @graph.numbers()
  numbers.sort_by(number => numbered_key(@numbers, number))
  numbers
}

// Whether `a` is `b`, or one of its ancestors in the tree.
pub spec fn DominatorTree.is_above(self, a: Node, b: Node) -> Bool {
  numbering.is_above(@numbers, @graph.tree.parents, a, b)
}

// Whether the dominators of `parent` are those of `node`, apart from `node` itself.
pub spec fn DominatorTree.is_just_above(self, parent: Node, node: Node) -> Bool {
  @is_reachable(parent) and every other: Node {
    @is_above(other, parent) == (other != node and @is_above(other, node))
  }
}

// Whether `source` is reachable, and has an edge to `target`.
pub spec fn DominatorTree.has_edge(self, source: Node, target: Node) -> Bool {
  numbering.has_edge(@numbers, @graph.predecessors, source, target)
}

// Whether `top` dominates a predecessor of `node`, and doesn't strictly dominate `node` itself.
pub spec fn DominatorTree.is_in_frontier(self, top: Node, node: Node) -> Bool {
  opaque

  (top == node or not @is_above(top, node))
    and any source: Node { @has_edge(source, node) and @is_above(top, source) }
}

// Whether going from one of `nodes` to a node in its frontier, once or more, gets to `end`. That's
// any node of the iterated frontier, whether or not a variable has a merge point there.
pub spec fn DominatorTree.is_merge_point(self, nodes: [Node], end: Node) -> Bool {
  opaque

  any start in nodes { has_chain((a, b) => @is_in_frontier(a, b), start, end) }
}

spec fn DominatorTree.are_in_node_order(self, numbers: [u32]) -> Bool {
  (every number in numbers { number < @numbers.size })
    and numbers.all_distinct(number => number)
    and every j in 0..numbers.size, i in 0..j {
      is_at_most(@numbers.key_at(numbers[i]), @numbers.key_at(numbers[j]))
    }
}
