part of dominators

// Puts the new `node` on the edge from `source` to `target`.
pub data Split<Node: Owned> { source: Node, target: Node, node: Node }

// A split was of an edge that the graph doesn't have, or that an earlier split has replaced.
pub data NoSuchEdge<Node: Owned> { source: Node, target: Node }

NoSuchEdge<Node: Owned + Shown> is Shown {
  fn text(self) -> Text { "there's no edge from {@source} to {@target} to split" }
}

// A split's new node is in the tree, or is the new node of an earlier split.
pub data NodeTaken<Node: Owned> { node: Node }

NodeTaken<Node: Owned + Shown> is Shown {
  fn text(self) -> Text { "{@node} is already in the graph" }
}

// Splits that have been checked, in the form that it takes to follow the new graph's edges.
type Detours<Node: Key + Owned> {
  // The new node on each edge that's split, by the numbers of the edge's source and target.
  by_edge: Map<(Size, Size), Node>,
  // The only successor of each new node.
  targets: Map<Node, Node>,
}

// Returns the tree of the graph in which each split's edge, however often it was repeated, goes by
// way of its new node. That becomes a child of the source. If the edge was the only way into its
// target, the target becomes the new node's child. The first bad split fails the whole call.
//
// It takes about as long as `new`, however short the list is, so give one call all the splits.
pub fn DominatorTree.split_edges(self, splits: [Split<Node>]) -> DominatorTree<Node>
    fails Unreachable<Node> | NoSuchEdge<Node> | NodeTaken<Node> {
  claim succeeds == @are_good(splits, splits.size)
  claim if fails Unreachable { node } { @first_lacks_node(splits, node) }
  claim if fails NoSuchEdge { source, target } { @first_lacks_edge(splits, source, target) }
  claim if fails NodeTaken { node } { @first_takes_node(splits, node) }

  // The result is the dominator tree of the graph with those edges split.
  claim if succeeds { result.is_split_of(self, splits) and result.follows_paths() }

  // It has just the old nodes and the new ones, and each new one is a child of its edge's source.
  claim if succeeds {
    every node: Node {
      result.is_reachable(node) == (@is_reachable(node) or is_new(splits, node))
    }
  }

  claim if succeeds {
    every split in splits { result.is_just_above(split.source, split.node) }
  }

  // Each old node stays under just the old nodes that it was under. Every tree follows paths, since
  // only `new` and this make one.
  claim if succeeds and @follows_paths() {
    every a: Node, b: Node {
      if @is_reachable(a) and @is_reachable(b) { result.is_above(a, b) == @is_above(a, b) }
    }
  }

  detours = @detours_for(splits)

  // The tree is built afresh, since a node's number has to be lower than those of its children.
  tree = DominatorTree.new(@root(), node => @successors_with(detours, node))
  prove every a: Node, b: Node {
    leads_to(node => @successors_with(detours, node), a, b) == @has_edge_after(splits, a, b)
  } by {
    @detours_are_split_edges(splits, detours, a, b)
  }

  proof tree.has_old_and_new_nodes(self, splits)
  proof tree.new_nodes_are_under_sources(self, splits)
  proof if @follows_paths() { tree.old_nodes_stay_under(self, splits) }
  tree
}

fn DominatorTree.detours_for(self, splits: [Split<Node>]) -> Detours<Node>
    fails Unreachable<Node> | NoSuchEdge<Node> | NodeTaken<Node> {
  claim succeeds == @are_good(splits, splits.size)
  claim if fails Unreachable { node } { @first_lacks_node(splits, node) }
  claim if fails NoSuchEdge { source, target } { @first_lacks_edge(splits, source, target) }
  claim if fails NodeTaken { node } { @first_takes_node(splits, node) }
  claim if succeeds {
    @are_detours(splits, splits.size, result.by_edge, result.targets)
  }

  // To search a node's successors for each of its splits would be quadratic.
  edges = @graph.edges()
  var by_edge = Map<(Size, Size), Node>(), targets = Map<Node, Node>()
  for done, Split { source, target, node } in splits {
    invariant @are_good(splits, done) and @are_detours(splits, done, by_edge, targets)

    edge = (@number_of(source), @number_of(target))
    prove (edges.has(edge) and not by_edge.has(edge)) == @is_edge_free(splits, done)
    prove (@is_reachable(node) or targets.has(node)) == not @is_node_free(splits, done)
    if not edges.has(edge) or by_edge.has(edge) { fail NoSuchEdge { source, target } }
    if @is_reachable(node) or targets.has(node) { fail NodeTaken { node } }
    by_edge[edge] = node
    targets[node] = target
  }

  Detours { by_edge, targets }
}

// Returns a node's successors once the edges are split. One that isn't in that graph has none.
fn DominatorTree.successors_with(self, detours: Detours<Node>, node: Node) -> List<Node> {
  claim every next: Node { result.has(next) == @has_detoured_edge(detours, node, next) }

  if detours.targets.get(node) is some(target) { return [target] }
  source = @numbers.position(node) else return []

  // In this order, the search finds the old nodes in the same order as before, which is the order
  // in which the caller's functions are asked about them.
  targets = @graph.listed_successors(source)
  targets.map(target => detours.by_edge.get((source, target)) else @node_at(target))
}

pub spec fn is_new<Node: Equal + Owned>(splits: [Split<Node>], node: Node) -> Bool {
  any split in splits { split.node == node }
}

// Whether the graph has an edge from `a` to `b` once the splits are made.
pub spec fn DominatorTree.has_edge_after(self, splits: [Split<Node>], a: Node, b: Node) -> Bool {
  opaque

  (@has_edge(a, b) and every split in splits { split.source != a or split.target != b })
    or (any split in splits { split.source == a and split.node == b })
    or any split in splits { split.node == a and split.target == b }
}

// Whether this tree has the root of `original`, and just its edges once the splits are made.
pub spec fn DominatorTree.is_split_of(
  self,
  original: DominatorTree<Node>,
  splits: [Split<Node>],
) -> Bool {
  @root() == original.root()
    and every a: Node, b: Node { @has_edge(a, b) == original.has_edge_after(splits, a, b) }
}

// Whether one node is above another exactly when every path to the second passes through it.
pub spec fn DominatorTree.follows_paths(self) -> Bool {
  opaque

  every a: Node, b: Node { @is_above(a, b) == (@is_reachable(b) and @paths_pass(b, a)) }
}

// Whether every path from the root to `end`, along the tree's own edges, passes through `node`.
pub spec fn DominatorTree.paths_pass(self, end: Node, node: Node) -> Bool {
  opaque

  every route: Route<Node> {
    last = route.nodes.size - 1
    if @is_path(route.nodes, last) and route.nodes[last] == end { route.nodes.has(node) }
  }
}

// Whether the split at `at` is of an edge in the graph, and no earlier one is of the same edge.
pub spec fn DominatorTree.is_edge_free(self, splits: [Split<Node>], at: Int) -> Bool {
  split = splits.get(at) else return false
  @has_edge(split.source, split.target) and every i in 0..at {
    splits[i].source != split.source or splits[i].target != split.target
  }
}

// Whether its new node is neither in the tree nor the new node of an earlier one.
pub spec fn DominatorTree.is_node_free(self, splits: [Split<Node>], at: Int) -> Bool {
  split = splits.get(at) else return false
  not @is_reachable(split.node) and every i in 0..at { splits[i].node != split.node }
}

// Whether none of the first `count` splits is bad.
pub spec fn DominatorTree.are_good(self, splits: [Split<Node>], count: Int) -> Bool {
  every at in 0..count { @is_edge_free(splits, at) and @is_node_free(splits, at) }
}

// These three say what's wrong with the first bad split.

pub spec fn DominatorTree.first_lacks_node(self, splits: [Split<Node>], node: Node) -> Bool {
  not @is_reachable(node) and any at, split in splits {
    @are_good(splits, at)
      and node == if @is_reachable(split.source) { split.target } else { split.source }
  }
}

pub spec fn DominatorTree.first_lacks_edge(
  self,
  splits: [Split<Node>],
  source: Node,
  target: Node,
) -> Bool {
  @is_reachable(source) and @is_reachable(target) and any at, split in splits {
    @are_good(splits, at)
      and split.source == source
      and split.target == target
      and not @is_edge_free(splits, at)
  }
}

pub spec fn DominatorTree.first_takes_node(self, splits: [Split<Node>], node: Node) -> Bool {
  any at, split in splits {
    @are_good(splits, at)
      and split.node == node
      and @is_edge_free(splits, at)
      and not @is_node_free(splits, at)
  }
}
