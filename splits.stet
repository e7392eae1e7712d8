part of dominators

// Puts the new `node` on the edge from `source` to `target`.
pub data Split<Node: Owned> { source: Node, target: Node, node: Node }

// A split was of an edge that the graph doesn't have, or that an earlier split has replaced.
pub data NoSuchEdge<Node: Owned> { source: Node, target: Node }

NoSuchEdge<Node: Owned + Shown> is Shown {
  fn text(self) -> Text { "there's no edge from {@source} to {@target} to split" }
}

// A split's new node is in the tree, or is the new node of an earlier split.
pub data NodeTaken<Node: Owned> { node: Node }

NodeTaken<Node: Owned + Shown> is Shown {
  fn text(self) -> Text { "{@node} is already in the graph" }
}

// Splits that have been checked, in the form that it takes to follow the new graph's edges.
type Detours<Node: Key + Owned> {
  // The new node on each edge that's split, by the numbers of the edge's source and target.
  by_edge: Map<(Size, Size), Node>,
  // The only successor of each new node.
  targets: Map<Node, Node>,
}

// Returns the tree of the graph in which each split's edge, however often it was repeated, goes by
// way of its new node. That becomes a child of the source. If the edge was the only way into its
// target, the target becomes the new node's child. The first bad split fails the whole call.
//
// It takes about as long as `new`, however short the list is, so give one call all the splits.
pub fn DominatorTree.split_edges(self, splits: [Split<Node>]) -> DominatorTree<Node>
    fails Unreachable<Node> | NoSuchEdge<Node> | NodeTaken<Node> {
  claim succeeds == @are_good(splits, splits.size)
  claim if fails Unreachable { node } { @first_lacks_node(splits, node) }
  claim if fails NoSuchEdge { source, target } { @first_lacks_edge(splits, source, target) }
  claim if fails NodeTaken { node } { @first_takes_node(splits, node) }

  detours = @detours_for(splits)

  // The tree is built afresh, since a node's number has to be lower than those of its children.
  DominatorTree.new(@root(), node => @successors_with(detours, node))
}

fn DominatorTree.detours_for(self, splits: [Split<Node>]) -> Detours<Node>
    fails Unreachable<Node> | NoSuchEdge<Node> | NodeTaken<Node> {
  claim succeeds == @are_good(splits, splits.size)
  claim if fails Unreachable { node } { @first_lacks_node(splits, node) }
  claim if fails NoSuchEdge { source, target } { @first_lacks_edge(splits, source, target) }
  claim if fails NodeTaken { node } { @first_takes_node(splits, node) }
  claim if succeeds {
    @are_detours(splits, splits.size, result.by_edge, result.targets)
  }

  // To search a node's successors for each of its splits would be quadratic.
  edges = @graph.edges()
  var by_edge = Map<(Size, Size), Node>(), targets = Map<Node, Node>()
  for done, Split { source, target, node } in splits {
    invariant @are_good(splits, done) and @are_detours(splits, done, by_edge, targets)

    edge = (@number_of(source), @number_of(target))
    prove (edges.has(edge) and not by_edge.has(edge)) == @is_edge_free(splits, done)
    prove (@is_reachable(node) or targets.has(node)) == not @is_node_free(splits, done)
    if not edges.has(edge) or by_edge.has(edge) { fail NoSuchEdge { source, target } }
    if @is_reachable(node) or targets.has(node) { fail NodeTaken { node } }
    by_edge[edge] = node
    targets[node] = target
  }

  Detours { by_edge, targets }
}

// Returns a node's successors once the edges are split. One that isn't in that graph has none.
fn DominatorTree.successors_with(self, detours: Detours<Node>, node: Node) -> List<Node> {
  if detours.targets.get(node) is some(target) { return [target] }
  source = @numbers.position(node) else return []

  // The search kept the edges last first. Turning them back has it find the old nodes in the same
  // order as before, which is the order in which the caller's functions are asked about them.
  targets = @graph.successors.of(source).reversed()
  targets.map(target => detours.by_edge.get((source, target)) else @node_at(target))
}

// Whether the split at `at` is of an edge in the graph, and no earlier one is of the same edge.
pub spec fn DominatorTree.is_edge_free(self, splits: [Split<Node>], at: Int) -> Bool {
  split = splits.get(at) else return false
  @has_edge(split.source, split.target) and every i in 0..at {
    splits[i].source != split.source or splits[i].target != split.target
  }
}

// Whether its new node is neither in the tree nor the new node of an earlier one.
pub spec fn DominatorTree.is_node_free(self, splits: [Split<Node>], at: Int) -> Bool {
  split = splits.get(at) else return false
  not @is_reachable(split.node) and every i in 0..at { splits[i].node != split.node }
}

// Whether none of the first `count` splits is bad.
pub spec fn DominatorTree.are_good(self, splits: [Split<Node>], count: Int) -> Bool {
  every at in 0..count { @is_edge_free(splits, at) and @is_node_free(splits, at) }
}

// These three say what's wrong with the first bad split.

pub spec fn DominatorTree.first_lacks_node(self, splits: [Split<Node>], node: Node) -> Bool {
  not @is_reachable(node) and any at, split in splits {
    @are_good(splits, at)
      and node == if @is_reachable(split.source) { split.target } else { split.source }
  }
}

pub spec fn DominatorTree.first_lacks_edge(
  self,
  splits: [Split<Node>],
  source: Node,
  target: Node,
) -> Bool {
  @is_reachable(source) and @is_reachable(target) and any at, split in splits {
    @are_good(splits, at)
      and split.source == source
      and split.target == target
      and not @is_edge_free(splits, at)
  }
}

pub spec fn DominatorTree.first_takes_node(self, splits: [Split<Node>], node: Node) -> Bool {
  any at, split in splits {
    @are_good(splits, at)
      and split.node == node
      and @is_edge_free(splits, at)
      and not @is_node_free(splits, at)
  }
}
