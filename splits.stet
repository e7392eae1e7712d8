part of dominators

// Puts the new `node` on the edge from `source` to `target`.
pub data Split<Node: Owned> { source: Node, target: Node, node: Node }

// A split was of an edge that the graph doesn't have, or that an earlier split has replaced.
pub data NoSuchEdge<Node: Owned> { source: Node, target: Node }

NoSuchEdge<Node: Owned + Shown> is Shown {
  fn text(self) -> Text { "there's no edge from {@source} to {@target} to split" }
}

// A split's new node is in the tree, or is the new node of an earlier split.
pub data NodeTaken<Node: Owned> { node: Node }

NodeTaken<Node: Owned + Shown> is Shown {
  fn text(self) -> Text { "{@node} is already in the graph" }
}

// Splits that have been checked, in the form that it takes to follow the new graph's edges.
type Detours<Node: Key + Owned> {
  // The new node on each edge that's split, by the numbers of the edge's source and target.
  by_edge: Map<(Size, Size), Node>,
  // The only successor of each new node.
  targets: Map<Node, Node>,
}

// Returns the tree of the graph in which each split's edge, however often it was repeated, goes by
// way of its new node. That becomes a child of the source. If the edge was the only way into its
// target, the target becomes the new node's child. The first bad split fails the whole call.
//
// It takes about as long as `new`, however short the list is, so give one call all the splits.
pub fn DominatorTree.split_edges(self, splits: [Split<Node>]) -> DominatorTree<Node>
    fails Unreachable<Node> | NoSuchEdge<Node> | NodeTaken<Node> {
  detours = @detours_for(splits)

  // The tree is built afresh, since a node's number has to be lower than those of its children.
  DominatorTree.new(@root(), node => @successors_with(detours, node))
}

fn DominatorTree.detours_for(self, splits: [Split<Node>]) -> Detours<Node>
    fails Unreachable<Node> | NoSuchEdge<Node> | NodeTaken<Node> {
  // To search a node's successors for each of its splits would be quadratic.
  edges = @graph.edges()
  var by_edge = Map<(Size, Size), Node>(), targets = Map<Node, Node>()
  for Split { source, target, node } in splits {
    edge = (@number_of(source), @number_of(target))
    if not edges.has(edge) or by_edge.has(edge) { fail NoSuchEdge { source, target } }
    if @is_reachable(node) or targets.has(node) { fail NodeTaken { node } }
    by_edge[edge] = node
    targets[node] = target
  }

  Detours { by_edge, targets }
}

// Returns a node's successors once the edges are split. One that isn't in that graph has none.
fn DominatorTree.successors_with(self, detours: Detours<Node>, node: Node) -> List<Node> {
  if detours.targets.get(node) is some(target) { return [target] }
  source = @numbers.position(node) else return []

  // The search kept the edges last first. Turning them back has it find the old nodes in the same
  // order as before, which is the order in which the caller's functions are asked about them.
  targets = @graph.successors.of(source).reversed()
  targets.map(target => detours.by_edge.get((source, target)) else @node_at(target))
}
