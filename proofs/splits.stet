// Says what the detours are, and what follows for a tree that's built by following them.
part of dominators

// Whether the maps have just the first `count` splits.
spec fn DominatorTree.are_detours(
  self,
  splits: [Split<Node>],
  count: Int,
  by_edge: Map<(Size, Size), Node>,
  targets: Map<Node, Node>,
) -> Bool {
  0 <= count <= splits.size
    and by_edge.size == count
    and targets.size == count
    and every i in 0..count {
      @numbers.position(splits[i].source) == by_edge.key_at(i).0
        and @numbers.position(splits[i].target) == by_edge.key_at(i).1
        and by_edge.get(by_edge.key_at(i)) == splits[i].node
        and targets.key_at(i) == splits[i].node
        and targets.get(splits[i].node) == splits[i].target
    }
}

// Whether following the detours leads from `a` to `b`.
spec fn DominatorTree.has_detoured_edge(self, detours: Detours<Node>, a: Node, b: Node) -> Bool {
  opaque

  if detours.targets.get(a) is some(target) { return target == b }
  source = @numbers.position(a) else return false
  any target: u32 {
    @graph.has_edge(source, target)
      and target < @numbers.size
      and b == (detours.by_edge.get((source, target)) else @numbers.key_at(target))
  }
}

proof fn DominatorTree.detours_are_split_edges(
  self,
  splits: [Split<Node>],
  detours: Detours<Node>,
  a: Node,
  b: Node,
) {
  require @are_good(splits, splits.size)
  require @are_detours(splits, splits.size, detours.by_edge, detours.targets)
  claim @has_detoured_edge(detours, a, b) == @has_edge_after(splits, a, b)
}

// What `new` claims in terms of `successors` holds in terms of the edges that the tree keeps.
proof fn DominatorTree.new_tree_follows_paths<Node: Ordered + Key + Copy + Owned, E>(
  self,
  successors: fn(Node) -> List<Node> fails E,
) {
  require every a: Node, b: Node {
    @has_edge(a, b) == (@is_reachable(a) and leads_to(successors, a, b))
  }

  require every a: Node, b: Node {
    @is_above(a, b) == (@is_reachable(b) and must_pass(successors, @root(), b, a))
  }

  claim @follows_paths()

  prove every route: Route<Node>, end: Node {
    last = route.nodes.size - 1
    is_route(successors, route.nodes, @root(), end)
      == (@is_path(route.nodes, last) and route.nodes[last] == end)
  } by {
    if is_route(successors, route.nodes, @root(), end) {
      @route_is_path(successors, route.nodes, route.nodes.size - 1)
    }
  }

  prove every a: Node, b: Node { must_pass(successors, @root(), b, a) == @paths_pass(b, a) }
}

proof fn DominatorTree.route_is_path<Node: Ordered + Key + Copy + Owned, E>(
  self,
  successors: fn(Node) -> List<Node> fails E,
  nodes: [Node],
  last: Int,
) {
  require every a: Node, b: Node {
    @has_edge(a, b) == (@is_reachable(a) and leads_to(successors, a, b))
  }

  require 0 <= last < nodes.size, is_route(successors, nodes, @root(), nodes[nodes.size - 1])
  decreases last
  claim @is_path(nodes, last) and @is_reachable(nodes[last])

  if last > 0 {
    @route_is_path(successors, nodes, last - 1)
    prove @has_edge(nodes[last - 1], nodes[last])
  }
}

// What `new` says of the tree's edges, before it's known which nodes they reach.
spec fn DominatorTree.is_built_on(
  self,
  original: DominatorTree<Node>,
  splits: [Split<Node>],
) -> Bool {
  @root() == original.root() and every a: Node, b: Node {
    @has_edge(a, b) == (@is_reachable(a) and original.has_edge_after(splits, a, b))
  }
}

proof fn DominatorTree.has_old_and_new_nodes(
  self,
  original: DominatorTree<Node>,
  splits: [Split<Node>],
) {
  require original.are_good(splits, splits.size), @is_built_on(original, splits)
  claim every node: Node {
    @is_reachable(node) == (original.is_reachable(node) or is_new(splits, node))
  }

  claim @is_split_of(original, splits)

  prove every split in splits { original.has_edge(split.source, split.target) }
  prove every node: Node {
    if original.is_reachable(node) { @is_reachable(node) }
  } by {
    if original.numbers.position(node) is some(number) { @has_old_node(original, splits, number) }
  }

  prove every split in splits { @has_edge(split.source, split.node) }
  prove every node: Node {
    if @is_reachable(node) { original.is_reachable(node) or is_new(splits, node) }
  } by {
    if node != @root() {
      @has_way_in(node)
      prove every a: Node {
        if original.has_edge_after(splits, a, node) {
          original.is_reachable(node) or is_new(splits, node)
        }
      }
    }
  }
}

proof fn DominatorTree.has_way_in(self, node: Node) {
  require @is_reachable(node), node != @root()
  claim any source: Node { @has_edge(source, node) }

  if @numbers.position(node) is some(number) {
    prove every source in 0..number {
      if @graph.has_edge(source, number) { @has_edge(@numbers.key_at(source), node) }
    }
  }
}

// Each node but the root has an edge from a lower number, which is still there or has a detour.
proof fn DominatorTree.has_old_node(
  self,
  original: DominatorTree<Node>,
  splits: [Split<Node>],
  number: Int,
) {
  require @is_built_on(original, splits), 0 <= number < original.numbers.size
  decreases number
  claim @is_reachable(original.numbers.key_at(number))

  node = original.numbers.key_at(number)
  prove every source in 0..number {
    if original.graph.has_edge(source, number) { @is_reachable(node) }
  } by {
    @has_old_node(original, splits, source)
    @edge_still_leads(original, splits, original.numbers.key_at(source), node)
  }
}

proof fn DominatorTree.edge_still_leads(
  self,
  original: DominatorTree<Node>,
  splits: [Split<Node>],
  a: Node,
  b: Node,
) {
  require @is_built_on(original, splits), original.has_edge(a, b), @is_reachable(a)
  claim @has_edge(a, b)
    or any split in splits { @has_edge(a, split.node) and @has_edge(split.node, b) }

  if splits.find_where(split => split.source == a and split.target == b) is some(at) {
    prove @has_edge(a, splits[at].node)
    prove @has_edge(splits[at].node, b)
  }
}

proof fn DominatorTree.new_nodes_are_under_sources(
  self,
  original: DominatorTree<Node>,
  splits: [Split<Node>],
) {
  require original.are_good(splits, splits.size), @is_split_of(original, splits), @follows_paths()
  claim every at, split in splits { @is_just_above(split.source, split.node) } by {
    original.new_node_has_one_way_in(splits, at)
    @only_predecessor_is_just_above(split.source, split.node)
  }
}

proof fn DominatorTree.new_node_has_one_way_in(self, splits: [Split<Node>], at: Int) {
  require @are_good(splits, splits.size), 0 <= at < splits.size

  spec split = splits[at]
  claim @is_reachable(split.source) and not @is_reachable(split.node)
  claim every a: Node {
    @has_edge_after(splits, a, split.node) == (a == split.source)
  }
}

proof fn DominatorTree.only_predecessor_is_just_above(self, source: Node, node: Node) {
  require @follows_paths(), node != @root(), node != source
  require every other: Node { @has_edge(other, node) == (other == source) }
  claim @is_just_above(source, node)

  prove @paths_pass(node, source)
  prove @is_above(source, node)

  // The node's parent is at or above each of its predecessors, so it can only be the source.
  if @numbers.position(source) is some(top) and @numbers.position(node) is some(number) {
    prove @graph.tree.parents[number] == top
  }
}

proof fn DominatorTree.old_nodes_stay_under(
  self,
  original: DominatorTree<Node>,
  splits: [Split<Node>],
) {
  require original.are_good(splits, splits.size), @is_split_of(original, splits)
  require @follows_paths(), original.follows_paths()
  require every node: Node {
    if original.is_reachable(node) { @is_reachable(node) }
  }

  claim every a: Node, b: Node {
    if original.is_reachable(a) and original.is_reachable(b) {
      @is_above(a, b) == original.is_above(a, b)
    }
  } by {
    @old_node_stays_under(original, splits, a, b)
  }
}

// A path in either graph that avoids `top` stays clear of what's under `top` in the other's tree.
proof fn DominatorTree.old_node_stays_under(
  self,
  original: DominatorTree<Node>,
  splits: [Split<Node>],
  top: Node,
  end: Node,
) {
  require original.are_good(splits, splits.size), @is_split_of(original, splits)
  require @follows_paths(), original.follows_paths()
  require original.is_reachable(top), original.is_reachable(end), @is_reachable(end)
  claim @is_above(top, end) == original.is_above(top, end)

  prove every route: Route<Node> {
    last = route.nodes.size - 1
    if @is_path(route.nodes, last) and not route.nodes.has(top) {
      not original.is_above(top, route.nodes[last])
    }
  } by {
    @new_path_stays_clear(original, splits, top, route.nodes, route.nodes.size - 1)
  }

  prove every route: Route<Node> {
    last = route.nodes.size - 1
    if original.is_path(route.nodes, last) and not route.nodes.has(top) {
      not @is_above(top, route.nodes[last])
    }
  } by {
    @old_path_stays_clear(original, splits, top, route.nodes, route.nodes.size - 1)
  }

  // So what's above `end` in either tree is on every path to it in the other graph.
  prove if original.is_above(top, end) { @paths_pass(end, top) }
  prove if @is_above(top, end) { original.paths_pass(end, top) }
}

proof fn DominatorTree.new_path_stays_clear(
  self,
  original: DominatorTree<Node>,
  splits: [Split<Node>],
  top: Node,
  nodes: [Node],
  last: Int,
) {
  require original.are_good(splits, splits.size), @is_split_of(original, splits)
  require @is_path(nodes, last), not nodes.has(top)
  decreases last
  claim not original.is_above(top, nodes[last])
  claim every split in splits {
    if split.node == nodes[last] { not original.is_above(top, split.source) }
  }

  if last > 0 {
    @new_path_stays_clear(original, splits, top, nodes, last - 1)
    prove original.has_edge_after(splits, nodes[last - 1], nodes[last])
    original.is_entered_by_top(top, nodes[last])
  }
}

proof fn DominatorTree.old_path_stays_clear(
  self,
  original: DominatorTree<Node>,
  splits: [Split<Node>],
  top: Node,
  nodes: [Node],
  last: Int,
) {
  require @is_split_of(original, splits), not is_new(splits, top)
  require original.is_path(nodes, last), not nodes.has(top)
  decreases last
  claim not @is_above(top, nodes[last])

  if last > 0 {
    @old_path_stays_clear(original, splits, top, nodes, last - 1)
    a = nodes[last - 1]
    b = nodes[last]
    @is_entered_by_top(top, b)
    if splits.find_where(split => split.source == a and split.target == b) is some(at) {
      // The edge was split, so the new graph takes two steps for it.
      prove @has_edge(a, splits[at].node) and @has_edge(splits[at].node, b)
      @is_entered_by_top(top, splits[at].node)
    } else {
      prove @has_edge(a, b)
    }
  }
}

// The only way into what's under `top` is through `top`.
proof fn DominatorTree.is_entered_by_top(self, top: Node, target: Node) {
  claim every source: Node {
    if @has_edge(source, target) and @is_above(top, target) and top != target {
      @is_above(top, source)
    }
  } by {
    if @numbers.position(top) is some(a)
        and @numbers.position(source) is some(b)
        and @numbers.position(target) is some(c) {
      @graph.dominates_source(a, b, c)
    }
  }
}
