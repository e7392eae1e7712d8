part of dominators

import ./core/cycles

// A natural loop: a header, and the nodes that can get to one of its latches without passing
// through it. The header dominates them all. Two loops are either nested or have no node in common.
pub data Loop<Node: Owned> {
  header: Node,
  // The nodes in the loop that have an edge back to the header.
  latches: List<Node>,
  // The header of the next loop out, and those of the next loops in.
  parent: Node?,
  children: List<Node>,
  // It's 1 for a loop that's inside no other.
  depth: Size,
  // The header, and the other nodes that aren't in an inner loop. `Loops.body` adds the rest.
  own_nodes: List<Node>,
}

// All the cycles of a graph. Each node is stored in just its innermost loop, so this takes linear
// space however deeply they nest.
pub type Loops<Node: Ordered + Key + Copy + Owned> {
  pub readonly by_header: Map<Node, Loop<Node>>,
  // The cycles that form no natural loop, since none of their nodes dominates the rest. Those that
  // share a node are in one region, which may be inside a natural loop or have the header of one.
  // The graph is reducible exactly when there are none.
  pub readonly irreducible_regions: List<List<Node>>,
  // It has an entry for every reachable node.
  innermost_headers: Map<Node, Node?>,
}

// Finds the natural loops, how they nest, and the cycles that form none, in near-linear time.
pub fn DominatorTree.loops(self) -> Loops<Node> {
  enclosing = cycles.enclosing_headers(@graph)

  // A header has a lower number than the nodes in its loop, so its depth is known before theirs.
  var depths = List<Size>(), is_header = List<Bool>()
  for number, outer in enclosing {
    is_header.push(not cycles.latches(@graph, u32(number)).is_empty())
    depths.push((outer.map(header => depths[header]) else 0) + Int(is_header[number]))
  }

  numbers = @sorted_numbers()
  var by_header = Map<Node, Loop<Node>>(), innermost_headers = Map<Node, Node?>()
  for number in numbers.filter(each => is_header[each]) {
    header = @node_at(number)
    var latches = @sorted_nodes(cycles.latches(@graph, number))
    latches.dedup()
    parent = enclosing[number].map(outer => @node_at(outer))
    by_header[header] = Loop {
      header,
      latches,
      parent,
      children: [],
      depth: depths[number],
      own_nodes: [],
    }
  }

  for number in numbers {
    node = @node_at(number)
    outer = enclosing[number].map(header => @node_at(header))
    if is_header[number] and outer is some(parent) { by_header[parent].children.push(node) }

    innermost = if is_header[number] { some(node) } else { outer }
    if innermost is some(header) { by_header[header].own_nodes.push(node) }
    innermost_headers[node] = innermost
  }

  regions = cycles.irreducible_regions(@graph)
  irreducible_regions = regions.map(region => @sorted_nodes(region)).sorted()
  Loops { by_header, irreducible_regions, innermost_headers }
}

// Returns the smallest natural loop that has the node, or none if it's in no natural loop.
pub fn Loops.innermost(self, node: Node) -> read Loop<Node>? fails Unreachable<Node> {
  from self

  header = @innermost_headers.get(node) else fail Unreachable { node }
  @by_header[try header]
}

// Returns how many natural loops the node is in.
pub fn Loops.depth(self, node: Node) -> Size fails Unreachable<Node> {
  @innermost(node)?.depth else 0
}

// Returns all the nodes of a loop, with those of its inner loops, or none if `header` isn't one.
pub fn Loops.body(self, header: Node) -> List<Node>? {
  if not @by_header.has(header) { return none }
  var nodes = List<Node>(), pending: List<Node> = [header]
  while pending.pop() is some(next) {
    inner = @by_header[next]
    nodes.extend(inner.own_nodes)
    pending.extend(inner.children)
  }

  nodes.sort()
  nodes
}
