part of dominators

import ./core/cycles { Nesting }

// A natural loop: a header, and the nodes that can get to one of its latches without passing
// through it. The header dominates them all. Two loops are either nested or have no node in common.
pub data Loop<Node: Owned> {
  header: Node,
  // The nodes in the loop that have an edge back to the header.
  latches: List<Node>,
  // The header of the next loop out, and those of the next loops in.
  parent: Node?,
  children: List<Node>,
  // It's 1 for a loop that's inside no other.
  depth: Size,
  // The header, and the other nodes that aren't in an inner loop. `Loops.body` adds the rest.
  own_nodes: List<Node>,
}

// All the cycles of a graph. Each node is stored in just its innermost loop, so this takes linear
// space however deeply they nest.
pub type Loops<Node: Ordered + Key + Copy + Owned> {
  pub readonly by_header: Map<Node, Loop<Node>>,
  // The cycles that form no natural loop, since none of their nodes dominates the rest. Those that
  // share a node are in one region, which may be inside a natural loop or have the header of one.
  // The graph is reducible exactly when there are none.
  pub readonly irreducible_regions: List<List<Node>>,
  // It has an entry for every reachable node.
  innermost_headers: Map<Node, Node?>,
}
  claim are_linked(@by_header, @innermost_headers)

// Finds the natural loops, how they nest, and the cycles that form none, in near-linear time.
pub fn DominatorTree.loops(self) -> Loops<Node> {
  claim never panics
  claim every node: Node { result.is_reachable(node) == @is_reachable(node) }
  claim every header: Node { result.by_header.has(header) == @is_in_loop(header, header) }
  claim every header: Node, node: Node {
    result.is_in_loop(header, node) == @is_in_loop(header, node)
  }

  claim every header, found in result.by_header {
    every node: Node {
      found.latches.has(node) == @is_loop_edge(header, node, header)
    }
  }

  claim @are_regions(result.irreducible_regions)
  claim is_ascending(result.by_header.keys()) and list_each_node_once(result.irreducible_regions)
  claim every _, found in result.by_header {
    is_ascending(found.latches) and is_ascending(found.children) and is_ascending(found.own_nodes)
  }

  nesting = cycles.nesting(@graph)
  numbers = @sorted_numbers()
  var by_header = @empty_loops(nesting, numbers), innermost_headers = Map<Node, Node?>()
  for done, number in numbers {
    invariant @are_outlined(nesting, by_header) and @are_innermost(nesting, innermost_headers)
    invariant every i in 0..done { innermost_headers.has(@numbers.key_at(numbers[i])) }
    invariant is_ascending(by_header.keys())
    invariant every node, _ in innermost_headers {
      every i in done..numbers.size { is_less(node, @numbers.key_at(numbers[i])) }
    }

    invariant every _, found in by_header {
      is_ascending(found.latches) and is_ascending(found.children) and is_ascending(found.own_nodes)
    }

    invariant every header, found in by_header {
      every node: Node {
        found.own_nodes.has(node)
            == (innermost_headers.get(node) is some(some(own)) and own == header)
          and found.children.has(node)
            == (innermost_headers.has(node)
              and by_header.get(node) is some(inner)
              and inner.parent == header)
      }
    }

    node = @node_at(number)
    prove every _, found in by_header {
      (every child in found.children { is_less(child, node) })
        and every own in found.own_nodes { is_less(own, node) }
    }

    is_header = entry_at(nesting.is_header, number)
    outer = entry_at(nesting.enclosing, number).map(header => @node_at(header))
    if is_header and outer is some(parent) { loop_of(edit by_header, parent).children.push(node) }

    innermost = if is_header { some(node) } else { outer }
    if innermost is some(header) { loop_of(edit by_header, header).own_nodes.push(node) }
    innermost_headers[node] = innermost
  }

  proof @loops_carry_over()
  proof @nesting_carries_over(nesting, by_header, innermost_headers)
  Loops { by_header, irreducible_regions: @irreducible_regions(), innermost_headers }
}

// Returns the loops in the order of `numbers`, without their children or their own nodes.
fn DominatorTree.empty_loops(self, nesting: Nesting, numbers: [u32]) -> Map<Node, Loop<Node>> {
  proved require nesting.enclosing.size == @numbers.size
  proved require every number in numbers { number < @numbers.size }
  proved require every number in 0..@numbers.size { numbers.has(u32(number)) }
  claim @are_outlined(nesting, result)
  claim every _, found in result { found.children.is_empty() and found.own_nodes.is_empty() }
  claim every _, found in result { is_ascending(found.latches) }
  claim if @are_in_node_order(numbers) { is_ascending(result.keys()) }

  var by_header = Map<Node, Loop<Node>>()
  for done, number in numbers {
    invariant every header, found in by_header {
      @is_outlined(nesting, header, found)
        and found.children.is_empty()
        and found.own_nodes.is_empty()
    }

    invariant every i in 0..done {
      if nesting.is_header[numbers[i]] { by_header.has(@numbers.key_at(numbers[i])) }
    }

    invariant every _, found in by_header { is_ascending(found.latches) }
    invariant if @are_in_node_order(numbers) {
      is_ascending(by_header.keys()) and every header, _ in by_header {
        every i in done..numbers.size { is_less(header, @numbers.key_at(numbers[i])) }
      }
    }

    if not entry_at(nesting.is_header, number) { continue }
    header = @node_at(number)
    by_header[header] = Loop {
      header,
      latches: @latches(header),
      parent: entry_at(nesting.enclosing, number).map(outer => @node_at(outer)),
      children: [],
      depth: entry_at(nesting.depths, number),
      own_nodes: [],
    }
  }

  by_header
}

fn DominatorTree.latches(self, header: Node) -> List<Node> {
  proved require @is_reachable(header)
  claim @are_latches(header, result)
  claim is_ascending(result)

  number = @numbers.position(header) else panic("a header is a node of the tree")
  var latches = @sorted_nodes(cycles.latches(@graph, u32(number)))
  latches.dedup()
  latches
}

fn DominatorTree.irreducible_regions(self) -> List<List<Node>> {
  claim @are_regions(result)
  claim list_each_node_once(result)

  numbered = cycles.irreducible_regions(@graph)
  regions = numbered.map(region => @sorted_nodes(region))
  proof @regions_carry_over(numbered, regions)
  prove list_each_node_once(regions)
  regions.sorted()
}

// Returns the smallest natural loop that has the node, or none if it's in no natural loop.
pub fn Loops.innermost(self, node: Node) -> read Loop<Node>? fails Unreachable<Node> {
  from self
  claim never panics
  claim fails == not @is_reachable(node)
  claim if fails Unreachable { node: named } { named == node }
  claim if succeeds and result is some(found) { @by_header.get(found.header) == found }

  // The loops that have the node are just the answer, and those around it.
  claim if succeeds {
    every header: Node {
      @is_in_loop(header, node)
        == (result is some(found) and is_inside(@by_header, header, found.header))
    }
  }

  header = @innermost_headers.get(node) else fail Unreachable { node }
  loop_of(@by_header, try header)
}

// Returns how many natural loops the node is in.
pub fn Loops.depth(self, node: Node) -> Size fails Unreachable<Node> {
  claim fails == not @is_reachable(node)
  claim if fails Unreachable { node: named } { named == node }
  claim if succeeds {
    result == @by_header.keys().count(header => @is_in_loop(header, node))
  }

  proof if @innermost_headers.get(node) is some(some(inner)) { @depth_counts_loops(inner) }
  @innermost(node)?.depth else 0
}

// Returns all the nodes of a loop, with those of its inner loops, or none if `header` isn't one.
pub fn Loops.body(self, header: Node) -> List<Node>? {
  claim never panics
  claim (result is none) == not @by_header.has(header)
  claim if result is some(nodes) {
    every node: Node { nodes.has(node) == @is_in_loop(header, node) }
  }

  claim if result is some(nodes) { is_in_order(nodes) }

  outermost = try @by_header.get(header)
  var nodes = List<Node>(), level: List<Node> = [header]

  // It goes inwards a level at a time. No loop's depth is more than the number of loops.
  for depth in outermost.depth..@by_header.size + 1 {
    invariant every each in level { @by_header.get(each)?.depth == depth }
    invariant every node: Node {
      @is_in_loop(header, node) == (nodes.has(node) or @is_in_any_loop(level, node))
    }

    if level.is_empty() { break }
    level = @open_loops(level, edit nodes)
  }

  prove every each in level { @by_header[each].depth <= @by_header.size } by {
    @depth_counts_loops(each)
  }

  nodes.sort()
  nodes
}

// Adds the loops' own nodes to `nodes`, and returns the loops' children.
fn Loops.open_loops(self, headers: [Node], edit nodes: List<Node>) -> List<Node> {
  proved require every header in headers { @by_header.has(header) }
  claim every child in result {
    any header in headers { @by_header[header].children.has(child) }
  }

  claim every node: Node {
    (nodes.has(node) or @is_in_any_loop(result, node))
      == ((old nodes).has(node) or @is_in_any_loop(headers, node))
  }

  var children = List<Node>()
  for done, header in headers {
    invariant every child in children {
      any each in headers { @by_header[each].children.has(child) }
    }

    invariant every node: Node {
      (nodes.has(node) or @is_in_any_loop(children, node))
        == ((old nodes).has(node) or @is_in_any_loop(headers[..done], node))
    }

    proof @loop_splits(header)
    found = loop_of(@by_header, header)
    nodes.extend(found.own_nodes)
    children.extend(found.children)
  }

  children
}

fn loop_of<Node: Key + Owned>(by_header: Map<Node, Loop<Node>>, header: Node) -> edit Loop<Node> {
  by_header.get(header) else panic("every header has a loop")
}

// Whether `header` dominates `source`, which has an edge to `target`.
pub spec fn DominatorTree.is_loop_edge(self, header: Node, source: Node, target: Node) -> Bool {
  @has_edge(source, target) and @is_above(header, source)
}

// Whether `node` can get back to `header`, by one edge or more, through only nodes that `header`
// dominates. That's so of the header itself exactly when it has a loop.
pub spec fn DominatorTree.is_in_loop(self, header: Node, node: Node) -> Bool {
  opaque

  has_chain((a, b) => @is_loop_edge(header, a, b), node, header)
}

// Whether there's an edge from `source` to `target`, and it isn't a back edge.
pub spec fn DominatorTree.is_forward_edge(self, source: Node, target: Node) -> Bool {
  @has_edge(source, target) and not @is_above(target, source)
}

// Whether the two nodes are on a cycle that has no back edge.
pub spec fn DominatorTree.are_tangled(self, a: Node, b: Node) -> Bool {
  opaque

  has_chain((source, target) => @is_forward_edge(source, target), a, b)
    and has_chain((source, target) => @is_forward_edge(source, target), b, a)
}

// Each region has just the nodes that any one of them is tangled with, and none is left out.
pub spec fn DominatorTree.are_regions(self, regions: [List<Node>]) -> Bool {
  (every region in regions { @is_region(region) }) and every node: Node {
    @are_tangled(node, node) == any region in regions { region.has(node) }
  }
}

// Each region's nodes are in ascending order, and no node is in two regions.
pub spec fn list_each_node_once<Node: Ordered + Owned>(regions: [List<Node>]) -> Bool {
  (every region in regions { is_ascending(region) }) and every j in 0..regions.size, i in 0..j {
    every node in regions[i] { not regions[j].has(node) }
  }
}

pub spec fn DominatorTree.is_region(self, region: [Node]) -> Bool {
  opaque

  region.size > 0 and every a in region {
    every b: Node { region.has(b) == @are_tangled(a, b) }
  }
}

pub spec fn DominatorTree.is_on_cycle(self, node: Node) -> Bool {
  opaque

  has_chain((source, target) => @has_edge(source, target), node, node)
}

pub spec fn Loops.is_reachable(self, node: Node) -> Bool { @innermost_headers.has(node) }

// Whether the node is one of the loop's own, or of a loop inside it.
pub spec fn Loops.is_in_loop(self, header: Node, node: Node) -> Bool {
  is_listed_in(@by_header, @innermost_headers, header, node)
}

// Whether going from the loop of `inner` to its parent, and so on, gets to that of `outer`.
pub spec fn is_inside<Node: Ordered + Key + Copy + Owned>(
  by_header: Map<Node, Loop<Node>>,
  outer: Node,
  inner: Node,
) -> Bool {
  decreases by_header.get(inner)?.depth else 0
  claim if result {
    by_header.has(outer)
      and by_header.has(inner)
      and by_header[outer].depth <= by_header[inner].depth
  }

  found = by_header.get(inner) else return false
  inner == outer
    or (found.parent is some(parent)
      and by_header.get(parent) is some(around)
      and around.depth < found.depth
      and is_inside(by_header, outer, parent))
}
