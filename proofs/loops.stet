// Carries what's proved about the cycles of numbered nodes over to the caller's own, and to the
// records that a Loops keeps.
part of dominators

// Parents and children agree, as do a node's innermost loop and that loop's own nodes.
spec fn are_linked<Node: Ordered + Key + Copy + Owned>(
  by_header: Map<Node, Loop<Node>>,
  innermost_headers: Map<Node, Node?>,
) -> Bool {
  (every _, innermost in innermost_headers {
    if innermost is some(header) { by_header.has(header) }
  })
    and every header, found in by_header {
      found.header == header
        and (if found.parent is some(parent) {
          by_header.get(parent) is some(outer) and found.depth == outer.depth + 1
        } else {
          found.depth == 1
        })
        and every node: Node {
          found.own_nodes.has(node)
              == (innermost_headers.get(node) is some(some(own)) and own == header)
            and found.children.has(node)
              == (by_header.get(node) is some(inner) and inner.parent == header)
        }
    }
}

spec fn is_listed_in<Node: Ordered + Key + Copy + Owned>(
  by_header: Map<Node, Loop<Node>>,
  innermost_headers: Map<Node, Node?>,
  header: Node,
  node: Node,
) -> Bool {
  innermost_headers.get(node) is some(some(inner)) and is_inside(by_header, header, inner)
}

spec fn Loops.is_in_any_loop(self, headers: [Node], node: Node) -> Bool {
  any header in headers { @is_in_loop(header, node) }
}

spec fn DominatorTree.are_latches(self, header: Node, latches: [Node]) -> Bool {
  opaque

  every node: Node { latches.has(node) == @is_loop_edge(header, node, header) }
}

// Whether both are none, or `number` is that of `node`.
spec fn DominatorTree.is_numbered(self, node: Node?, number: u32?) -> Bool {
  if node is some(known) {
    number is some(position) and @numbers.position(known) == Int(position)
  } else {
    number is none
  }
}

// All of the loop is right, apart from its children and its own nodes.
spec fn DominatorTree.is_outlined(self, nesting: Nesting, header: Node, found: Loop<Node>) -> Bool {
  @numbers.position(header) is some(number)
    and number < nesting.enclosing.size
    and nesting.is_header[number]
    and found.header == header
    and found.depth == nesting.depths[number]
    and @is_numbered(found.parent, nesting.enclosing[number])
    and @are_latches(header, found.latches)
}

spec fn DominatorTree.are_outlined(
  self,
  nesting: Nesting,
  by_header: Map<Node, Loop<Node>>,
) -> Bool {
  nesting.enclosing.size == @numbers.size
    and (every header, found in by_header { @is_outlined(nesting, header, found) })
    and every number, is_header in nesting.is_header {
      if is_header { by_header.has(@numbers.key_at(number)) }
    }
}

spec fn DominatorTree.are_innermost(
  self,
  nesting: Nesting,
  innermost_headers: Map<Node, Node?>,
) -> Bool {
  every node, innermost in innermost_headers {
    @numbers.position(node) is some(number)
      and number < nesting.enclosing.size
      and if nesting.is_header[number] {
        innermost == node
      } else {
        @is_numbered(innermost, nesting.enclosing[number])
      }
  }
}

proof fn DominatorTree.loops_carry_over(self) {
  claim every header: Node, node: Node {
    @is_in_loop(header, node)
      == (@numbers.position(header) is some(top)
        and @numbers.position(node) is some(number)
        and cycles.is_in_loop(@graph, u32(top), u32(number)))
  } by {
    if @numbers.position(header) is some(top) {
      numbered = u32(top)
      chains_carry_over(
        @numbers,
        (a, b) => @is_loop_edge(header, a, b),
        (a, b) => cycles.is_loop_edge(@graph, numbered, a, b),
        node,
        header,
      )
    }
  }
}

pub proof fn DominatorTree.header_is_only_way_in(self, header: Node) {
  claim every source: Node, target: Node {
    if @has_edge(source, target) and @is_in_loop(header, target) {
      target == header or @is_in_loop(header, source)
    }
  } by {
    @loops_carry_over()
    if @numbers.position(header) is some(top)
        and @numbers.position(source) is some(from)
        and @numbers.position(target) is some(to)
        and to != top {
      cycles.loop_grows(@graph, u32(top), u32(from), u32(to))
    }
  }
}

proof fn DominatorTree.tangles_carry_over(self) {
  claim every a: Node, b: Node {
    @are_tangled(a, b)
      == (@numbers.position(a) is some(x)
        and @numbers.position(b) is some(y)
        and cycles.are_tangled(@graph, u32(x), u32(y)))
  } by {
    chains_carry_over(
      @numbers,
      (source, target) => @is_forward_edge(source, target),
      (source, target) => cycles.is_forward_edge(@graph, source, target),
      a,
      b,
    )
  }
}

proof fn DominatorTree.regions_carry_over(self, numbered: [List<u32>], regions: [List<Node>]) {
  require cycles.are_regions(@graph, numbered), regions.size == numbered.size
  require every number: u32 {
    if cycles.are_tangled(@graph, number, number) {
      any region in numbered { region.has(number) }
    }
  }

  require every i, region in regions {
    every node: Node {
      region.has(node) == (@numbers.position(node) is some(number) and numbered[i].has(u32(number)))
    }
  }

  claim @are_regions(regions)

  @tangles_carry_over()
  prove every i, region in regions { @is_region(region) } by {
    prove region.has(@numbers.key_at(numbered[i][0]))
  }
}

// So no cycle goes unreported, and nothing is reported that isn't on one.
pub proof fn DominatorTree.cycles_are_loops_or_tangles(self, node: Node) {
  claim @is_on_cycle(node)
    == (@are_tangled(node, node) or any header: Node { @is_in_loop(header, node) })

  @loops_carry_over()
  @tangles_carry_over()
  chains_carry_over(
    @numbers,
    (source, target) => @has_edge(source, target),
    (source, target) => @graph.has_edge(source, target),
    node,
    node,
  )
  if @numbers.position(node) is some(number) {
    cycles.cycles_are_loops_or_tangles(@graph, u32(number))
    prove every top: u32 {
      if cycles.is_in_loop(@graph, top, u32(number)) {
        top < @numbers.size and @is_in_loop(@numbers.key_at(top), node)
      }
    }
  }
}

proof fn DominatorTree.nesting_carries_over(
  self,
  nesting: Nesting,
  by_header: Map<Node, Loop<Node>>,
  innermost_headers: Map<Node, Node?>,
) {
  require @are_outlined(nesting, by_header), @are_innermost(nesting, innermost_headers)
  require every node: Node { innermost_headers.has(node) == @numbers.has(node) }
  claim every header: Node, node: Node {
    is_listed_in(by_header, innermost_headers, header, node)
      == (@numbers.position(header) is some(top)
        and @numbers.position(node) is some(number)
        and if top == number {
          nesting.is_header[top]
        } else {
          cycles.encloses(nesting.enclosing, top, number)
        })
  } by {
    if innermost_headers.get(node) is some(some(inner)) {
      @inside_is_enclosed(nesting, by_header, header, inner)
    }
  }
}

proof fn DominatorTree.inside_is_enclosed(
  self,
  nesting: Nesting,
  by_header: Map<Node, Loop<Node>>,
  outer: Node,
  inner: Node,
) {
  require @are_outlined(nesting, by_header), by_header.has(inner)
  decreases @numbers.position(inner) else 0
  claim is_inside(by_header, outer, inner)
    == (@numbers.position(outer) is some(top)
      and @numbers.position(inner) is some(number)
      and cycles.encloses(nesting.enclosing, top, number))

  if by_header[inner].parent is some(parent) {
    @inside_is_enclosed(nesting, by_header, outer, parent)
  }
}

// A loop has its own nodes, and those of its children.
proof fn Loops.loop_splits(self, header: Node) {
  require @by_header.has(header)
  claim every node: Node {
    @is_in_loop(header, node)
      == (@by_header[header].own_nodes.has(node)
        or any child in @by_header[header].children { @is_in_loop(child, node) })
  } by {
    if @innermost_headers.get(node) is some(some(inner)) { @inside_is_by_child(header, inner) }
  }
}

proof fn Loops.inside_is_by_child(self, outer: Node, inner: Node) {
  require @by_header.has(outer), @by_header.has(inner)
  decreases @by_header[inner].depth
  claim is_inside(@by_header, outer, inner)
    == (inner == outer
      or any child in @by_header[outer].children { is_inside(@by_header, child, inner) })

  if @by_header[inner].parent is some(parent) { @inside_is_by_child(outer, parent) }
}

proof fn Loops.depth_counts_loops(self, inner: Node) {
  require @by_header.has(inner)
  decreases @by_header[inner].depth
  claim @by_header[inner].depth
    == @by_header.keys().count(outer => is_inside(@by_header, outer, inner))

  headers = @by_header.keys()
  if @by_header.position(inner) is some(at) {
    if @by_header[inner].parent is some(parent) {
      @depth_counts_loops(parent)
      count_differs_at(
        headers,
        at,
        outer => is_inside(@by_header, outer, inner),
        outer => is_inside(@by_header, outer, parent),
      )
    }
  }
}
