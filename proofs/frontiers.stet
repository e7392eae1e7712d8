// Carries what's proved about the frontiers of numbered nodes over to the caller's own.
part of dominators

proof fn DominatorTree.frontiers_carry_over(self) {
  claim every a: Node, b: Node {
    @is_in_frontier(a, b)
      == (@numbers.position(a) is some(top)
        and @numbers.position(b) is some(number)
        and frontiers.is_in_frontier(@graph, top, number))
  } by {
    @frontier_carries_over(a, b)
  }
}

proof fn DominatorTree.frontier_carries_over(self, a: Node, b: Node) {
  claim @is_in_frontier(a, b)
    == (@numbers.position(a) is some(top)
      and @numbers.position(b) is some(number)
      and frontiers.is_in_frontier(@graph, top, number))

  if @numbers.position(a) is some(top) and @numbers.position(b) is some(number) {
    prove every source in 0..@numbers.size {
      @graph.has_edge(source, number) == @has_edge(@numbers.key_at(source), b)
        and @graph.dominates(top, source) == @is_above(a, @numbers.key_at(source))
    }
  }
}

proof fn DominatorTree.frontier_chains_carry_over(self) {
  claim every start: Node, end: Node {
    has_chain((a, b) => @is_in_frontier(a, b), start, end)
      == (@numbers.position(start) is some(x)
        and @numbers.position(end) is some(y)
        and frontiers.has_frontier_chain(@graph, u32(x), u32(y)))
  } by {
    @frontiers_carry_over()
    chains_carry_over(
      @numbers,
      (a, b) => @is_in_frontier(a, b),
      (a, b) => frontiers.is_in_frontier(@graph, a, b),
      start,
      end,
    )
  }
}

proof fn DominatorTree.merge_points_carry_over(self, nodes: [Node], starts: [u32]) {
  require starts.size == nodes.size,
    every i, node in nodes { @numbers.position(node) == Int(starts[i]) }
  claim every end: Node {
    @is_merge_point(nodes, end)
      == (@numbers.position(end) is some(number)
        and frontiers.is_merge_point(@graph, starts, u32(number)))
  }

  @frontier_chains_carry_over()
}

proof fn PostDominatorTree.frontier_reverses(self, a: Node, b: Node) {
  claim @is_in_frontier(a, b)
    == (@numbers.position(a) is some(x)
      and @numbers.position(b) is some(y)
      and @reversed.is_in_frontier(u32(x), u32(y)))

  if @numbers.position(a) is some(x) and @numbers.position(b) is some(y) {
    prove every later: u32 {
      if @reversed.has_edge(later, u32(y)) and @reversed.is_above(u32(x), later) {
        any target: Node { @has_edge(b, target) and @is_above(a, target) }
      }
    } by {
      @only_virtual_exit_is_unnumbered(later)
      prove @has_edge(b, @numbers.key_at(later)) and @is_above(a, @numbers.key_at(later))
    }
  }
}

proof fn PostDominatorTree.only_virtual_exit_is_unnumbered(self, position: u32) {
  claim if @reversed.numbers.position(position) is some(number) {
    (number > 0) == (position < @numbers.size)
  }

  if @reversed.numbers.position(position) is some(number) and number > 0 {
    prove every source in 0..number {
      if @reversed.graph.has_edge(source, number) {
        @reversed.has_edge(@reversed.numbers.key_at(source), position)
      }
    }
  }
}

proof fn PostDominatorTree.frontiers_carry_over(self) {
  claim every a: Node, b: Node {
    @is_in_frontier(a, b)
      == (@number_in_tree(a) is some(top)
        and @number_in_tree(b) is some(number)
        and frontiers.is_in_frontier(@reversed.graph, top, number))
  } by {
    @frontier_reverses(a, b)
    @reversed.frontiers_carry_over()
  }
}

// The virtual exit is in no frontier, and has none of its own.
proof fn PostDominatorTree.frontiers_are_real(self, x: u32, y: u32) {
  claim if @reversed.is_in_frontier(x, y) { x < @numbers.size and y < @numbers.size }

  @only_virtual_exit_is_unnumbered(x)
  if @reversed.numbers.position(y) is some(number) {
    all_are_under_root(@reversed.graph.tree.parents, number)
  }
}

proof fn PostDominatorTree.iterated_frontier_carries_over(self, nodes: [Node], starts: [u32]) {
  require starts.size == nodes.size,
    every i, node in nodes { @number_in_tree(node) == Int(starts[i]) }
  claim every end: Node {
    @is_in_iterated_frontier(nodes, end)
      == (@number_in_tree(end) is some(number)
        and frontiers.is_merge_point(@reversed.graph, starts, u32(number)))
  }

  prove every a: Node, b: Node {
    @is_in_frontier(a, b)
      == (@numbers.position(a) is some(x)
        and @numbers.position(b) is some(y)
        and @reversed.is_in_frontier(u32(x), u32(y)))
  } by {
    @frontier_reverses(a, b)
  }

  prove every x: u32, y: u32 {
    if @reversed.is_in_frontier(x, y) { x < @numbers.size and y < @numbers.size }
  } by {
    @frontiers_are_real(x, y)
  }

  prove every start: Node, end: Node {
    has_chain((a, b) => @is_in_frontier(a, b), start, end)
      == (@number_in_tree(start) is some(x)
        and @number_in_tree(end) is some(y)
        and frontiers.has_frontier_chain(@reversed.graph, u32(x), u32(y)))
  } by {
    chains_carry_over(
      @numbers,
      (a, b) => @is_in_frontier(a, b),
      (a, b) => @reversed.is_in_frontier(a, b),
      start,
      end,
    )
    @reversed.frontier_chains_carry_over()
  }
}
