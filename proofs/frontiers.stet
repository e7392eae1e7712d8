// Carries what's proved about the frontiers of numbered nodes over to the caller's own.
part of dominators

proof fn DominatorTree.frontiers_carry_over(self) {
  claim every a: Node, b: Node {
    @is_in_frontier(a, b)
      == (@numbers.position(a) is some(top)
        and @numbers.position(b) is some(number)
        and frontiers.is_in_frontier(@graph, top, number))
  } by {
    @frontier_carries_over(a, b)
  }
}

proof fn DominatorTree.frontier_carries_over(self, a: Node, b: Node) {
  claim @is_in_frontier(a, b)
    == (@numbers.position(a) is some(top)
      and @numbers.position(b) is some(number)
      and frontiers.is_in_frontier(@graph, top, number))

  if @numbers.position(a) is some(top) and @numbers.position(b) is some(number) {
    prove every source in 0..@numbers.size {
      @graph.has_edge(source, number) == @has_edge(@numbers.key_at(source), b)
        and @graph.dominates(top, source) == @is_above(a, @numbers.key_at(source))
    }
  }
}

proof fn DominatorTree.frontier_chains_carry_over(self) {
  claim every start: Node, end: Node {
    has_chain((a, b) => @is_in_frontier(a, b), start, end)
      == (@numbers.position(start) is some(x)
        and @numbers.position(end) is some(y)
        and frontiers.has_frontier_chain(@graph, u32(x), u32(y)))
  } by {
    @frontiers_carry_over()
    chains_carry_over(
      @numbers,
      (a, b) => @is_in_frontier(a, b),
      (a, b) => frontiers.is_in_frontier(@graph, a, b),
      start,
      end,
    )
  }
}

proof fn DominatorTree.merge_points_carry_over(self, nodes: [Node], starts: [u32]) {
  require starts.size == nodes.size,
    every i, node in nodes { @numbers.position(node) == Int(starts[i]) }
  claim every end: Node {
    @is_merge_point(nodes, end)
      == (@numbers.position(end) is some(number)
        and frontiers.is_merge_point(@graph, starts, u32(number)))
  }

  @frontier_chains_carry_over()
}
