// Carries what's proved about the frontiers of numbered nodes over to the caller's own.
part of dominators

proof fn DominatorTree.frontiers_carry_over(self) {
  claim every a: Node, b: Node {
    @is_in_frontier(a, b)
      == (@numbers.position(a) is some(top)
        and @numbers.position(b) is some(number)
        and frontiers.is_in_frontier(@graph, top, number))
  } by {
    @frontier_carries_over(a, b)
  }
}

proof fn DominatorTree.frontier_carries_over(self, a: Node, b: Node) {
  claim @is_in_frontier(a, b)
    == (@numbers.position(a) is some(top)
      and @numbers.position(b) is some(number)
      and frontiers.is_in_frontier(@graph, top, number))

  if @numbers.position(a) is some(top) and @numbers.position(b) is some(number) {
    prove every source in 0..@numbers.size {
      @graph.has_edge(source, number) == @has_edge(@numbers.key_at(source), b)
        and @graph.dominates(top, source) == @is_above(a, @numbers.key_at(source))
    }
  }
}
