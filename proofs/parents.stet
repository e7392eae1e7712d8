// Says what a parent in the tree of numbers is, in terms of the caller's own nodes.
part of dominators

proof fn DominatorTree.parents_are_just_above(self) {
  claim every parent: Node, node: Node {
    @is_just_above(parent, node)
      == (@numbers.position(parent) is some(top)
        and @numbers.position(node) is some(number)
        and number > 0
        and @graph.tree.parents[number] == top)
  } by {
    if @is_just_above(parent, node) {
      if @numbers.position(node) is some(number) and number > 0 {
        prove @is_above(@numbers.key_at(@graph.tree.parents[number]), node)
      }
    }
  }
}

proof fn PostDominatorTree.parents_are_just_above(self) {
  claim every parent: Node?, node: Node {
    @is_just_above(parent, node)
      == (@number_in_tree(node) is some(number)
        and if parent is some(known) {
          @number_in_tree(known) == Int(@reversed.graph.tree.parents[number])
        } else {
          @reversed.graph.tree.parents[number] == 0
        })
  } by {
    if @numbers.position(node) is some(position) and @number_in_tree(node) is some(number) {
      above = @reversed.numbers.key_at(@reversed.graph.tree.parents[number])
      @only_virtual_exit_is_unnumbered(above)
      if above < @numbers.size { prove @is_above(@numbers.key_at(above), node) }
    }
  }
}
