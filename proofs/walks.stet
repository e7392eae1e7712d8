// Says what a parent in the tree of numbers is, in terms of the caller's own nodes.
part of dominators

proof fn DominatorTree.parents_are_just_above(self) {
  claim every parent: Node, node: Node {
    @is_just_above(parent, node)
      == (@numbers.position(parent) is some(top)
        and @numbers.position(node) is some(number)
        and number > 0
        and @graph.tree.parents[number] == top)
  } by {
    if @is_just_above(parent, node) {
      prove @is_above(parent, parent)
      if @numbers.position(node) is some(number) and number > 0 {
        prove @is_above(@numbers.key_at(@graph.tree.parents[number]), node)
      }
    }
  }
}
