// Why a subtree's weight can be added up over the caller's own nodes, in any order.
part of dominators

// If `nodes` has each reachable node once, `weight_under` is the total of those that `top`
// dominates.
pub proof fn DominatorTree.weight_under_is_a_sum(
  self,
  top: Node,
  weight: fn(Node) -> Int,
  nodes: [Node],
) {
  require nodes.all_distinct(node => node),
    every node: Node { nodes.has(node) == @is_reachable(node) }
  claim @weight_under(top, weight)
    == nodes.sum(node => if @is_above(top, node) { weight(node) } else { 0 })

  keys = @numbers.keys()
  same_members_are_a_permutation(nodes, keys)
  @weight_under_sums_keys(top, weight)
}

proof fn DominatorTree.weight_under_sums_keys(self, top: Node, weight: fn(Node) -> Int) {
  claim @weight_under(top, weight)
    == @numbers.keys().sum(node => if @is_above(top, node) { weight(node) } else { 0 })

  if @numbers.position(top) is some(number) {
    keys = @numbers.keys()
    prove every i, node in keys { @is_above(top, node) == @graph.dominates(number, i) }
  }
}

proof fn same_members_are_a_permutation<Node: Equal + Owned>(a: [Node], b: [Node]) {
  require a.all_distinct(node => node), b.all_distinct(node => node)
  require every node: Node { a.has(node) == b.has(node) }
  claim is_permutation(a, b)
}
