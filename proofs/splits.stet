// Says what the detours are, and what follows for a tree that's built by following them.
part of dominators

// Whether the maps have just the first `count` splits.
spec fn DominatorTree.are_detours(
  self,
  splits: [Split<Node>],
  count: Int,
  by_edge: Map<(Size, Size), Node>,
  targets: Map<Node, Node>,
) -> Bool {
  0 <= count <= splits.size
    and by_edge.size == count
    and targets.size == count
    and every i in 0..count {
      @numbers.position(splits[i].source) == by_edge.key_at(i).0
        and @numbers.position(splits[i].target) == by_edge.key_at(i).1
        and by_edge.get(by_edge.key_at(i)) == splits[i].node
        and targets.key_at(i) == splits[i].node
        and targets.get(splits[i].node) == splits[i].target
    }
}
