// The terms in which every part claims that its lists are in order.
part of dominators

// Whether each node is less than all that come after it, so that none is there twice.
pub spec fn is_ascending<Node: Ordered + Owned>(nodes: [Node]) -> Bool {
  every j in 0..nodes.size, i in 0..j { is_less(nodes[i], nodes[j]) }
}

// The same, but a node may be repeated.
pub spec fn is_in_order<Node: Ordered + Owned>(nodes: [Node]) -> Bool {
  every j in 0..nodes.size, i in 0..j { is_at_most(nodes[i], nodes[j]) }
}

// It's `a < b`, given that `<` is a total order. That's so of every type of node, but the prover
// doesn't know it of lists, so without the condition an importer with such nodes couldn't release.
pub spec fn is_less<Node: Ordered + Owned>(a: Node, b: Node) -> Bool {
  if is_total_order<Node>() { a < b }
}

pub spec fn is_at_most<Node: Ordered + Owned>(a: Node, b: Node) -> Bool { a == b or is_less(a, b) }

pub spec fn is_total_order<Node: Ordered + Owned>() -> Bool {
  (every a: Node, b: Node { (a < b) == (a != b and not b < a) })
    and every a: Node, b: Node, c: Node {
      if a < c { a < b or b < c }
    }
}
