// The order of the answers, and the terms in which every part claims it.
part of dominators

// Returns a map of the entries, in ascending order of their nodes.
fn map_in_order<Node: Ordered + Key + Copy + Owned>(
  take entries: List<(Node, List<Node>)>,
) -> Map<Node, List<Node>> {
  claim every node: Node {
    result.has(node) == any entry in old entries { entry.0 == node }
  }

  claim every node, list in result { (old entries).has((node, list)) }
  claim if (old entries).all_distinct(entry => entry.0) { is_ascending(result.keys()) }

  spec are_distinct = entries.all_distinct(entry => entry.0)
  entries.sort_with((a, b) => a.0 < b.0)
  prove if are_distinct { entries.all_distinct(entry => entry.0) }
  prove every j in 0..entries.size, i in 0..j { is_at_most(entries[i].0, entries[j].0) }

  // `Map.of_pairs` claims nothing about the order of its keys, and `Map.of` would copy the lists.
  spec sorted = entries
  var by_node = Map<Node, List<Node>>()
  by_node.reserve(entries.size)
  for done, (node, list) in take entries {
    invariant every i in 0..done { by_node.has(sorted[i].0) }
    invariant every key, value in by_node { sorted[..done].has((key, value)) }
    invariant if are_distinct {
      by_node.size == done and every i in 0..done { by_node.key_at(i) == sorted[i].0 }
    }

    by_node[node] = list
  }

  by_node
}

// Whether each node is less than all that come after it, so that none is there twice.
pub spec fn is_ascending<Node: Ordered + Owned>(nodes: [Node]) -> Bool {
  every j in 0..nodes.size, i in 0..j { is_less(nodes[i], nodes[j]) }
}

// The same, but a node may be repeated.
pub spec fn is_in_order<Node: Ordered + Owned>(nodes: [Node]) -> Bool {
  every j in 0..nodes.size, i in 0..j { is_at_most(nodes[i], nodes[j]) }
}

// It's `a < b`, given that `<` is a total order. That's so of every type of node, but the prover
// doesn't know it of lists, so without the condition an importer with such nodes couldn't release.
pub spec fn is_less<Node: Ordered + Owned>(a: Node, b: Node) -> Bool {
  if is_total_order<Node>() { a < b }
}

pub spec fn is_at_most<Node: Ordered + Owned>(a: Node, b: Node) -> Bool { a == b or is_less(a, b) }

pub spec fn is_total_order<Node: Ordered + Owned>() -> Bool {
  (every a: Node, b: Node { (a < b) == (a != b and not b < a) })
    and every a: Node, b: Node, c: Node {
      if a < c { a < b or b < c }
    }
}
