part of dominators

import ./core/tree { subtree_weight }

// A node's retained weight doesn't fit in an Int.
pub data WeightOverflow<Node: Owned> { node: Node }

WeightOverflow<Node: Owned + Shown> is Shown {
  fn text(self) -> Text { "the weight that {@node} retains doesn't fit in 64 bits" }
}

// Returns each reachable node's retained weight, which is its own weight plus that of every node
// that would be unreachable without it. It calls `weight` once for each reachable node.
pub fn DominatorTree.retained_weights<Node: Ordered + Key + Copy + Owned, E>(
  self,
  weight: fn(Node) -> Int fails E,
) -> Map<Node, Int> fails WeightOverflow<Node> | E {
  claim if succeeds {
    every node: Node { result.has(node) == @is_reachable(node) }
  }

  claim if succeeds {
    every node, total in result { total == @weight_under(node, weight) }
  }

  claim if succeeds { is_ascending(result.keys()) }

  // A failure names the least node whose total doesn't fit.
  claim if fails WeightOverflow { node } {
    @is_reachable(node) and not fits(@weight_under(node, weight)) and every other: Node {
      if @is_reachable(other) and not fits(@weight_under(other, weight)) { is_at_most(node, other) }
    }
  }

  @totals_by_node(@numbers.keys().map(weight))
}

// Returns each node's total of `weights`, which has an entry for each number.
fn DominatorTree.totals_by_node(self, weights: [Int]) -> Map<Node, Int> fails WeightOverflow<Node> {
  require weights.size == @numbers.size
  claim if succeeds {
    every node: Node { result.has(node) == @is_reachable(node) }
  }

  claim if succeeds {
    every node, total in result { total == @total_under(node, weights) }
  }

  claim if succeeds { is_ascending(result.keys()) }

  claim if fails WeightOverflow { node } {
    @is_reachable(node) and not fits(@total_under(node, weights)) and every other: Node {
      if @is_reachable(other) and not fits(@total_under(other, weights)) { is_at_most(node, other) }
    }
  }

  totals = @graph.tree.subtree_totals(weights)
  var retained = Map<Node, Int>()
  numbers = @sorted_numbers()
  for done, number in numbers {
    invariant every node, total in retained {
      @is_reachable(node) and total == @total_under(node, weights)
    }

    invariant every i in 0..done { retained.has(@numbers.key_at(numbers[i])) }
    invariant retained.size == done
      and every i in 0..done { retained.key_at(i) == @numbers.key_at(numbers[i]) }

    node = @node_at(number)
    prove every other: Node {
      if @is_reachable(other) { retained.has(other) or is_at_most(node, other) }
    } by {
      if @numbers.position(other) is some(position) and numbers.find(u32(position)) is some(at) {
        prove @numbers.key_at(numbers[at]) == other
      }
    }

    retained[node] = Int.of(entry_at(totals, number)) else fail WeightOverflow { node }
  }

  retained
}

// The total weight of `top` and of the nodes below it in the tree.
pub spec fn DominatorTree.weight_under(self, top: Node, weight: fn(Node) -> Int) -> Int {
  @total_under(top, @numbers.keys().map(weight))
}

spec fn DominatorTree.total_under(self, top: Node, weights: [Int]) -> Int {
  number = @numbers.position(top) else return 0
  subtree_weight(@graph.tree.parents, weights, number)
}

spec fn fits(total: Int) -> Bool { Int.min_value() <= total <= Int.max_value() }
