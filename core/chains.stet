// Chains of steps, whatever a step is: an edge of some kind, or going from a node to one in its
// frontier. This module is only for proofs.
import ./routes { Route }

// Whether the nodes get from `start` to `end` by one step or more. They may repeat.
pub spec fn is_chain<Node: Equal + Owned>(
  is_step: fn(Node, Node) -> Bool,
  nodes: [Node],
  start: Node,
  end: Node,
) -> Bool {
  nodes.size >= 2
    and nodes[0] == start
    and nodes[nodes.size - 1] == end
    and every i in 1..nodes.size { is_step(nodes[i - 1], nodes[i]) }
}

pub spec fn has_chain<Node: Equal + Owned>(
  is_step: fn(Node, Node) -> Bool,
  start: Node,
  end: Node,
) -> Bool {
  opaque

  any chain: Route<Node> { is_chain(is_step, chain.nodes, start, end) }
}

pub proof fn step_is_chain<Node: Equal + Owned>(is_step: fn(Node, Node) -> Bool, a: Node, b: Node) {
  claim if is_step(a, b) { has_chain(is_step, a, b) }

  if is_step(a, b) {
    prove is_chain(is_step, Route<Node> { nodes: [a, b] }.nodes, a, b)
  }
}

pub proof fn chains_join<Node: Equal + Owned>(
  is_step: fn(Node, Node) -> Bool,
  a: Node,
  b: Node,
  c: Node,
) {
  claim if has_chain(is_step, a, b) and has_chain(is_step, b, c) { has_chain(is_step, a, c) }

  prove every first: Route<Node>, second: Route<Node> {
    if is_chain(is_step, first.nodes, a, b) and is_chain(is_step, second.nodes, b, c) {
      has_chain(is_step, a, c)
    }
  } by {
    joined = Route<Node> { nodes: first.nodes + second.nodes[1..] }
    prove is_chain(is_step, joined.nodes, a, c)
  }
}

pub proof fn chain_has_first_step<Node: Equal + Owned>(
  is_step: fn(Node, Node) -> Bool,
  start: Node,
  end: Node,
) {
  require has_chain(is_step, start, end)
  claim any next: Node {
    is_step(start, next) and (next == end or has_chain(is_step, next, end))
  }

  prove every chain: Route<Node> {
    if is_chain(is_step, chain.nodes, start, end) {
      is_step(start, chain.nodes[1])
        and (chain.nodes[1] == end or has_chain(is_step, chain.nodes[1], end))
    }
  } by {
    if chain.nodes.size > 2 {
      prove is_chain(is_step, Route<Node> { nodes: chain.nodes[1..] }.nodes, chain.nodes[1], end)
    }
  }
}

// If no step leads from `start`, or from a node that's inside, to one that isn't, no chain does.
pub proof fn chain_stays_inside<Node: Equal + Owned>(
  is_step: fn(Node, Node) -> Bool,
  is_inside: fn(Node) -> Bool,
  start: Node,
  end: Node,
) {
  require every a: Node, b: Node {
    if (a == start or is_inside(a)) and is_step(a, b) { is_inside(b) }
  }

  claim if has_chain(is_step, start, end) { is_inside(end) }

  prove every chain: Route<Node> {
    if is_chain(is_step, chain.nodes, start, end) { is_inside(end) }
  } by {
    is_inside_along(is_step, is_inside, chain.nodes, chain.nodes.size - 1)
  }
}

proof fn is_inside_along<Node: Equal + Owned>(
  is_step: fn(Node, Node) -> Bool,
  is_inside: fn(Node) -> Bool,
  nodes: [Node],
  at: Int,
) {
  require 0 < at < nodes.size, every i in 1..nodes.size { is_step(nodes[i - 1], nodes[i]) }
  require every a: Node, b: Node {
    if (a == nodes[0] or is_inside(a)) and is_step(a, b) { is_inside(b) }
  }

  decreases at
  claim is_inside(nodes[at])

  if at > 1 { is_inside_along(is_step, is_inside, nodes, at - 1) }
}

// The same, going backwards from `end`.
pub proof fn chain_starts_inside<Node: Equal + Owned>(
  is_step: fn(Node, Node) -> Bool,
  is_inside: fn(Node) -> Bool,
  start: Node,
  end: Node,
) {
  require every a: Node, b: Node {
    if (b == end or is_inside(b)) and is_step(a, b) { is_inside(a) }
  }

  claim if has_chain(is_step, start, end) { is_inside(start) }

  prove every chain: Route<Node> {
    if is_chain(is_step, chain.nodes, start, end) { is_inside(start) }
  } by {
    is_inside_backwards(is_step, is_inside, chain.nodes, 0)
  }
}

proof fn is_inside_backwards<Node: Equal + Owned>(
  is_step: fn(Node, Node) -> Bool,
  is_inside: fn(Node) -> Bool,
  nodes: [Node],
  at: Int,
) {
  require 0 <= at < nodes.size - 1, every i in 1..nodes.size { is_step(nodes[i - 1], nodes[i]) }
  require every a: Node, b: Node {
    if (b == nodes[nodes.size - 1] or is_inside(b)) and is_step(a, b) { is_inside(a) }
  }

  decreases nodes.size - at
  claim is_inside(nodes[at])

  if at < nodes.size - 2 { is_inside_backwards(is_step, is_inside, nodes, at + 1) }
}

pub proof fn more_steps_keep_chain<Node: Equal + Owned>(
  is_step: fn(Node, Node) -> Bool,
  is_wider_step: fn(Node, Node) -> Bool,
  start: Node,
  end: Node,
) {
  require every a: Node, b: Node {
    if is_step(a, b) { is_wider_step(a, b) }
  }

  claim if has_chain(is_step, start, end) { has_chain(is_wider_step, start, end) }
}

pub proof fn same_steps_make_same_chains<Node: Equal + Owned>(
  is_step: fn(Node, Node) -> Bool,
  is_same_step: fn(Node, Node) -> Bool,
) {
  require every a: Node, b: Node { is_step(a, b) == is_same_step(a, b) }
  claim every start: Node, end: Node {
    has_chain(is_step, start, end) == has_chain(is_same_step, start, end)
  }
}

// If the steps between nodes are those between their numbers, so are the chains.
pub proof fn chains_carry_over<Node: Key + Copy + Owned>(
  numbers: Map<Node, ()>,
  is_step: fn(Node, Node) -> Bool,
  is_numbered_step: fn(u32, u32) -> Bool,
  start: Node,
  end: Node,
) {
  require numbers.size <= u32.max_value()
  require every a: Node, b: Node {
    is_step(a, b)
      == (numbers.position(a) is some(x)
        and numbers.position(b) is some(y)
        and is_numbered_step(u32(x), u32(y)))
  }

  require every x: u32, y: u32 {
    if is_numbered_step(x, y) { x < numbers.size and y < numbers.size }
  }

  claim has_chain(is_step, start, end)
    == (numbers.position(start) is some(x)
      and numbers.position(end) is some(y)
      and has_chain(is_numbered_step, u32(x), u32(y)))

  prove every chain: Route<Node> {
    if is_chain(is_step, chain.nodes, start, end) {
      numbers.position(start) is some(x)
        and numbers.position(end) is some(y)
        and has_chain(is_numbered_step, u32(x), u32(y))
    }
  } by {
    size = chain.nodes.size
    numbered = Route<u32> {
      nodes: chain.nodes.map(node => u32.of(numbers.position(node) else 0) else 0),
    }

    prove every i in 1..size { is_numbered_step(numbered.nodes[i - 1], numbered.nodes[i]) }
  }

  if numbers.position(start) is some(x) and numbers.position(end) is some(y) {
    prove every numbered: Route<u32> {
      if is_chain(is_numbered_step, numbered.nodes, u32(x), u32(y)) {
        has_chain(is_step, start, end)
      }
    } by {
      size = numbered.nodes.size
      chain = Route<Node> { nodes: numbered.nodes.map(number => numbers.entry_list()[number].key) }
      prove every i in 0..size { numbers.position(chain.nodes[i]) == Int(numbered.nodes[i]) }
      prove is_chain(is_step, chain.nodes, start, end)
    }
  }
}
