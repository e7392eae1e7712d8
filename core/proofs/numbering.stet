// Carries what's proved about numbered nodes over to the caller's own.
import ../adjacency { Adjacency, is_listed }
import ../dominance { Path, dominates, is_immediate_dominator, is_path, only_root_dominates_root }
import ../lengauer_tarjan { is_search_tree }
import ../routes { Route, is_route, leads_to, must_pass, reaches }
import ../search { Search }
import ../tree { is_under }

// The numbered graph has just the edges that `successors` gives its nodes.
pub spec fn mirrors<Node: Key + Copy + Owned, E>(
  successors: fn(Node) -> List<Node> fails E,
  numbers: Map<Node, ()>,
  predecessors: Adjacency,
) -> Bool {
  opaque

  numbers.size > 0
    and (every node: u32, source: u32 {
      if predecessors.has(node, source) {
        node < numbers.size
          and source < numbers.size
          and leads_to(successors, numbers.key_at(source), numbers.key_at(node))
      }
    })
    and every source in 0..numbers.size {
      every target: Node {
        if leads_to(successors, numbers.key_at(source), target) {
          numbers.position(target) is some(node) and predecessors.has(node, source)
        }
      }
    }
}

pub proof fn route_is_numbered<Node: Key + Copy + Owned, E>(
  successors: fn(Node) -> List<Node> fails E,
  numbers: Map<Node, ()>,
  predecessors: Adjacency,
  nodes: [Node],
  end: Node,
  at: Int,
) {
  require mirrors(successors, numbers, predecessors), 0 <= at < nodes.size
  require is_route(successors, nodes, nodes[0], end), numbers.has(nodes[0])
  decreases at
  claim numbers.has(nodes[at])

  if at > 0 {
    route_is_numbered(successors, numbers, predecessors, nodes, end, at - 1)
  }
}

proof fn route_passes_dominator<Node: Key + Copy + Owned, E>(
  successors: fn(Node) -> List<Node> fails E,
  numbers: Map<Node, ()>,
  predecessors: Adjacency,
  nodes: [Node],
  a: Int,
  b: Int,
) {
  require mirrors(successors, numbers, predecessors), 0 <= b < numbers.size
  require is_route(successors, nodes, numbers.key_at(0), numbers.key_at(b)),
    dominates(predecessors, a, b)
  claim 0 <= a < numbers.size and nodes.has(numbers.key_at(a))

  path = Path { nodes: nodes.map(node => numbers.position(node) else 0) }
  prove every at in 0..nodes.size {
    0 <= path.nodes[at] < numbers.size and numbers.key_at(path.nodes[at]) == nodes[at]
  } by {
    route_is_numbered(successors, numbers, predecessors, nodes, numbers.key_at(b), at)
  }

  prove every at in 1..nodes.size { predecessors.has(path.nodes[at], path.nodes[at - 1]) } by {
    prove leads_to(successors, numbers.key_at(path.nodes[at - 1]), nodes[at])
  }

  prove path.nodes.has(a)
}

proof fn path_is_route<Node: Key + Copy + Owned, E>(
  successors: fn(Node) -> List<Node> fails E,
  numbers: Map<Node, ()>,
  predecessors: Adjacency,
  path: [Int],
  a: Int,
  b: Int,
) {
  require mirrors(successors, numbers, predecessors), 0 <= a < numbers.size, 0 <= b < numbers.size
  require is_path(predecessors, path, b), not path.has(a)
  claim not must_pass(successors, numbers.key_at(0), numbers.key_at(b), numbers.key_at(a))

  prove every at in 0..path.size { 0 <= path[at] <= u32.max_value() } by {
    if at < path.size - 1 { prove predecessors.has(path[at + 1], path[at]) }
  }

  prove every at in 0..path.size { path[at] < numbers.size } by {
    if at > 0 { prove predecessors.has(u32(path[at]), u32(path[at - 1])) }
  }

  route = Route<Node> { nodes: path.map(number => numbers.entry_list()[number].key) }
  prove is_route(successors, route.nodes, numbers.key_at(0), numbers.key_at(b))
  prove not route.nodes.has(numbers.key_at(a))
}

proof fn numbered_is_reached<Node: Key + Copy + Owned, E>(
  successors: fn(Node) -> List<Node> fails E,
  numbers: Map<Node, ()>,
  predecessors: Adjacency,
  parents: [u32],
  number: Int,
) {
  require mirrors(successors, numbers, predecessors), is_search_tree(parents, predecessors)
  require parents.size == numbers.size, 0 <= number < numbers.size
  decreases number
  claim reaches(successors, numbers.key_at(0), numbers.key_at(number))

  root = numbers.key_at(0)
  if number == 0 {
    prove is_route(successors, Route<Node> { nodes: [root] }.nodes, root, root)
  } else {
    numbered_is_reached(successors, numbers, predecessors, parents, parents[number])
    reaches_further(successors, root, numbers.key_at(parents[number]), numbers.key_at(number))
  }
}

proof fn reaches_further<Node: Key + Copy + Owned, E>(
  successors: fn(Node) -> List<Node> fails E,
  start: Node,
  middle: Node,
  end: Node,
) {
  require reaches(successors, start, middle), leads_to(successors, middle, end)
  claim reaches(successors, start, end)

  prove every route: Route<Node> {
    if is_route(successors, route.nodes, start, middle) { reaches(successors, start, end) }
  } by {
    longer = Route<Node> { nodes: route.nodes + [end] }
    prove is_route(successors, longer.nodes, start, end)
  }
}

pub proof fn numbered_nodes_are_reachable<Node: Key + Copy + Owned, E>(
  successors: fn(Node) -> List<Node> fails E,
  numbers: Map<Node, ()>,
  predecessors: Adjacency,
  parents: [u32],
  node: Node,
) {
  require mirrors(successors, numbers, predecessors), is_search_tree(parents, predecessors)
  require parents.size == numbers.size
  claim numbers.has(node) == reaches(successors, numbers.key_at(0), node)

  if numbers.position(node) is some(number) {
    numbered_is_reached(successors, numbers, predecessors, parents, number)
  } else {
    prove every route: Route<Node> {
      not is_route(successors, route.nodes, numbers.key_at(0), node)
    } by {
      route_is_numbered(successors, numbers, predecessors, route.nodes, node, route.nodes.size - 1)
    }
  }
}

proof fn dominance_carries_over<Node: Key + Copy + Owned, E>(
  successors: fn(Node) -> List<Node> fails E,
  numbers: Map<Node, ()>,
  predecessors: Adjacency,
  a: Int,
  b: Int,
) {
  require mirrors(successors, numbers, predecessors), 0 <= a < numbers.size, 0 <= b < numbers.size
  claim dominates(predecessors, a, b)
    == must_pass(successors, numbers.key_at(0), numbers.key_at(b), numbers.key_at(a))

  if dominates(predecessors, a, b) {
    prove every route: Route<Node> {
      if is_route(successors, route.nodes, numbers.key_at(0), numbers.key_at(b)) {
        route.nodes.has(numbers.key_at(a))
      }
    } by {
      route_passes_dominator(successors, numbers, predecessors, route.nodes, a, b)
    }
  } else if must_pass(successors, numbers.key_at(0), numbers.key_at(b), numbers.key_at(a)) {
    prove every path: Path {
      if is_path(predecessors, path.nodes, b) { path.nodes.has(a) }
    } by {
      path_is_route(successors, numbers, predecessors, path.nodes, a, b)
    }
  }
}

// A node that every route to a reachable one passes through is reachable too.
proof fn passed_is_numbered<Node: Key + Copy + Owned, E>(
  successors: fn(Node) -> List<Node> fails E,
  numbers: Map<Node, ()>,
  predecessors: Adjacency,
  a: Node,
  b: Node,
) {
  require mirrors(successors, numbers, predecessors)
  require reaches(successors, numbers.key_at(0), b), must_pass(successors, numbers.key_at(0), b, a)
  claim numbers.has(a)

  prove every route: Route<Node> {
    if is_route(successors, route.nodes, numbers.key_at(0), b) { numbers.has(a) }
  } by {
    if route.nodes.find(a) is some(at) {
      route_is_numbered(successors, numbers, predecessors, route.nodes, b, at)
    }
  }
}

pub proof fn ancestors_are_dominators(predecessors: Adjacency, dominators: [u32], a: Int, b: Int) {
  require every node in 1..dominators.size {
    is_immediate_dominator(predecessors, dominators.size, dominators[node], node)
  }

  require 0 <= a < dominators.size, 0 <= b < dominators.size
  decreases b
  claim is_under(dominators, a, b) == dominates(predecessors, a, b)

  if b == 0 {
    only_root_dominates_root(predecessors, a)
  } else {
    ancestors_are_dominators(predecessors, dominators, a, dominators[b])
  }
}

// Whether `a` is `b`, or one of its ancestors in the tree that has these parents.
pub spec fn is_above<Node: Key + Copy + Owned>(
  numbers: Map<Node, ()>,
  parents: [u32],
  a: Node,
  b: Node,
) -> Bool {
  opaque

  numbers.position(a) is some(top)
    and numbers.position(b) is some(bottom)
    and is_under(parents, top, bottom)
}

pub spec fn has_edge<Node: Key + Copy + Owned>(
  numbers: Map<Node, ()>,
  predecessors: Adjacency,
  a: Node,
  b: Node,
) -> Bool {
  opaque

  numbers.position(a) is some(source)
    and numbers.position(b) is some(target)
    and predecessors.has(target, source)
}

pub proof fn edges_are_right<Node: Key + Copy + Owned, E>(
  successors: fn(Node) -> List<Node> fails E,
  numbers: Map<Node, ()>,
  predecessors: Adjacency,
) {
  require mirrors(successors, numbers, predecessors)
  claim every a: Node, b: Node {
    has_edge(numbers, predecessors, a, b) == (numbers.has(a) and leads_to(successors, a, b))
  } by {
    if numbers.position(a) is some(source) {
      prove numbers.key_at(source) == a
      if numbers.position(b) is some(target) {
        prove predecessors.has(u32(target), u32(source)) == leads_to(successors, a, b)
      }
    }
  }
}

pub proof fn packing_mirrors<Node: Key + Copy + Owned, E>(
  successors: fn(Node) -> List<Node> fails E,
  found: Search<Node>,
  predecessors: Adjacency,
) {
  require found.numbers.size > 0,
    found.has_edges_of(successors),
    predecessors.holds(found.targets, found.sources)
  claim mirrors(successors, found.numbers, predecessors)

  prove every source: u32, target: u32 {
    is_listed(found.sources, found.targets, source, target)
      == is_listed(found.targets, found.sources, target, source)
  }
}

pub proof fn answers_are_right<Node: Key + Copy + Owned, E>(
  successors: fn(Node) -> List<Node> fails E,
  found: Search<Node>,
  predecessors: Adjacency,
  dominators: [u32],
) {
  spec numbers = found.numbers

  require found.has_edges_of(successors), predecessors.holds(found.targets, found.sources)
  require is_search_tree(found.parents, predecessors)
  require found.parents.size == numbers.size, dominators.size == numbers.size
  require every node in 1..dominators.size {
    is_immediate_dominator(predecessors, dominators.size, dominators[node], node)
  }

  claim every node: Node {
    numbers.has(node) == reaches(successors, numbers.key_at(0), node)
  } by {
    packing_mirrors(successors, found, predecessors)
    numbered_nodes_are_reachable(successors, numbers, predecessors, found.parents, node)
  }

  claim every a: Node, b: Node {
    is_above(numbers, dominators, a, b)
      == (reaches(successors, numbers.key_at(0), b)
        and must_pass(successors, numbers.key_at(0), b, a))
  } by {
    packing_mirrors(successors, found, predecessors)
    numbered_nodes_are_reachable(successors, numbers, predecessors, found.parents, b)
    if numbers.position(a) is some(top) and numbers.position(b) is some(bottom) {
      ancestors_are_dominators(predecessors, dominators, top, bottom)
      dominance_carries_over(successors, numbers, predecessors, top, bottom)
    } else if numbers.has(b) and must_pass(successors, numbers.key_at(0), b, a) {
      passed_is_numbered(successors, numbers, predecessors, a, b)
    }
  }
}
