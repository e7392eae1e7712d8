// Why the dominators of the reversed graph are the post-dominators of the caller's.
import ../adjacency { Adjacency }
import ../lengauer_tarjan { is_search_tree }
import ../routes { Route, is_route, leads_to, must_pass, reaches }
import ./numbering { mirrors, numbered_nodes_are_reachable, route_is_numbered }

// `backwards` gives the numbered graph's edges in reverse, and joins `top` to each exit.
pub spec fn is_reversal<Node: Key + Copy + Owned, E>(
  successors: fn(Node) -> List<Node> fails E,
  numbers: Map<Node, ()>,
  exits: [Node],
  backwards: fn(u32) -> List<u32> fails E,
  top: u32,
) -> Bool {
  opaque

  top >= numbers.size and every later: u32, earlier: u32 {
    leads_to(backwards, later, earlier)
      == (earlier < numbers.size
        and if later < numbers.size {
          leads_to(successors, numbers.key_at(earlier), numbers.key_at(later))
        } else {
          exits.has(numbers.key_at(earlier))
        })
  }
}

// A route from a numbered node to an exit is a route to that node in the reversed graph.
proof fn route_reverses<Node: Key + Copy + Owned, E>(
  successors: fn(Node) -> List<Node> fails E,
  numbers: Map<Node, ()>,
  predecessors: Adjacency,
  exits: [Node],
  backwards: fn(u32) -> List<u32> fails E,
  top: u32,
  nodes: [Node],
  exit: Node,
  start: u32,
) {
  require mirrors(successors, numbers, predecessors),
    is_reversal(successors, numbers, exits, backwards, top)
  require start < numbers.size,
    exits.has(exit),
    is_route(successors, nodes, numbers.key_at(start), exit)
  claim reaches(backwards, top, start)
  claim every passed: u32 {
    if passed != top and must_pass(backwards, top, start, passed) {
      passed < numbers.size and nodes.has(numbers.key_at(passed))
    }
  }

  size = nodes.size
  back = Route<u32> {
    nodes: range_list(0, size + 1)
      .map(i => if i == 0 { top } else { u32.of(numbers.position(nodes[size - i]) else 0) else 0 }),
  }

  prove every i in 1..=size {
    back.nodes[i] < numbers.size and numbers.key_at(back.nodes[i]) == nodes[size - i]
  }

  prove is_route(backwards, back.nodes, top, start)
}

// A route to a node in the reversed graph is a route from that node to an exit.
proof fn reversed_route_leaves<Node: Key + Copy + Owned, E>(
  successors: fn(Node) -> List<Node> fails E,
  numbers: Map<Node, ()>,
  exits: [Node],
  backwards: fn(u32) -> List<u32> fails E,
  top: u32,
  back: [u32],
  start: u32,
) {
  require is_reversal(successors, numbers, exits, backwards, top)
  require start < numbers.size, is_route(backwards, back, top, start)
  claim any exit in exits { reaches(successors, numbers.key_at(start), exit) }
  claim every node: Node {
    if every exit in exits { must_pass(successors, numbers.key_at(start), exit, node) } {
      numbers.position(node) is some(number) and back.has(u32(number))
    }
  }

  size = back.size

  route = Route<Node> {
    nodes: range_list(1, size).map(i => numbers.entry_list()[back[size - i]].key),
  }

  last = numbers.key_at(back[1])
  prove exits.has(last)

  prove is_route(successors, route.nodes, numbers.key_at(start), last)
  prove every node: Node {
    if must_pass(successors, numbers.key_at(start), last, node) {
      numbers.position(node) is some(number) and back.has(u32(number))
    }
  } by {
    if route.nodes.find(node) is some(at) {
      prove numbers.position(node) == Int(back[size - 1 - at])
    }
  }
}

proof fn reaching_reverses<Node: Key + Copy + Owned, E>(
  successors: fn(Node) -> List<Node> fails E,
  numbers: Map<Node, ()>,
  predecessors: Adjacency,
  exits: [Node],
  backwards: fn(u32) -> List<u32> fails E,
  top: u32,
  start: u32,
) {
  require mirrors(successors, numbers, predecessors),
    is_reversal(successors, numbers, exits, backwards, top)
  require start < numbers.size
  claim reaches(backwards, top, start)
    == any exit in exits { reaches(successors, numbers.key_at(start), exit) }

  prove every back: Route<u32> {
    if is_route(backwards, back.nodes, top, start) {
      any exit in exits { reaches(successors, numbers.key_at(start), exit) }
    }
  } by {
    reversed_route_leaves(successors, numbers, exits, backwards, top, back.nodes, start)
  }

  prove every exit in exits {
    if reaches(successors, numbers.key_at(start), exit) { reaches(backwards, top, start) }
  } by {
    prove every route: Route<Node> {
      if is_route(successors, route.nodes, numbers.key_at(start), exit) {
        reaches(backwards, top, start)
      }
    } by {
      route_reverses(
        successors, numbers, predecessors, exits, backwards, top, route.nodes, exit, start,
      )
    }
  }
}

proof fn passing_reverses<Node: Key + Copy + Owned, E>(
  successors: fn(Node) -> List<Node> fails E,
  numbers: Map<Node, ()>,
  predecessors: Adjacency,
  exits: [Node],
  backwards: fn(u32) -> List<u32> fails E,
  top: u32,
  start: u32,
  node: Node,
) {
  require mirrors(successors, numbers, predecessors),
    is_reversal(successors, numbers, exits, backwards, top)
  require start < numbers.size, reaches(backwards, top, start)
  claim (numbers.position(node) is some(number) and must_pass(backwards, top, start, u32(number)))
    == every exit in exits { must_pass(successors, numbers.key_at(start), exit, node) }

  is_on_every_way_out = every exit in exits {
    must_pass(successors, numbers.key_at(start), exit, node)
  }

  prove every back: Route<u32> {
    if is_route(backwards, back.nodes, top, start) {
      not is_on_every_way_out
        or (numbers.position(node) is some(number) and back.nodes.has(u32(number)))
    }
  } by {
    reversed_route_leaves(successors, numbers, exits, backwards, top, back.nodes, start)
  }

  if numbers.position(node) is some(number) and must_pass(backwards, top, start, u32(number)) {
    prove every exit in exits { must_pass(successors, numbers.key_at(start), exit, node) } by {
      prove every route: Route<Node> {
        if is_route(successors, route.nodes, numbers.key_at(start), exit) { route.nodes.has(node) }
      } by {
        route_reverses(
          successors, numbers, predecessors, exits, backwards, top, route.nodes, exit, start,
        )
      }
    }
  }
}

pub proof fn answers_reverse<Node: Key + Copy + Owned, E>(
  successors: fn(Node) -> List<Node> fails E,
  numbers: Map<Node, ()>,
  predecessors: Adjacency,
  parents: [u32],
  exits: [Node],
  backwards: fn(u32) -> List<u32> fails E,
  top: u32,
) {
  require mirrors(successors, numbers, predecessors),
    is_reversal(successors, numbers, exits, backwards, top)
  require is_search_tree(parents, predecessors), parents.size == numbers.size
  claim every node: Node {
    (numbers.position(node) is some(start) and reaches(backwards, top, u32(start)))
      == (reaches(successors, numbers.key_at(0), node)
        and any exit in exits { reaches(successors, node, exit) })
  } by {
    numbered_nodes_are_reachable(successors, numbers, predecessors, parents, node)
    if numbers.position(node) is some(start) {
      reaching_reverses(successors, numbers, predecessors, exits, backwards, top, u32(start))
    }
  }

  claim every a: Node, b: Node {
    if numbers.position(b) is some(later) {
      (numbers.position(a) is some(earlier) and leads_to(backwards, u32(later), u32(earlier)))
        == (reaches(successors, numbers.key_at(0), a) and leads_to(successors, a, b))
    }
  }

  claim every a: Node, b: Node {
    if numbers.position(b) is some(start) and reaches(backwards, top, u32(start)) {
      (numbers.position(a) is some(number) and must_pass(backwards, top, u32(start), u32(number)))
        == every exit in exits { must_pass(successors, b, exit, a) }
    }
  } by {
    if numbers.position(b) is some(start) {
      passing_reverses(successors, numbers, predecessors, exits, backwards, top, u32(start), a)
    }
  }
}
