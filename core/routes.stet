// The terms that the package's claims are written in. They speak only of the caller's own nodes and
// successor function, and are never compiled.

pub spec data Route<Node: Owned> { nodes: List<Node> }

// Whether `successors` lists `target` for `source`.
pub spec fn leads_to<Node: Equal + Owned, E>(
  successors: fn(Node) -> List<Node> fails E,
  source: Node,
  target: Node,
) -> Bool {
  opaque

  successors(source) returns _ and successors(source) returns targets and targets.has(target)
}

// Whether the nodes follow the graph's edges from `start` to `end`. They may repeat.
pub spec fn is_route<Node: Equal + Owned, E>(
  successors: fn(Node) -> List<Node> fails E,
  nodes: [Node],
  start: Node,
  end: Node,
) -> Bool {
  nodes.size > 0
    and nodes[0] == start
    and nodes[nodes.size - 1] == end
    and every i in 1..nodes.size { leads_to(successors, nodes[i - 1], nodes[i]) }
}

pub spec fn reaches<Node: Equal + Owned, E>(
  successors: fn(Node) -> List<Node> fails E,
  start: Node,
  end: Node,
) -> Bool {
  opaque

  any route: Route<Node> { is_route(successors, route.nodes, start, end) }
}

// Whether every route from `start` to `end` passes through `node`.
pub spec fn must_pass<Node: Equal + Owned, E>(
  successors: fn(Node) -> List<Node> fails E,
  start: Node,
  end: Node,
  node: Node,
) -> Bool {
  opaque

  every route: Route<Node> {
    if is_route(successors, route.nodes, start, end) { route.nodes.has(node) }
  }
}

// Whether `end` could still be reached from `start` if `removed` were taken out of the graph.
pub spec fn reaches_without<Node: Equal + Owned, E>(
  successors: fn(Node) -> List<Node> fails E,
  start: Node,
  end: Node,
  removed: Node,
) -> Bool {
  opaque

  any route: Route<Node> {
    is_route(successors, route.nodes, start, end) and not route.nodes.has(removed)
  }
}
