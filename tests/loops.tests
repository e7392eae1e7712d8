import dominators { Loop, Unreachable }
import /test/shapes { tree_of }
import ./graphs { Graph, each_small_graph, larger_graph, random_graph }
import ./model

// Returns the headers of the loops that have the node, from the innermost out.
fn headers_around(bodies: Map<Int, List<Int>>, node: Int) -> List<Int> {
  bodies.keys().filter(header => bodies[header].has(node)).sorted_by(header => bodies[header].size)
}

fn check_loops(graph: Graph) {
  loops = tree_of(graph.successors).loops()
  expected = model.dominance(graph)
  bodies = expected.loop_bodies(graph)
  expect loops.by_header.keys() == bodies.keys()
  expect loops.irreducible_regions == expected.irreducible_regions(graph)
  headers = graph.nodes().map(node => headers_around(bodies, node))
  for header, body in bodies {
    around = headers[header]
    expect loops.by_header[header] == Loop {
      header,
      latches: expected.latches(graph, header),
      parent: around.get(1),
      children: bodies.keys().filter(inner => headers[inner].get(1) == header),
      depth: around.size,
      own_nodes: body.filter(node => headers[node].first() == header),
    }
  }

  for node in expected.nodes {
    around = headers[node]
    expect loops.body(node) == bodies.get(node)
    expect loops.innermost(node)?.header == around.first()
    expect loops.depth(node) == around.size
  }
}

test "the loops of every small graph agree with the model" { each_small_graph(check_loops) }

test "the loops of a random graph agree with the model" (seed: Int) {
  check_loops(random_graph(seed))
}

test "the loops of a larger graph agree with the model" { check_loops(larger_graph(each(0..12))) }

test "a loop can only be entered by its header" (seed: Int) {
  graph = random_graph(seed)
  loops = tree_of(graph.successors).loops()
  for header, _ in loops.by_header {
    body = try loops.body(header)
    expect not model.reached(graph, [0], header).keys().any(node => body.has(node))
  }
}

test "nested loops" {
  loops = tree_of([[1], [2, 5], [3], [2, 4], [1], []]).loops()
  expect loops.by_header.values() == [
    Loop { header: 1, latches: [4], parent: none, children: [2], depth: 1, own_nodes: [1, 4] },
    Loop { header: 2, latches: [3], parent: 1, children: [], depth: 2, own_nodes: [2, 3] },
  ]

  expect loops.body(1) == [1, 2, 3, 4] and loops.body(3) is none
  expect loops.innermost(5) is none
}

test "back edges to one header make one loop, with each latch once" {
  loops = tree_of([[0, 1, 2], [0, 0], [0]]).loops()
  expect loops.by_header.keys() == [0] and loops.by_header[0].latches == [0, 1, 2]
}

test "an unreachable cycle isn't a loop" {
  loops = tree_of([[], [2], [1]]).loops()
  expect loops.by_header.is_empty()
  expect loops.innermost(1) fails Unreachable { node: 1 }
  expect loops.depth(1) fails Unreachable { node: 1 }
}

test "a cycle with two ways in is irreducible" {
  loops = tree_of([[1, 2], [2], [1]]).loops()
  expect loops.by_header.is_empty() and loops.irreducible_regions == [[1, 2]]
}

test "an irreducible region can be inside a loop, and have another's header" {
  loops = tree_of([[1], [2, 3], [3, 4], [2, 1], [2]]).loops()
  expect loops.body(1) == [1, 2, 3, 4] and loops.body(2) == [2, 4]
  expect loops.irreducible_regions == [[2, 3]]
}

test "a node is on a cycle exactly when it's in a loop or an irreducible region" (seed: Int) {
  graph = random_graph(seed)
  loops = tree_of(graph.successors).loops()
  for node in model.reached(graph, [0]) {
    is_reported = loops.depth(node) > 0 or loops.irreducible_regions.any(region => region.has(node))
    expect is_reported == model.reached(graph, graph.successors[node]).has(node)
  }
}
