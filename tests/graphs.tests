// The graphs that the package is compared with the model on. Their root is always 0.
import random

// successors[n] lists the successors of node n.
pub data Graph { successors: List<List<Int>> }

pub fn Graph.nodes(self) -> List<Int> { List.filled_by(@successors.size, node => node) }

pub fn Graph.predecessors(self, node: Int) -> List<Int> {
  @nodes().filter(source => @successors[source].has(node))
}

pub fn Graph.reversed(self) -> Graph {
  Graph { successors: @nodes().map(node => @predecessors(node)) }
}

// Visits all 512 graphs on three nodes, and all 4,096 on four that have no edge from a node to
// itself.
pub fn each_small_graph<E>(visit: fn(Graph) fails E) fails E {
  each_graph(3, (_, _) => true, visit)
  each_graph(4, (source, target) => source != target, visit)
}

fn each_graph<E>(size: Size, may_join: fn(Int, Int) -> Bool, visit: fn(Graph) fails E) fails E {
  edges = List
    .filled_by(size * size, i => (i / size, i % size))
    .filter(((source, target)) => may_join(source, target))

  for chosen in 0..1 << edges.size {
    var successors = List.filled(size, List<Int>())
    for bit, (source, target) in edges {
      if ((chosen >> bit) & 1) == 1 { successors[source].push(target) }
    }

    visit(Graph { successors })
  }
}

// Returns a graph of up to 30 nodes, some of which may be unreachable.
pub fn random_graph(seed: Int) -> Graph {
  var rng = random.new(seed)
  size = rng.between(1, 30)
  draw_graph(edit rng, size, linked_share: 0.97, nearby_share: 0.8)
}

// Returns a graph of 260 to 400 reachable nodes, so that their numbers don't fit in a byte. Fewer
// of its edges go far, since each of those flattens the tree over all the nodes that it jumps.
pub fn larger_graph(seed: Int) -> Graph {
  var rng = random.new(seed)
  size = rng.between(260, 400)
  draw_graph(edit rng, size, linked_share: 1.0, nearby_share: 0.99)
}

// Edges that are drawn evenly make trees that are nearly flat, so most of these join nodes that are
// close together. `linked_share` of the nodes are given an edge from an earlier one.
fn draw_graph(edit rng: random.Rng, size: Size, linked_share: F64, nearby_share: F64) -> Graph {
  spread = rng.between(1, 6)
  var successors = List.filled(size, List<Int>())
  for node in 1..size {
    if rng.chance(linked_share) {
      successors[rng.between(max(0, node - spread), node - 1)].push(node)
    }
  }

  for _ in 0..rng.below(2 * size) {
    source = rng.below(size)
    nearby = rng.between(max(0, source - spread), min(size - 1, source + spread))
    successors[source].push(if rng.chance(nearby_share) { nearby } else { rng.below(size) })
  }

  for edit targets in successors { rng.shuffle(edit targets) }
  Graph { successors }
}

pub data Step { variable: Int, is_write: Bool }

// steps[n] lists the accesses of node n, to the variables from 0 up to `variable_count`.
pub data Program { graph: Graph, steps: List<List<Step>>, variable_count: Size }

// Some variables are rare and others common, since it takes long stretches with no access to carry
// a value through several merge points.
pub fn random_program(graph: Graph, seed: Int) -> Program {
  var rng = random.new(seed), steps = List.filled(graph.successors.size, List<Step>())
  variable_count = 6
  for variable in 0..variable_count {
    most = if variable % 2 == 0 { 4 } else { steps.size + 1 }
    for is_write in [true, false] {
      for _ in 0..rng.below(most) {
        steps[rng.below(steps.size)].push(Step { variable, is_write })
      }
    }
  }

  for edit list in steps { rng.shuffle(edit list) }
  Program { graph, steps, variable_count }
}

// Has a variable for each way of choosing which nodes write it and which one reads it first.
pub fn exhaustive_program(graph: Graph) -> Program {
  size = graph.successors.size
  variable_count = size << size
  var steps = List.filled(size, List<Step>())
  for variable in 0..variable_count {
    steps[variable >> size].push(Step { variable, is_write: false })
    for node in 0..size {
      if ((variable >> node) & 1) == 1 { steps[node].push(Step { variable, is_write: true }) }
    }
  }

  Program { graph, steps, variable_count }
}

// A new node to put on an edge.
pub data Insertion { source: Int, target: Int, node: Int }

// Returns an insertion for each edge from one of `reachable`. The new nodes take the names of the
// unreachable ones first.
pub fn all_insertions(graph: Graph, reachable: Set<Int>) -> List<Insertion> {
  var insertions = List<Insertion>(), node = 0
  for source in reachable {
    for target in Set.of(graph.successors[source]) {
      while reachable.has(node) { node += 1 }
      insertions.push(Insertion { source, target, node })
      node += 1
    }
  }

  insertions
}
