// In the other tests, the nodes are numbers and the root is the least. Here they have names, which
// are dealt out at random, so the order of an answer has nothing to do with the graph's shape.
import dominators { Access, DominatorTree, Input, Place, PostDominatorTree, Uses }
import random
import ./graphs { Graph, Program, random_graph, random_program }
import ./model

// names[n] is the name of node n.
data Naming { names: List<Text> }

fn random_naming(graph: Graph, seed: Int) -> Naming {
  var rng = random.new(seed), names = graph.nodes().map(node => "n{node}")
  rng.shuffle(edit names)
  Naming { names }
}

fn Naming.successors(self, graph: Graph, name: Str) -> List<Text> {
  node = @names.find(name) else panic("every name is a node's")
  graph.successors[node].map(target => @names[target])
}

fn Naming.sorted(self, nodes: [Int]) -> List<Text> { nodes.map(node => @names[node]).sorted() }

test "a dominator tree's answers are in the order of the names" (seed: Int, naming_seed: Int) {
  graph = random_graph(seed)
  naming = random_naming(graph, naming_seed)
  tree = DominatorTree<Text>.new(naming.names[0], name => naming.successors(graph, name))
  expected = model.dominance(graph)
  all = naming.sorted(expected.nodes)
  expect tree.nodes() == all and tree.frontiers().keys() == all
  expect tree.retained_weights(_ => 1).keys() == all

  loops = tree.loops()
  bodies = expected.loop_bodies(graph)
  expect loops.by_header.keys() == naming.sorted(bodies.keys())
  for header, body in bodies {
    expect loops.body(naming.names[header]) == naming.sorted(body)
  }

  expect loops.irreducible_regions
    == expected.irreducible_regions(graph).map(region => naming.sorted(region)).sorted()
}

test "a post-dominator tree's answers are in the order of the names" (seed: Int, naming_seed: Int) {
  graph = random_graph(seed)
  naming = random_naming(graph, naming_seed)
  exits = graph.nodes().filter(node => node % 3 == 2)
  tree = PostDominatorTree<Text>.new(
    naming.names[0],
    naming.sorted(exits),
    name => naming.successors(graph, name),
  )

  all = naming.sorted(model.post_dominance(graph, exits).nodes)
  expect tree.nodes() == all and tree.frontiers().keys() == all
}

// The variables' names are in the opposite order to their numbers.
fn Naming.accesses(self, program: Program, name: Str) -> List<Access<Int>> {
  node = @names.find(name) else panic("every name is a node's")
  program.steps[node].map(step => {
    if step.is_write { Access.write(-step.variable) } else { Access.read(-step.variable) }
  })
}

test "data flow's answers are in the order of the names" (seed: Int, naming_seed: Int) {
  graph = random_graph(seed)
  program = random_program(graph, naming_seed)
  naming = random_naming(graph, naming_seed)
  tree = DominatorTree<Text>.new(naming.names[0], name => naming.successors(graph, name))
  flow = tree.data_flow(name => naming.accesses(program, name))
  expect flow.possibly_unset_reads().map(place => (place.node, place.position)).is_sorted()

  predecessors = model.reachable_part_reversed(graph).successors
  for node in model.reached(graph, [0]) {
    name = naming.names[node]
    expect flow.merged_at(name).is_sorted()
    for variable in flow.merged_at(name) {
      inputs = flow.inputs(name, variable) else []
      expect inputs.filter_map(input => input.predecessor) == naming.sorted(predecessors[node])
      expect (inputs[0].predecessor is none) == (node == 0)
      expect is_in_order(flow.uses_of_merge(name, variable))
    }

    for position, step in program.steps[node] {
      if step.is_write { expect is_in_order(flow.uses_of_write(name, position)) }
    }
  }
}

fn is_in_order(answer: Uses<Text>?) -> Bool {
  found = answer else return false
  found.reads.map(place => (place.node, place.position)).is_sorted()
    and found.inputs.map(edge => (edge.node, edge.predecessor)).is_sorted()
}

test "the entry's input is first even if the root isn't the least node" {
  edges = Map<Int, List<Int>>.of_pairs([(5, [5, -3]), (-3, [5])])
  tree = DominatorTree.new(5, node => edges[node])
  expect tree.nodes() == [-3, 5] and tree.loops().by_header[5].latches == [-3, 5]

  accesses =
    Map<Int, List<Access<Text>>>.of_pairs([(5, [:read("x"), :write("x")]), (-3, [:write("x")])])
  flow = tree.data_flow(node => accesses[node])
  expect flow.inputs(5, "x") == [
    Input<Int> { predecessor: none, source: :entry },
    Input<Int> { predecessor: -3, source: :write(-3, 0) },
    Input<Int> { predecessor: 5, source: :write(5, 1) },
  ]

  expect flow.possibly_unset_reads() == [Place<Int> { node: 5, position: 0 }]
}
