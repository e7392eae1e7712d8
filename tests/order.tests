// In the other tests, the nodes are numbers and the root is the least. Here they have names, which
// are dealt out at random, so the order of an answer has nothing to do with the graph's shape.
import dominators { DominatorTree, PostDominatorTree }
import random
import ./graphs { Graph, random_graph }
import ./model

// names[n] is the name of node n.
data Naming { names: List<Text> }

fn random_naming(graph: Graph, seed: Int) -> Naming {
  var rng = random.new(seed), names = graph.nodes().map(node => "n{node}")
  rng.shuffle(edit names)
  Naming { names }
}

fn Naming.successors(self, graph: Graph, name: Str) -> List<Text> {
  node = @names.find(name) else panic("every name is a node's")
  graph.successors[node].map(target => @names[target])
}

fn Naming.sorted(self, nodes: [Int]) -> List<Text> { nodes.map(node => @names[node]).sorted() }

test "a dominator tree's answers are in the order of the names" (seed: Int, naming_seed: Int) {
  graph = random_graph(seed)
  naming = random_naming(graph, naming_seed)
  tree = DominatorTree<Text>.new(naming.names[0], name => naming.successors(graph, name))
  expected = model.dominance(graph)
  all = naming.sorted(expected.nodes)
  expect tree.nodes() == all and tree.frontiers().keys() == all
  expect tree.retained_weights(_ => 1).keys() == all

  loops = tree.loops()
  bodies = expected.loop_bodies(graph)
  expect loops.by_header.keys() == naming.sorted(bodies.keys())
  for header, body in bodies {
    expect loops.body(naming.names[header]) == naming.sorted(body)
  }

  expect loops.irreducible_regions
    == expected.irreducible_regions(graph).map(region => naming.sorted(region)).sorted()
}

test "a post-dominator tree's answers are in the order of the names" (seed: Int, naming_seed: Int) {
  graph = random_graph(seed)
  naming = random_naming(graph, naming_seed)
  exits = graph.nodes().filter(node => node % 3 == 2)
  tree = PostDominatorTree<Text>.new(
    naming.names[0],
    naming.sorted(exits),
    name => naming.successors(graph, name),
  )

  all = naming.sorted(model.post_dominance(graph, exits).nodes)
  expect tree.nodes() == all and tree.frontiers().keys() == all
}
