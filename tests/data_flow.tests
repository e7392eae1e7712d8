import dominators { Access, DataFlow, Edge, Input, Place, Source, Unreachable, Uses }
import /test/shapes { looping_else_if_chain, tree_of }
import ./graphs {
  Program, Step, each_small_graph, exhaustive_program, larger_graph, random_graph, random_program,
}
import ./model { Origin }

fn access_of(step: Step) -> Access<Int> {
  if step.is_write { :write(step.variable) } else { :read(step.variable) }
}

// Every path has to agree on the source.
fn only(origins: [Origin]) -> Source<Int> {
  expect origins.size == 1
  match origins[0] {
    :entry => :entry
    :write(node, position) => :write(node, position)
    :merge(node) => :merge(node)
  }
}

fn check_flow(program: Program) {
  flow = tree_of(program.graph.successors).data_flow(node => program.steps[node].map(access_of))

  dominance = model.dominance(program.graph)
  predecessors = model.reachable_part_reversed(program.graph)
  numbers = List.filled_by(program.variable_count, number => number)
  variables = numbers.map(number => dominance.variable(program, predecessors, number))
  for node in dominance.nodes {
    expect flow.merged_at(node) == numbers.filter(each => variables[each].merge_points.has(node))
  }

  for number, variable in variables { check_variable(flow, dominance.nodes, number, variable) }

  unset = variables.flat_map(variable => variable.unset_reads(program.graph)).sorted()
  expect flow.possibly_unset_reads().map(each => (each.node, Int(each.position))) == unset
}

fn check_variable(flow: DataFlow<Int, Int>, nodes: [Int], number: Int, variable: model.Variable) {
  var reads = List<(Source<Int>, Place<Int>)>(), inputs = List<(Source<Int>, Edge<Int>)>()
  for node in nodes {
    expected = expected_inputs(variable, node)
    expect flow.inputs(node, number) == expected
    for each in expected else [] {
      if each.predecessor is some(earlier) { inputs.push((each.source, edge(earlier, node))) }
    }

    for position in variable.reads[node] {
      source = only(variable.origins(node, position))
      expect flow.source(node, position) == source and flow.uses_of_write(node, position) is none
      reads.push((source, place(node, position)))
    }
  }

  for node in nodes {
    for position in variable.writes[node] {
      expect flow.source(node, position) is none
      expect flow.uses_of_write(node, position) == uses_among(reads, inputs, :write(node, position))
    }

    if variable.merge_points.has(node) {
      expect flow.uses_of_merge(node, number) == uses_among(reads, inputs, :merge(node))
    } else {
      expect flow.uses_of_merge(node, number) is none
    }
  }
}

fn uses_among(
  reads: [(Source<Int>, Place<Int>)],
  inputs: [(Source<Int>, Edge<Int>)],
  source: Source<Int>,
) -> Uses<Int> {
  Uses {
    reads: reads.filter(pair => pair.0 == source).map(pair => pair.1),
    inputs: inputs.filter(pair => pair.0 == source).map(pair => pair.1),
  }
}

fn expected_inputs(variable: model.Variable, node: Int) -> List<Input<Int>>? {
  if not variable.merge_points.has(node) { return none }
  inputs = variable.predecessors[node].map(earlier => {
    input(earlier, only(variable.origins(earlier, Int.max_value())))
  })

  if node == 0 { [input(none, :entry)] + inputs } else { inputs }
}

fn input(predecessor: Int?, source: Source<Int>) -> Input<Int> { Input { predecessor, source } }

fn place(node: Int, position: Size) -> Place<Int> { Place { node, position } }

fn edge(predecessor: Int, node: Int) -> Edge<Int> { Edge { node, predecessor } }

test "the flow of every small graph agrees with the model, wherever the writes are" {
  set_time_limit(120s)
  each_small_graph(graph => check_flow(exhaustive_program(graph)))
}

test "the flow of a random program agrees with the model" (seed: Int, program_seed: Int) {
  check_flow(random_program(random_graph(seed), program_seed))
}

test "the flow of a larger program agrees with the model" {
  seed = each(0..12)
  check_flow(random_program(larger_graph(seed), seed))
}

fn flow_of(successors: [List<Int>], accesses: [List<Access<Text>>]) -> DataFlow<Int, Text> {
  tree_of(successors).data_flow(node => accesses[node])
}

// Returns the variables that merge at each of the first `count` nodes.
fn merged(flow: DataFlow<Int, Text>, count: Size) -> List<List<Text>> {
  List.filled_by(count, node => flow.merged_at(node))
}

test "a variable that's read after a branch merges there, and one that isn't doesn't" {
  edges: List<List<Int>> = [[1, 2], [3], [3], []]
  flow = flow_of(edges, [
    [:write("x")],
    [:write("x"), :write("t"), :read("t")],
    [:write("t")],
    [:read("x")],
  ])

  expect merged(flow, 4) == [[], [], [], ["x"]]
  expect tree_of(edges).iterated_frontier([1, 2]) == [3]
  expect flow.inputs(3, "x") == [input(1, :write(1, 0)), input(2, :write(0, 0))]
  expect flow.source(3, 0) == :merge(3) and flow.source(1, 2) == :write(1, 1)
  expect flow.uses_of_write(2, 0) == Uses<Int> { reads: [], inputs: [] }
  expect flow.possibly_unset_reads().is_empty()
}

test "a loop's counter merges at its header, and its limit doesn't" {
  flow = flow_of(
    [[1], [2, 3], [1], []],
    [
      [:write("i"), :write("n")],
      [:read("i"), :read("n")],
      [:read("i"), :write("i")],
      [:write("i"), :read("i")],
    ],
  )

  expect merged(flow, 4) == [[], ["i"], [], []]
  expect flow.inputs(1, "i") == [input(0, :write(0, 0)), input(2, :write(2, 1))]
  expect flow.source(1, 1) == :write(0, 1) and flow.source(3, 1) == :write(3, 0)
  expect flow.uses_of_merge(1, "i") == Uses<Int> { reads: [place(1, 0), place(2, 0)], inputs: [] }
  expect flow.uses_of_write(2, 1) == Uses<Int> { reads: [], inputs: [edge(2, 1)] }
  expect flow.possibly_unset_reads().is_empty()
}

test "a merge point at the root has the entry first, and a repeated edge once" {
  flow = flow_of([[0, 1, 0], []], [[:read("x"), :write("x")], [:read("x"), :read("y")]])
  expect merged(flow, 2) == [["x"], []]
  expect flow.inputs(0, "x") == [input(none, :entry), input(0, :write(0, 1))]
  expect flow.source(0, 0) == :merge(0) and flow.source(1, 0) == :write(0, 1)
  expect flow.source(1, 1) == :entry
  expect flow.possibly_unset_reads() == [place(0, 0), place(1, 1)]
}

test "a dead block gives no input, and a question about it fails" {
  flow =
    flow_of([[1, 2], [2], [], [2]], [[], [:write("x")], [:read("x")], [:write("x"), :read("x")]])
  expect merged(flow, 3) == [[], [], ["x"]]
  expect flow.inputs(2, "x") == [input(0, :entry), input(1, :write(1, 0))]
  expect flow.possibly_unset_reads() == [place(2, 0)]
  expect flow.source(3, 1) fails Unreachable { node: 3 }
  expect flow.uses_of_write(3, 0) fails Unreachable { node: 3 }
  expect flow.uses_of_merge(3, each("x", "unknown")) fails Unreachable { node: 3 }
  expect flow.merged_at(3) fails Unreachable { node: 3 }
  expect flow.inputs(3, each("x", "unknown")) fails Unreachable { node: 3 }
}

test "a read, a write or a merge point that isn't there gives none" {
  flow = flow_of([[1, 2], [2], []], [[], [:write("x")], [:read("x")]])
  expect flow.source(1, 0) is none
  position = each(1, -1, Int.min_value(), Int.max_value())
  expect flow.source(2, position) is none and flow.uses_of_write(1, position) is none
  expect flow.uses_of_merge(1, "x") is none and flow.uses_of_merge(2, "unknown") is none
  expect flow.inputs(1, "x") is none and flow.inputs(2, "unknown") is none
}

test "an endless cycle with two ways in merges only where the variable is read" {
  flow = flow_of([[1, 2], [2], [1]], [[:write("x")], [:read("x")], [:write("x")]])
  expect merged(flow, 3) == [[], ["x"], []]
  expect flow.inputs(1, "x") == [input(0, :write(0, 0)), input(2, :write(2, 0))]
  expect flow.source(1, 0) == :merge(1) and flow.inputs(2, "x") is none
  expect flow.possibly_unset_reads().is_empty()
}

test "one merge point feeds another" {
  flow = flow_of(
    [[1, 2], [3], [3], [4, 5], [5], []],
    [[], [:write("x")], [], [], [:write("x")], [:read("x")]],
  )

  expect merged(flow, 6) == [[], [], [], ["x"], [], ["x"]]
  expect flow.inputs(3, "x") == [input(1, :write(1, 0)), input(2, :entry)]
  expect flow.inputs(5, "x") == [input(3, :merge(3)), input(4, :write(4, 0))]
  expect flow.source(5, 0) == :merge(5)
  expect flow.possibly_unset_reads() == [place(5, 0)]
}

test "in a chain of else if in a loop, only the variable that one side doesn't write goes round" {
  var accesses = List.filled(20, List<Access<Text>>())
  for arm, variable in ["a", "b", "c"] {
    for side in [6 * arm + 3, 6 * arm + 4] { accesses[side] = [:write(variable)] }

    accesses[6 * arm + 5] = [:read(variable)]
  }

  accesses[16] = []

  flow = flow_of(looping_else_if_chain(3), accesses)
  nodes = List.filled_by(20, node => node)
  expect nodes.filter(node => flow.merged_at(node).has("a")) == [5]
  expect nodes.filter(node => flow.merged_at(node).has("b")) == [11]
  expect nodes.filter(node => flow.merged_at(node).has("c")) == [1, 6, 12, 17, 18]
  expect flow.possibly_unset_reads() == [place(17, 0)]
}

test "a wide switch in a loop, one of whose arms writes, merges only where the arms meet" {
  arms = List.filled_by(1000, arm => arm + 2)
  var edges: List<List<Int>> = [[1], arms]
  edges.grow_by(1000, [1002])
  edges.append([[1, 1003], []])
  var accesses = List.filled(edges.size, List<Access<Text>>())
  for node in [1, 2] { accesses[node] = [:write("x")] }

  accesses[1002] = [:read("x")]

  flow = flow_of(edges, accesses)
  expect tree_of(edges).iterated_frontier([1, 2]) == [1, 1002]
  for node in 0..edges.size { expect flow.merged_at(node).has("x") == (node == 1002) }

  expect flow.inputs(1002, "x")
    == [input(2, :write(2, 0))] + arms[1..].map(arm => input(arm, :write(1, 0)))
  expect flow.uses_of_write(1, 0)
    == Uses<Int> { reads: [], inputs: arms[1..].map(arm => edge(arm, 1002)) }
  expect flow.possibly_unset_reads().is_empty()
}
