// The flow of every variable, for numbered nodes and numbered variables.
import ./accesses { Access, Input, Place, Source, Uses, usages }
import ./analysis { Analysis }
import ./candidates
import ./flow { Flow }
import ./frontier_index { FrontierIndex }
import ./scope

pub type Flows {
  // These two have an entry for each node: its accesses, and the variables that merge at it.
  pub readonly accesses: List<List<Access<Size>>>,
  pub readonly merged: List<List<Size>>,
  pub readonly by_variable: List<Flow>,
  // The reads that may be unset.
  pub readonly unset: List<Place<u32>>,
}

pub fn Flows.new(graph: Analysis, take accesses: List<List<Access<Size>>>, count: Size) -> Flows {
  // Repeated edges are dropped here, so that they cost nothing for each variable.
  predecessors = graph.numbers().map(node => Set.of(graph.predecessors.of(node)).keys())
  index = FrontierIndex.new(graph)
  ranks = scope.ranks(graph)
  by_variable = usages(accesses, count).map(usage => {
    flow.solve(graph, predecessors, usage, candidates.find(graph, index, ranks, usage))
  })

  var merged = List.filled(graph.size(), List<Size>())
  for variable, found in by_variable {
    for node, _ in found.inputs { merged[node].push(variable) }
  }

  unset = by_variable.flat_map(found => found.unset_reads())
  Flows { accesses, merged, by_variable, unset }
}

pub fn Flows.source(self, node: u32, position: Int) -> Source<u32>? {
  :read(variable) = try @accesses[node].get(position) else return none
  @by_variable[variable].sources.get(Place { node, position })
}

pub fn Flows.inputs(self, node: u32, variable: Size) -> read List<Input<u32>>? {
  @by_variable[variable].inputs.get(node)
}

pub fn Flows.uses_of_write(self, node: u32, position: Int) -> Uses<u32>? {
  :write(variable) = try @accesses[node].get(position) else return none
  @by_variable[variable].uses.get(:write(node, position)) else Uses {}
}

// A merge point always has a use, or it wouldn't have been placed.
pub fn Flows.uses_of_merge(self, node: u32, variable: Size) -> read Uses<u32>? {
  @by_variable[variable].uses.get(:merge(node))
}
