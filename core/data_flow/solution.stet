// The flow of every variable, with numbers for both nodes and variables. A `DataFlow` is this and
// the caller's names for them.
import ../analysis { Analysis }
import ./accesses { Input, Place, Source, Uses }
import ./candidates
import ./numbered_accesses { NumberedAccesses }
import ./ranked_graph { RankedGraph }
import ./sites { sites_by_variable }
import ./variable_flow { VariableFlow, input_fits, source_fits, uses_fit }

pub type Solution {
  pub readonly accesses: NumberedAccesses,
  // The variables that merge at each node.
  pub readonly merged: List<List<Size>>,
  pub readonly by_variable: List<VariableFlow>,
  // The reads that may be unset.
  pub readonly unset: List<Place<u32>>,
}
  claim @merged.size == @accesses.by_node.size and @by_variable.size == @accesses.variable_count
  claim are_merged(@by_variable, @merged)
  claim every found in @by_variable { found.fits(@merged.size) }
  claim every place in @unset { place.node < @merged.size }

pub fn Solution.new(graph: Analysis, take accesses: NumberedAccesses) -> Solution {
  require accesses.by_node.size == graph.size()
  claim result.merged.size == graph.size()
  claim result.by_variable.size == (old accesses).variable_count
  claim result.accesses.by_node == (old accesses).by_node
  claim result.is_of(graph)

  ranked = RankedGraph.new(graph)
  var by_variable = List<VariableFlow>(), unset = List<Place<u32>>()
  var merged = List.filled(graph.size(), List<Size>())
  for variable, sites in sites_by_variable(accesses.by_node, accesses.variable_count) {
    invariant by_variable.size == variable and merged.size == graph.size()

    // Each variable is solved by itself, from its own accesses.
    invariant every number, found in by_variable {
      found.is_solved(graph)
        and found.sites.is_of(accesses.by_node, number)
        and found.fits(graph.size())
    }

    invariant are_merged(by_variable, merged) and are_unset(graph, by_variable, unset)

    found = variable_flow.solve(ranked, sites, candidates.find(ranked, sites))
    proof found.solved_fits(graph)
    add_variable(variable, found.inputs.keys(), edit merged)
    unset.append(found.unset_reads(proof_only(graph)))
    by_variable.push(found)
  }

  Solution { accesses, merged, by_variable, unset }
}

fn add_variable(variable: Size, nodes: [u32], edit merged: List<List<Size>>) {
  proved require every node in nodes { node < merged.size }
  claim merged.size == (old merged).size and every node, variables in merged {
    every each: Size {
      variables.has(each)
        == ((old merged)[node].has(each) or (each == variable and any at in nodes { at == node }))
    }
  }

  for node in nodes { merged[node].push(variable) }
}

pub fn Solution.source(self, node: u32, position: Int) -> Source<u32>? {
  require node < @merged.size
  claim if result is some(source) { source_fits(source, @merged.size) }
  claim result == @source_of(node, position)

  :read(variable) = try @accesses.by_node[node].get(position) else return none
  @by_variable[variable].sources.get(Place { node, position })
}

pub fn Solution.inputs(self, node: u32, variable: Size) -> read List<Input<u32>>? {
  require variable < @by_variable.size
  claim if result is some(inputs) {
    every input in inputs { input_fits(input, @merged.size) }
  }

  @by_variable[variable].inputs.get(node)
}

pub fn Solution.uses_of_write(self, node: u32, position: Int) -> Uses<u32>? {
  require node < @merged.size
  claim if result is some(found) { uses_fit(found, @merged.size) }

  :write(variable) = try @accesses.by_node[node].get(position) else return none
  @by_variable[variable].uses.get(:write(node, position)) else Uses {}
}

// A merge point always has a use, or it wouldn't have been placed.
pub fn Solution.uses_of_merge(self, node: u32, variable: Size) -> read Uses<u32>? {
  require variable < @by_variable.size
  claim if result is some(found) { uses_fit(found, @merged.size) }

  @by_variable[variable].uses.get(:merge(node))
}

pub spec fn Solution.source_of(self, node: u32, position: Int) -> Source<u32>? {
  :read(variable) = try (try @accesses.by_node.get(node)).get(position) else return none
  (try @by_variable.get(variable)).sources.get(Place { node, position })
}

// Whether this is the solution for `accesses` in that graph.
pub spec fn Solution.is_of(self, graph: Analysis) -> Bool {
  opaque

  @merged.size == graph.size()
    and (every variable, found in @by_variable {
      found.is_solved(graph) and found.sites.is_of(@accesses.by_node, variable)
    })
    and are_unset(graph, @by_variable, @unset)
}

pub spec fn are_merged(by_variable: [VariableFlow], merged: [List<Size>]) -> Bool {
  every node, variables in merged {
    every variable: Size {
      variables.has(variable)
        == (variable < by_variable.size
          and u32.of(node) is some(at)
          and by_variable[variable].inputs.has(at))
    }
  }
}

pub spec fn are_unset(graph: Analysis, by_variable: [VariableFlow], unset: [Place<u32>]) -> Bool {
  every place: Place<u32> {
    unset.has(place) == any found in by_variable { found.is_unset(graph, place) }
  }
}
