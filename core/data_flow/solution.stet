// The flow of every variable, for numbered nodes. A `DataFlow` is this, with the caller's names.
// It gives the variables numbers too.
import ./accesses { Access, Input, Place, Source, Uses, are_numbered, sites_by_variable }
import ../analysis { Analysis }
import ./candidates
import ./variable_flow { VariableFlow, are_predecessors, input_fits, source_fits, uses_fit }
import ./scope

pub type Solution {
  // These two have an entry for each node: its accesses, and the variables that merge at it.
  pub readonly accesses: List<List<Access<Size>>>,
  pub readonly merged: List<List<Size>>,
  pub readonly by_variable: List<VariableFlow>,
  // The reads that may be unset.
  pub readonly unset: List<Place<u32>>,
}
  claim @merged.size == @accesses.size and are_numbered(@accesses, @by_variable.size)
  claim are_merged(@by_variable, @merged)
  claim every found in @by_variable { found.fits(@accesses.size) }
  claim every place in @unset { place.node < @accesses.size }

// `lists` has the accesses of each node. A variable's number is its position in `variables`, to
// which it's added if it's new.
pub fn Solution.new<Variable: Key + Copy + Owned>(
  graph: Analysis,
  lists: [List<Access<Variable>>],
  edit variables: Map<Variable, ()>,
) -> Solution {
  require lists.size == graph.size()
  claim result.accesses.size == lists.size and result.by_variable.size == variables.size
  claim every node, list in lists { are_numbered_by(variables, list, result.accesses[node]) }
  claim result.is_of(graph)

  var numbered = List<List<Access<Size>>>()
  for done, list in lists {
    // These spare an importer's prover from finding them again for its own type of variable.
    invariant numbered.size == done and are_numbered(numbered, variables.size)
    invariant every i in 0..done { are_numbered_by(variables, lists[i], numbered[i]) }

    numbered.push(number_variables(list, edit variables))
  }

  solve_all(graph, numbered, variables.size)
}

fn number_variables<Variable: Key + Copy + Owned>(
  accesses: [Access<Variable>],
  edit variables: Map<Variable, ()>,
) -> List<Access<Size>> {
  claim are_numbered_by(variables, accesses, result) and keeps_numbers(old variables, variables)

  var numbered = List<Access<Size>>()
  for done, access in accesses {
    // A new variable goes at the end of the map, so the numbers that were given out stay right.
    invariant numbered.size == done
      and keeps_numbers(old variables, variables)
      and every i in 0..done { is_numbered_by(variables, accesses[i], numbered[i]) }

    numbered.push(match access {
      :read(variable) => :read(variables.position_or_insert(variable, ()))
      :write(variable) => :write(variables.position_or_insert(variable, ()))
    })
  }

  numbered
}

// `count` is the number of variables.
fn solve_all(graph: Analysis, take accesses: List<List<Access<Size>>>, count: Size) -> Solution {
  proved require accesses.size == graph.size(), are_numbered(accesses, count)
  claim result.accesses.size == (old accesses).size and result.by_variable.size == count
  claim result.accesses == old accesses
  claim result.is_of(graph)

  predecessors = distinct_predecessors(graph)
  ranks = scope.ranks(graph)

  var by_variable = List<VariableFlow>(), unset = List<Place<u32>>()
  var merged = List.filled(graph.size(), List<Size>())
  for variable, sites in sites_by_variable(accesses, count) {
    invariant by_variable.size == variable and merged.size == graph.size()

    // Each variable is solved by itself, from its own accesses.
    invariant every number, found in by_variable {
      found.is_solved(graph) and found.sites.is_of(accesses, number) and found.fits(graph.size())
    }

    invariant are_merged(by_variable, merged) and are_unset(graph, by_variable, unset)

    found = variable_flow.solve(
      graph,
      predecessors,
      sites,
      candidates.find(graph, predecessors, ranks, sites),
    )
    proof found.solved_fits(graph)
    add_variable(variable, found.inputs.keys(), edit merged)
    unset.append(found.unset_reads(proof_only(graph)))
    by_variable.push(found)
  }

  Solution { accesses, merged, by_variable, unset }
}

// Repeated edges are dropped here, so that they cost nothing for each variable.
fn distinct_predecessors(graph: Analysis) -> List<List<u32>> {
  claim are_predecessors(graph, result)

  var all = List<List<u32>>()
  for node in 0..graph.size() {
    invariant all.size == node and every done, list in all {
      every each: u32 { list.has(each) == graph.has_edge(each, done) }
    }

    all.push(Set.of(graph.predecessors.of(node)).keys())
  }

  all
}

fn add_variable(variable: Size, nodes: [u32], edit merged: List<List<Size>>) {
  proved require every node in nodes { node < merged.size }
  claim merged.size == (old merged).size and every node, variables in merged {
    every each: Size {
      variables.has(each)
        == ((old merged)[node].has(each) or (each == variable and any at in nodes { at == node }))
    }
  }

  for node in nodes { merged[node].push(variable) }
}

pub fn Solution.source(self, node: u32, position: Int) -> Source<u32>? {
  require node < @accesses.size
  claim if result is some(source) { source_fits(source, @accesses.size) }
  claim result == @source_of(node, position)

  :read(variable) = try @accesses[node].get(position) else return none
  @by_variable[variable].sources.get(Place { node, position })
}

pub fn Solution.inputs(self, node: u32, variable: Size) -> read List<Input<u32>>? {
  require variable < @by_variable.size
  claim if result is some(inputs) {
    every input in inputs { input_fits(input, @accesses.size) }
  }

  @by_variable[variable].inputs.get(node)
}

pub fn Solution.uses_of_write(self, node: u32, position: Int) -> Uses<u32>? {
  require node < @accesses.size
  claim if result is some(found) { uses_fit(found, @accesses.size) }

  :write(variable) = try @accesses[node].get(position) else return none
  @by_variable[variable].uses.get(:write(node, position)) else Uses {}
}

// A merge point always has a use, or it wouldn't have been placed.
pub fn Solution.uses_of_merge(self, node: u32, variable: Size) -> read Uses<u32>? {
  require variable < @by_variable.size
  claim if result is some(found) { uses_fit(found, @accesses.size) }

  @by_variable[variable].uses.get(:merge(node))
}

pub spec fn Solution.source_of(self, node: u32, position: Int) -> Source<u32>? {
  :read(variable) = try (try @accesses.get(node)).get(position) else return none
  (try @by_variable.get(variable)).sources.get(Place { node, position })
}

// Whether this is the solution for `accesses` in that graph.
pub spec fn Solution.is_of(self, graph: Analysis) -> Bool {
  opaque

  @accesses.size == graph.size()
    and (every variable, found in @by_variable {
      found.is_solved(graph) and found.sites.is_of(@accesses, variable)
    })
    and are_unset(graph, @by_variable, @unset)
}

pub spec fn are_merged(by_variable: [VariableFlow], merged: [List<Size>]) -> Bool {
  every node, variables in merged {
    every variable: Size {
      variables.has(variable)
        == (variable < by_variable.size
          and u32.of(node) is some(at)
          and by_variable[variable].inputs.has(at))
    }
  }
}

pub spec fn are_unset(graph: Analysis, by_variable: [VariableFlow], unset: [Place<u32>]) -> Bool {
  every place: Place<u32> {
    unset.has(place) == any found in by_variable { found.is_unset(graph, place) }
  }
}

spec fn is_numbered_by<Variable: Key + Owned>(
  variables: Map<Variable, ()>,
  access: Access<Variable>,
  numbered: Access<Size>,
) -> Bool {
  match numbered {
    :read(number) =>
      number < variables.size and access is :read(variable) and variables.key_at(number) == variable
    :write(number) => number < variables.size
      and access is :write(variable)
      and variables.key_at(number) == variable
  }
}

pub spec fn are_numbered_by<Variable: Key + Owned>(
  variables: Map<Variable, ()>,
  accesses: [Access<Variable>],
  numbered: [Access<Size>],
) -> Bool {
  numbered.size == accesses.size
    and every i, access in accesses { is_numbered_by(variables, access, numbered[i]) }
}

spec fn keeps_numbers<Variable: Key + Owned>(
  before: Map<Variable, ()>,
  after: Map<Variable, ()>,
) -> Bool {
  before.size <= after.size
    and every number in 0..before.size { after.key_at(number) == before.key_at(number) }
}
