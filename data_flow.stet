part of dominators

import ./core/data_flow/accesses as terms {
  is_early_read, is_read, last_source, last_write, source_before, writes,
}
import ./core/data_flow/numbered_accesses { are_numbered_by, number_variables }
import ./core/data_flow/proofs/liveness
import ./core/data_flow/solution { Solution, are_unset }
import ./core/data_flow/variable_flow {
  are_inputs, input_fits, source_fits, source_of_read, uses_fit,
}

// `:read(variable)` or `:write(variable)`.
pub type Access<Variable: Owned> = terms.Access<Variable>

// `:entry`, `:write(node, position)` or `:merge(node)`.
pub type Source<Node: Owned> = terms.Source<Node>

// A merge point's `source` at the end of one `predecessor`, which is none for the entry.
pub type Input<Node: Owned> = terms.Input<Node>

// The `node` and the `position` of a read.
pub type Place<Node: Owned> = terms.Place<Node>

// The `node` of a merge point, and the `predecessor` that one of its inputs comes from.
pub type Edge<Node: Owned> = terms.Edge<Node>

// The places of the `reads`, and the edges of the `inputs`, that have one source.
pub type Uses<Node: Owned> = terms.Uses<Node>

// Where each variable merges, and which write or merge point each read sees. That's what a compiler
// calls pruned SSA form.
pub type DataFlow<Node: Ordered + Key + Copy + Owned, Variable: Ordered + Key + Copy + Owned> {
  // A node's or a variable's number is its position in its map.
  numbers: Map<Node, ()>,
  variables: Map<Variable, ()>,
  solution: Solution,
}
  where 0 < numbers.size <= u32.max_value(),
    numbers.size == solution.merged.size,
    variables.size == solution.by_variable.size

// Finds the merge points of all the variables, and the source of every read. `accesses` lists a
// node's reads and writes in order. It's called once for each reachable node, and the call only
// fails if it does.
pub fn DominatorTree.data_flow<Node: Ordered + Key + Copy + Owned, Variable: Ordered + Key + Copy + Owned, E>(
  self,
  accesses: fn(Node) -> List<Access<Variable>> fails E,
) -> DataFlow<Node, Variable> fails E {
  // proved.stet says what follows from this, in terms of paths.
  claim if succeeds { result.is_of(self, accesses) }

  @flow_of(@numbers.keys().map(accesses))
}

// `lists` has the accesses of each number.
fn DominatorTree.flow_of<Node: Ordered + Key + Copy + Owned, Variable: Ordered + Key + Copy + Owned>(
  self,
  lists: [List<Access<Variable>>],
) -> DataFlow<Node, Variable> {
  require lists.size == @numbers.size
  claim result.is_of_lists(self, lists)

  (variables, accesses) = number_variables(lists)
  DataFlow { numbers: @numbers, variables, solution: Solution.new(@graph, accesses) }
}

// Returns the variables that merge at the node, in ascending order.
pub fn DataFlow.merged_at(self, node: Node) -> List<Variable> fails Unreachable<Node> {
  claim fails == not @is_reachable(node)
  claim if fails Unreachable { node: named } { named == node }
  claim if succeeds {
    every variable: Variable { result.has(variable) == @merges(node, variable) }
  }

  var merged: List<Variable> =
    entry_at(@solution.merged, @number_of(node)).map(variable => numbered_key(@variables, variable))
  merged.sort()
  merged
}

// Returns the inputs of the variable's merge point at the node, or none if it has none there.
// They're in the order of their predecessors, after the one for the entry if the node is the root.
pub fn DataFlow.inputs(self, node: Node, variable: Variable) -> List<Input<Node>>?
    fails Unreachable<Node> {
  claim fails == not @is_reachable(node)
  claim if fails Unreachable { node: named } { named == node }
  claim if succeeds { (result is not none) == @merges(node, variable) }
  claim if succeeds and result is some(found) {
    every input: Input<Node> { found.has(input) == @has_input(node, variable, input) }
  }

  number = @number_of(node)
  numbered = try @solution.inputs(number, try @variables.position(variable))
  var inputs = numbered.map(input => @named_input(input))

  // The entry has no node, so the root stands in for it in the second part of the key.
  root = @node_at(0)
  inputs.sort_by(input => (input.predecessor is not none, input.predecessor else root))
  inputs
}

// Returns the source of a read, or none if the node has no read at that position.
pub fn DataFlow.source(self, node: Node, position: Int) -> Source<Node>? fails Unreachable<Node> {
  claim fails == not @is_reachable(node)
  claim if fails Unreachable { node: named } { named == node }
  claim if succeeds { result == @source_of(node, position) }

  @named(try @solution.source(@number_of(node), position))
}

// Returns the reads and the inputs whose source is a write, or none if the node has no write at
// that position. Both lists are empty for a write that nobody reads.
pub fn DataFlow.uses_of_write(self, node: Node, position: Int) -> Uses<Node>?
    fails Unreachable<Node> {
  claim fails == not @is_reachable(node)
  claim if fails Unreachable { node: named } { named == node }

  @sorted_uses(try @solution.uses_of_write(@number_of(node), position))
}

// The same for the variable's merge point at the node, or none if it has none there.
pub fn DataFlow.uses_of_merge(self, node: Node, variable: Variable) -> Uses<Node>?
    fails Unreachable<Node> {
  claim fails == not @is_reachable(node)
  claim if fails Unreachable { node: named } { named == node }

  number = @number_of(node)
  @sorted_uses(try @solution.uses_of_merge(number, try @variables.position(variable)))
}

// Returns the reads that some path from the root gets to with no write of their variable.
pub fn DataFlow.possibly_unset_reads(self) -> List<Place<Node>> {
  claim every place: Place<Node> { result.has(place) == @is_unset(place) }

  @sorted_places(@solution.unset)
}

fn DataFlow.sorted_uses(self, found: Uses<u32>) -> Uses<Node> {
  proved require uses_fit(found, @numbers.size)

  var inputs = found.inputs.map(edge => Edge {
    node: @node_at(edge.node),
    predecessor: @node_at(edge.predecessor),
  })

  inputs.sort_by(edge => (edge.node, edge.predecessor))
  Uses { reads: @sorted_places(found.reads), inputs }
}

fn DataFlow.sorted_places(self, numbered: [Place<u32>]) -> List<Place<Node>> {
  proved require every place in numbered { place.node < @numbers.size }
  claim every place: Place<Node> {
    result.has(place)
      == (@numbers.position(place.node) is some(number)
        and numbered.has(Place { node: u32(number), position: place.position }))
  }

  var places = numbered.map(place => Place { node: @node_at(place.node), position: place.position })
  places.sort_by(place => (place.node, place.position))
  places
}

fn DataFlow.named_input(self, input: Input<u32>) -> Input<Node> {
  proved require input_fits(input, @numbers.size)
  claim result == @name_of_input(input)

  Input { predecessor: input.predecessor.map(each => @node_at(each)), source: @named(input.source) }
}

fn DataFlow.named(self, source: Source<u32>) -> Source<Node> {
  proved require source_fits(source, @numbers.size)
  claim result == @name_of(source)

  match source {
    :entry => :entry
    :write(number, position) => :write(@node_at(number), position)
    :merge(number) => :merge(@node_at(number))
  }
}

fn DataFlow.number_of(self, node: Node) -> u32 fails Unreachable<Node> {
  u32(@numbers.position(node) else fail Unreachable { node })
}

fn DataFlow.node_at(self, number: u32) -> Node {
  proved require number < @numbers.size

  numbered_key(@numbers, number)
}

pub spec fn DataFlow.is_reachable(self, node: Node) -> Bool { @numbers.has(node) }
