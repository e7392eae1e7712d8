// Carries what's proved about numbered nodes and variables over to the caller's own.
part of dominators

// Whether this is what `tree.data_flow(accesses)` gives.
pub spec fn DataFlow.is_of(
  self,
  tree: DominatorTree<Node>,
  accesses: fn(Node) -> List<Access<Variable>>,
) -> Bool {
  @is_of_lists(tree, tree.numbers.keys().map(accesses))
}

spec fn DataFlow.is_of_lists(
  self,
  tree: DominatorTree<Node>,
  lists: [List<Access<Variable>>],
) -> Bool {
  opaque

  identical(@numbers, tree.numbers)
    and @flows.is_of(tree.graph)
    and lists.size == @flows.accesses.size
    and every number, list in lists { are_numbered_by(@variables, list, @flows.accesses[number]) }
}

spec fn is_numbered_by<Variable: Key + Owned>(
  variables: Map<Variable, ()>,
  access: Access<Variable>,
  numbered: Access<Size>,
) -> Bool {
  match numbered {
    :read(number) =>
      number < variables.size and access is :read(variable) and variables.key_at(number) == variable
    :write(number) => number < variables.size
      and access is :write(variable)
      and variables.key_at(number) == variable
  }
}

spec fn are_numbered_by<Variable: Key + Owned>(
  variables: Map<Variable, ()>,
  accesses: [Access<Variable>],
  numbered: [Access<Size>],
) -> Bool {
  numbered.size == accesses.size
    and every i, access in accesses { is_numbered_by(variables, access, numbered[i]) }
}

spec fn keeps_numbers<Variable: Key + Owned>(
  before: Map<Variable, ()>,
  after: Map<Variable, ()>,
) -> Bool {
  before.size <= after.size
    and every number in 0..before.size { after.key_at(number) == before.key_at(number) }
}

spec fn DataFlow.name_of(self, source: Source<u32>) -> Source<Node> {
  match source {
    :write(number, position) if number < @numbers.size => :write(@numbers.key_at(number), position)
    :merge(number) if number < @numbers.size => :merge(@numbers.key_at(number))
    else => :entry
  }
}

spec fn DataFlow.name_of_input(self, input: Input<u32>) -> Input<Node> {
  Input {
    predecessor: if input.predecessor is some(number) and number < @numbers.size {
      @numbers.key_at(number)
    } else {
      none
    },
    source: @name_of(input.source),
  }
}

// These four say what a DataFlow holds.
pub spec fn DataFlow.merges(self, node: Node, variable: Variable) -> Bool {
  @numbers.position(node) is some(number)
    and @variables.position(variable) is some(at)
    and @flows.by_variable[at].inputs.has(u32(number))
}

pub spec fn DataFlow.has_input(self, node: Node, variable: Variable, input: Input<Node>) -> Bool {
  @numbers.position(node) is some(number)
    and @variables.position(variable) is some(at)
    and @flows.by_variable[at].inputs.get(u32(number)) is some(inputs)
    and any each in inputs { @name_of_input(each) == input }
}

pub spec fn DataFlow.source_of(self, node: Node, position: Int) -> Source<Node>? {
  @name_of(try @flows.source_of(u32(try @numbers.position(node)), position))
}

pub spec fn DataFlow.is_unset(self, place: Place<Node>) -> Bool {
  @numbers.position(place.node) is some(number)
    and @flows.unset.has(Place { node: u32(number), position: place.position })
}
