// Carries what's proved about numbered nodes and variables over to the caller's own.
part of dominators

// Whether this is what `tree.data_flow(accesses)` gives.
pub spec fn DataFlow.is_of(
  self,
  tree: DominatorTree<Node>,
  accesses: fn(Node) -> List<Access<Variable>>,
) -> Bool {
  @is_of_lists(tree, tree.numbers.keys().map(accesses))
}

spec fn DataFlow.is_of_lists(
  self,
  tree: DominatorTree<Node>,
  lists: [List<Access<Variable>>],
) -> Bool {
  opaque

  identical(@numbers, tree.numbers)
    and @solution.is_of(tree.graph)
    and lists.size == @solution.accesses.by_node.size
    and every number, list in lists {
      are_numbered_by(@variables, list, @solution.accesses.by_node[number])
    }
}

spec fn DataFlow.name_of(self, source: Source<u32>) -> Source<Node> {
  match source {
    :write(number, position) if number < @numbers.size => :write(@numbers.key_at(number), position)
    :merge(number) if number < @numbers.size => :merge(@numbers.key_at(number))
    else => :entry
  }
}

spec fn DataFlow.name_of_input(self, input: Input<u32>) -> Input<Node> {
  Input {
    predecessor: if input.predecessor is some(number) and number < @numbers.size {
      @numbers.key_at(number)
    } else {
      none
    },
    source: @name_of(input.source),
  }
}

// These four say what a DataFlow holds.
pub spec fn DataFlow.merges(self, node: Node, variable: Variable) -> Bool {
  @numbers.position(node) is some(number)
    and @variables.position(variable) is some(at)
    and @solution.by_variable[at].inputs.has(u32(number))
}

pub spec fn DataFlow.has_input(self, node: Node, variable: Variable, input: Input<Node>) -> Bool {
  @numbers.position(node) is some(number)
    and @variables.position(variable) is some(at)
    and @solution.by_variable[at].inputs.get(u32(number)) is some(inputs)
    and any each in inputs { @name_of_input(each) == input }
}

pub spec fn DataFlow.source_of(self, node: Node, position: Int) -> Source<Node>? {
  @name_of(try @solution.source_of(u32(try @numbers.position(node)), position))
}

pub spec fn DataFlow.is_unset(self, place: Place<Node>) -> Bool {
  @numbers.position(place.node) is some(number)
    and @solution.unset.has(Place { node: u32(number), position: place.position })
}

// Whether `source` has an edge to `target`, and doesn't write the variable.
pub spec fn DominatorTree.is_clear_edge<Node: Ordered + Key + Copy + Owned, Variable: Equal + Owned>(
  self,
  accesses: fn(Node) -> List<Access<Variable>>,
  variable: Variable,
  source: Node,
  target: Node,
) -> Bool {
  @has_edge(source, target) and not writes(accesses(source), variable)
}

// Whether some path from the start of one node gets to a read of the variable at `place`, with no
// write of it on the way.
pub spec fn DominatorTree.gets_to_read<Node: Ordered + Key + Copy + Owned, Variable: Equal + Owned>(
  self,
  accesses: fn(Node) -> List<Access<Variable>>,
  variable: Variable,
  start: Node,
  place: Place<Node>,
) -> Bool {
  is_early_read(accesses(place.node), variable, place.position)
    and (start == place.node
      or has_chain((a, b) => @is_clear_edge(accesses, variable, a, b), start, place.node))
}

proof fn last_write_carries_over<Variable: Key + Copy + Owned>(
  variables: Map<Variable, ()>,
  accesses: [Access<Variable>],
  numbered: [Access<Size>],
  at: Size,
  count: Int,
) {
  require are_numbered_by(variables, accesses, numbered), at < variables.size
  decreases max(count, 0)
  claim last_write(accesses, variables.key_at(at), count) == last_write(numbered, at, count)

  if count > 0 {
    last_write_carries_over(variables, accesses, numbered, at, count - 1)
  }
}

proof fn DataFlow.sites_carry_over(
  self,
  tree: DominatorTree<Node>,
  accesses: fn(Node) -> List<Access<Variable>>,
  at: Size,
  number: u32,
) {
  require @is_of(tree, accesses), at < @variables.size, number < @numbers.size

  spec sites = @solution.by_variable[at].sites
  spec variable = @variables.key_at(at)
  spec list = accesses(@numbers.key_at(number))

  claim sites.last_writes.get(number) == last_write(list, variable, list.size)
  claim sites.last_writes.has(number) == writes(list, variable)
  claim every position: Size {
    sites.reads.get(Place { node: number, position })
      == if is_read(list, variable, position) {
        some(last_write(list, variable, position))
      } else {
        none
      }
  } by {
    last_write_carries_over(@variables, list, @solution.accesses.by_node[number], at, position)
  }

  prove sites.is_of(@solution.accesses.by_node, at)
}

// A variable with no number is one that no reachable node reads.
proof fn DataFlow.read_is_numbered(
  self,
  tree: DominatorTree<Node>,
  accesses: fn(Node) -> List<Access<Variable>>,
  variable: Variable,
  node: Node,
  position: Int,
) {
  require @is_of(tree, accesses), @is_reachable(node)
  claim @numbers.position(node) is some(number)
    and is_read(accesses(node), variable, position)
      == (@variables.position(variable) is some(at)
        and is_read(@solution.accesses.by_node[number], Size(at), position))
}

proof fn DataFlow.paths_carry_over(
  self,
  tree: DominatorTree<Node>,
  accesses: fn(Node) -> List<Access<Variable>>,
  variable: Variable,
  at: Size,
  start: Node,
  place: Place<Node>,
) {
  require @is_of(tree, accesses), @variables.position(variable) == at, @is_reachable(start)

  spec sites = @solution.by_variable[at].sites

  claim tree.gets_to_read(accesses, variable, start, place)
    == (@numbers.position(start) is some(x)
      and @numbers.position(place.node) is some(y)
      and sites.reads.get(Place { node: u32(y), position: place.position }) is some(none)
      and liveness.has_clear_path(tree.graph, sites, u32(x), u32(y)))

  prove every a: Node, b: Node {
    tree.is_clear_edge(accesses, variable, a, b)
      == (@numbers.position(a) is some(x)
        and @numbers.position(b) is some(y)
        and liveness.is_clear_edge(tree.graph, sites, u32(x), u32(y)))
  } by {
    if @numbers.position(a) is some(x) { @sites_carry_over(tree, accesses, at, u32(x)) }
  }

  named_sites = sites
  chains_carry_over(
    @numbers,
    (a, b) => tree.is_clear_edge(accesses, variable, a, b),
    (a, b) => liveness.is_clear_edge(tree.graph, named_sites, a, b),
    start,
    place.node,
  )
  if @numbers.position(place.node) is some(y) { @sites_carry_over(tree, accesses, at, u32(y)) }
}

// A path only gets to reachable nodes, so what it reads has a number.
proof fn DataFlow.paths_end_inside(
  self,
  tree: DominatorTree<Node>,
  accesses: fn(Node) -> List<Access<Variable>>,
  variable: Variable,
  start: Node,
  place: Place<Node>,
) {
  require @is_of(tree, accesses), @is_reachable(start)
  claim if tree.gets_to_read(accesses, variable, start, place) {
    @variables.has(variable) and @is_reachable(place.node)
  }

  prove identical(@numbers, tree.numbers)

  chain_stays_inside(
    (a, b) => tree.is_clear_edge(accesses, variable, a, b),
    node => @is_reachable(node),
    start,
    place.node,
  )
  if @is_reachable(place.node) {
    @read_is_numbered(tree, accesses, variable, place.node, place.position)
  }
}

proof fn DataFlow.liveness_carries_over(
  self,
  tree: DominatorTree<Node>,
  accesses: fn(Node) -> List<Access<Variable>>,
  variable: Variable,
  at: Size,
  number: u32,
) {
  require @is_of(tree, accesses), @variables.position(variable) == at, number < @numbers.size

  spec sites = @solution.by_variable[at].sites
  spec node = @numbers.key_at(number)

  claim liveness.is_live(tree.graph, sites, number)
    == any place: Place<Node> { tree.gets_to_read(accesses, variable, node, place) }

  @solution.by_variable[at].solved_fits(tree.graph)
  prove every place: Place<Node> {
    if tree.gets_to_read(accesses, variable, node, place) {
      liveness.is_live(tree.graph, sites, number)
    }
  } by {
    @paths_carry_over(tree, accesses, variable, at, node, place)
  }

  prove every numbered, earlier in sites.reads {
    if earlier is none and liveness.has_clear_path(tree.graph, sites, number, numbered.node) {
      any place: Place<Node> { tree.gets_to_read(accesses, variable, node, place) }
    }
  } by {
    place = Place<Node> { node: @numbers.key_at(numbered.node), position: numbered.position }
    @paths_carry_over(tree, accesses, variable, at, node, place)
  }
}

proof fn DataFlow.writers_carry_over(
  self,
  tree: DominatorTree<Node>,
  accesses: fn(Node) -> List<Access<Variable>>,
  variable: Variable,
  at: Size,
  number: u32,
) {
  require @is_of(tree, accesses), @variables.position(variable) == at, number < @numbers.size

  spec sites = @solution.by_variable[at].sites
  spec node = @numbers.key_at(number)

  claim frontiers.is_merge_point(tree.graph, sites.last_writes.keys(), number) == any writer: Node {
    writes(accesses(writer), variable)
      and has_chain((a, b) => tree.is_in_frontier(a, b), writer, node)
  }

  tree.frontier_chains_carry_over()
  prove every writer: Node {
    if writes(accesses(writer), variable)
        and has_chain((a, b) => tree.is_in_frontier(a, b), writer, node) {
      frontiers.is_merge_point(tree.graph, sites.last_writes.keys(), number)
    }
  } by {
    if @numbers.position(writer) is some(x) { @sites_carry_over(tree, accesses, at, u32(x)) }
  }

  prove every start in sites.last_writes.keys() {
    if frontiers.has_frontier_chain(tree.graph, start, number) {
      start < @numbers.size
        and writes(accesses(@numbers.key_at(start)), variable)
        and has_chain((a, b) => tree.is_in_frontier(a, b), @numbers.key_at(start), node)
    }
  } by {
    @sites_carry_over(tree, accesses, at, start)
  }
}

// A variable merges at just those nodes of its writers' iterated frontier from which it's read.
pub proof fn DataFlow.merges_where_needed(
  self,
  tree: DominatorTree<Node>,
  accesses: fn(Node) -> List<Access<Variable>>,
  variable: Variable,
  node: Node,
) {
  require @is_of(tree, accesses), tree.is_reachable(node)
  claim @merges(node, variable)
    == ((any writer: Node {
      writes(accesses(writer), variable)
        and has_chain((a, b) => tree.is_in_frontier(a, b), writer, node)
    }) and any place: Place<Node> { tree.gets_to_read(accesses, variable, node, place) })

  if @numbers.position(node) is some(number) and @variables.position(variable) is some(at) {
    @solution.by_variable[at].merges_where_needed(tree.graph, u32(number))
    @liveness_carries_over(tree, accesses, variable, at, u32(number))
    @writers_carry_over(tree, accesses, variable, at, u32(number))
  } else {
    prove every place: Place<Node> { not tree.gets_to_read(accesses, variable, node, place) } by {
      @paths_end_inside(tree, accesses, variable, node, place)
    }
  }
}

pub proof fn DataFlow.unset_reads_are_right(
  self,
  tree: DominatorTree<Node>,
  accesses: fn(Node) -> List<Access<Variable>>,
  place: Place<Node>,
) {
  require @is_of(tree, accesses)
  claim @is_unset(place)
    == any variable: Variable { tree.gets_to_read(accesses, variable, tree.root(), place) }

  root = @numbers.key_at(0)
  prove are_unset(tree.graph, @solution.by_variable, @solution.unset)
  prove every variable: Variable {
    if tree.gets_to_read(accesses, variable, root, place) { @is_unset(place) }
  } by {
    @paths_end_inside(tree, accesses, variable, root, place)
    if @variables.position(variable) is some(at) and @numbers.position(place.node) is some(y) {
      @paths_carry_over(tree, accesses, variable, at, root, place)
    }
  }

  if @numbers.position(place.node) is some(y) {
    prove every at, found in @solution.by_variable {
      if found.is_unset(tree.graph, Place { node: u32(y), position: place.position }) {
        tree.gets_to_read(accesses, @variables.key_at(at), root, place)
      }
    } by {
      @paths_carry_over(tree, accesses, @variables.key_at(at), at, root, place)
    }
  }
}

// Whether the nodes follow the graph's edges from the root, up to `nodes[last]`.
pub spec fn DominatorTree.is_path(self, nodes: [Node], last: Int) -> Bool {
  0 <= last < nodes.size
    and nodes[0] == @numbers.key_at(0)
    and every i in 1..last + 1 { @has_edge(nodes[i - 1], nodes[i]) }
}

// Whether `merges` says where the variable merges.
spec fn DataFlow.has_merges(self, variable: Variable, merges: fn(Node) -> Bool) -> Bool {
  every node: Node {
    if @is_reachable(node) { merges(node) == @merges(node, variable) }
  }
}

// On any path to a live node, what comes last before the node's accesses is what it starts with.
proof fn DataFlow.path_brings_source(
  self,
  tree: DominatorTree<Node>,
  accesses: fn(Node) -> List<Access<Variable>>,
  merges: fn(Node) -> Bool,
  variable: Variable,
  at: Size,
  nodes: [Node],
  last: Int,
  number: u32,
) {
  require @is_of(tree, accesses), @variables.position(variable) == at, @has_merges(variable, merges)
  require tree.is_path(nodes, last), @numbers.position(nodes[last]) == Int(number)

  spec found = @solution.by_variable[at]

  require liveness.is_live(tree.graph, found.sites, number)
  decreases last

  claim source_before(accesses, merges, variable, nodes, last)
    == @name_of(found.at_start(tree.graph, number))

  prove identical(@numbers, tree.numbers) and found.is_solved(tree.graph)
  found.live_node_starts_right(tree.graph, number)
  if last > 0 and @numbers.position(nodes[last - 1]) is some(earlier) {
    prove tree.graph.has_edge(earlier, number)
    @sites_carry_over(tree, accesses, at, u32(earlier))
    liveness.liveness_goes_back(tree.graph, found.sites, u32(earlier), number)
    if not found.sites.last_writes.has(u32(earlier)) {
      @path_brings_source(tree, accesses, merges, variable, at, nodes, last - 1, u32(earlier))
    }
  }
}

pub proof fn DataFlow.only_reads_have_sources(
  self,
  tree: DominatorTree<Node>,
  accesses: fn(Node) -> List<Access<Variable>>,
  node: Node,
  position: Int,
) {
  require @is_of(tree, accesses)
  claim @is_reachable(node) == tree.is_reachable(node)
  claim (@source_of(node, position) is not none)
    == (@is_reachable(node) and accesses(node).get(position) is some(:read(_)))
}

pub proof fn DataFlow.source_is_right(
  self,
  tree: DominatorTree<Node>,
  accesses: fn(Node) -> List<Access<Variable>>,
  merges: fn(Node) -> Bool,
  variable: Variable,
  nodes: [Node],
  position: Int,
) {
  spec last = nodes.size - 1

  require @is_of(tree, accesses), @has_merges(variable, merges), tree.is_path(nodes, last)
  require is_read(accesses(nodes[last]), variable, position)

  claim @source_of(nodes[last], position)
    == last_source(accesses, merges, variable, nodes, last, position)

  @read_is_numbered(tree, accesses, variable, nodes[last], position)
  if @numbers.position(nodes[last]) is some(number) and @variables.position(variable) is some(at) {
    found = @solution.by_variable[at]
    place = Place { node: u32(number), position: Size(position) }
    @sites_carry_over(tree, accesses, at, place.node)
    prove found.is_solved(tree.graph) and found.sites.reads.has(place)
    prove @solution.source_of(place.node, position)
      == source_of_read(tree.graph, found.sites, found.candidates, place)
    if found.sites.reads[place] is none {
      @path_brings_source(tree, accesses, merges, variable, at, nodes, last, place.node)
    }
  }
}

// A merge point has an input for the entry if it's at the root, and one for each edge to it.
pub proof fn DataFlow.inputs_are_listed(
  self,
  tree: DominatorTree<Node>,
  accesses: fn(Node) -> List<Access<Variable>>,
  variable: Variable,
  node: Node,
) {
  require @is_of(tree, accesses), @merges(node, variable)
  claim every source: Source<Node> {
    @has_input(node, variable, Input { predecessor: none, source })
      == (node == tree.root() and source is :entry)
  }

  claim every predecessor: Node {
    tree.has_edge(predecessor, node)
      == any source: Source<Node> { @has_input(node, variable, Input { predecessor, source }) }
  } by {
    if @numbers.position(node) is some(number)
        and @variables.position(variable) is some(at)
        and @numbers.position(predecessor) is some(earlier) {
      if tree.has_edge(predecessor, node) {
        found = @solution.by_variable[at]
        found.has_input_for(tree.graph, u32(earlier), u32(number))
        source = @name_of(found.at_end(tree.graph, u32(earlier)))
        prove @has_input(node, variable, Input { predecessor, source })
      }
    }
  }

  prove identical(@numbers, tree.numbers)

  if @numbers.position(node) is some(number) and @variables.position(variable) is some(at) {
    found = @solution.by_variable[at]
    prove found.is_solved(tree.graph)
    prove are_inputs(
      tree.graph,
      found.sites,
      found.candidates,
      u32(number),
      found.inputs[u32(number)],
    )
    if number == 0 {
      prove found.inputs[0].has(Input { predecessor: none, source: :entry })
    }
  }
}

pub proof fn DataFlow.input_is_right(
  self,
  tree: DominatorTree<Node>,
  accesses: fn(Node) -> List<Access<Variable>>,
  merges: fn(Node) -> Bool,
  variable: Variable,
  node: Node,
  nodes: [Node],
  source: Source<Node>,
) {
  spec last = nodes.size - 1

  require @is_of(tree, accesses), @has_merges(variable, merges), tree.is_path(nodes, last)
  require @has_input(node, variable, Input { predecessor: nodes[last], source })

  claim source == last_source(accesses, merges, variable, nodes, last, accesses(nodes[last]).size)

  prove identical(@numbers, tree.numbers)
  if @numbers.position(node) is some(number)
      and @variables.position(variable) is some(at)
      and @numbers.position(nodes[last]) is some(earlier) {
    found = @solution.by_variable[at]
    prove found.is_solved(tree.graph)
    prove are_inputs(
      tree.graph,
      found.sites,
      found.candidates,
      u32(number),
      found.inputs[u32(number)],
    )
    prove tree.graph.has_edge(earlier, number)
      and source == @name_of(found.at_end(tree.graph, u32(earlier)))
    @sites_carry_over(tree, accesses, at, u32(earlier))
    liveness.liveness_goes_back(tree.graph, found.sites, u32(earlier), u32(number))
    if not found.sites.last_writes.has(u32(earlier)) {
      @path_brings_source(tree, accesses, merges, variable, at, nodes, last, u32(earlier))
    }
  }
}
