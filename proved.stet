// This file is only here for its proofs, and the package's users can't import it.
//
// A claim on a generic function is proved for the closures that it's given. These functions give it
// ones that look their answers up in a table, which can hold any graph.
import ./core/data_flow/accesses { is_early_read, is_read, last_source, writes }
import ./core/chains { has_chain, same_steps_make_same_chains }
import ./core/routes { Route, is_route, leads_to, must_pass, reaches, reaches_without }
import ./dominators {
  Access, DataFlow, DominatorTree, Input, Place, PostDominatorTree, Source, Split, WeightOverflow,
  is_less,
}

pub data Table { edges: Map<Int, List<Int>>, weights: Map<Int, Int> }

fn Table.successors(self, node: Int) -> List<Int> { @edges.get(node) else [] }

fn Table.weight(self, node: Int) -> Int { @weights.get(node) else 0 }

pub fn dominates(graph: Table, root: Int, a: Int, b: Int) -> Bool {
  claim result
    == (reaches(node => graph.successors(node), root, b)
      and must_pass(node => graph.successors(node), root, b, a))

  DominatorTree.new(root, node => graph.successors(node)).dominates(a, b)
}

pub fn post_dominates(graph: Table, root: Int, exits: [Int], a: Int, b: Int) -> Bool {
  claim result
    == (reaches(node => graph.successors(node), root, b)
      and (any exit in exits { reaches(node => graph.successors(node), b, exit) })
      and every exit in exits { must_pass(node => graph.successors(node), b, exit, a) })

  PostDominatorTree.new(root, exits, node => graph.successors(node)).post_dominates(a, b)
}

pub fn frontier(graph: Table, root: Int, top: Int) -> List<Int> {
  claim fails == not reaches(node => graph.successors(node), root, top)
  claim if succeeds {
    every end: Int { result.has(end) == graph.ends_dominance(root, top, end) }
  }

  DominatorTree.new(root, node => graph.successors(node)).frontier(top)
}

pub fn frontiers(graph: Table, root: Int) -> Map<Int, List<Int>> {
  claim every top: Int {
    result.has(top) == reaches(node => graph.successors(node), root, top)
  }

  claim every top, ends in result {
    every end: Int { ends.has(end) == graph.ends_dominance(root, top, end) }
  }

  DominatorTree.new(root, node => graph.successors(node)).frontiers()
}

pub fn merge_points(graph: Table, root: Int, starts: [Int]) -> List<Int> {
  claim fails == any start in starts { not reaches(node => graph.successors(node), root, start) }
  claim if succeeds {
    every end: Int {
      result.has(end) == any start in starts {
        has_chain((a, b) => graph.ends_dominance(root, a, b), start, end)
      }
    }
  }

  tree = DominatorTree.new(root, node => graph.successors(node))
  proof same_steps_make_same_chains<Int>(
    (a, b) => tree.is_in_frontier(a, b),
    (a, b) => graph.ends_dominance(root, a, b),
  )
  tree.iterated_frontier(starts)
}

pub fn controlling_branches(graph: Table, root: Int, exits: [Int], top: Int) -> List<Int> {
  claim fails == not graph.leads_out(root, exits, top)
  claim if succeeds {
    every branch: Int {
      result.has(branch) == graph.ends_post_dominance(root, exits, top, branch)
    }
  }

  post_tree(graph, root, exits).frontier(top)
}

pub fn all_controlling_branches(graph: Table, root: Int, exits: [Int]) -> Map<Int, List<Int>> {
  claim every top: Int { result.has(top) == graph.leads_out(root, exits, top) }
  claim every top, branches in result {
    every branch: Int {
      branches.has(branch) == graph.ends_post_dominance(root, exits, top, branch)
    }
  }

  post_tree(graph, root, exits).frontiers()
}

pub fn indirectly_controlling_branches(
  graph: Table,
  root: Int,
  exits: [Int],
  starts: [Int],
) -> List<Int> {
  claim fails == any start in starts { not graph.leads_out(root, exits, start) }
  claim if succeeds {
    every end: Int {
      result.has(end) == any start in starts {
        has_chain((a, b) => graph.ends_post_dominance(root, exits, a, b), start, end)
      }
    }
  }

  tree = post_tree(graph, root, exits)
  proof same_steps_make_same_chains<Int>(
    (a, b) => tree.is_in_frontier(a, b),
    (a, b) => graph.ends_post_dominance(root, exits, a, b),
  )
  tree.iterated_frontier(starts)
}

fn post_tree(graph: Table, root: Int, exits: [Int]) -> PostDominatorTree<Int> {
  claim every node: Int {
    result.is_in_tree(node) == graph.leads_out(root, exits, node)
  }

  claim every top: Int, branch: Int {
    result.is_in_frontier(top, branch) == graph.ends_post_dominance(root, exits, top, branch)
  }

  tree = PostDominatorTree.new(root, exits, node => graph.successors(node))
  prove every a: Int, b: Int {
    tree.is_above(a, b) == graph.post_dominates(root, exits, a, b)
  }

  tree
}

pub fn loop_body(graph: Table, root: Int, header: Int) -> List<Int>? {
  claim (result is not none) == graph.is_in_loop(root, header, header)
  claim if result is some(body) {
    every inside: Int { body.has(inside) == graph.is_in_loop(root, header, inside) }
  }

  // The header is the only way in.
  claim if result is some(body) {
    every source: Int, target: Int {
      if reaches(node => graph.successors(node), root, source)
          and leads_to(node => graph.successors(node), source, target)
          and body.has(target) {
        target == header or body.has(source)
      }
    }
  }

  tree = DominatorTree.new(root, node => graph.successors(node))
  proof same_steps_make_same_chains<Int>(
    (a, b) => tree.is_loop_edge(header, a, b),
    (a, b) => graph.is_loop_edge(root, header, a, b),
  )
  proof tree.header_is_only_way_in(header)
  tree.loops().body(header)
}

pub fn irreducible_regions(graph: Table, root: Int) -> List<List<Int>> {
  claim every region in result {
    every a in region {
      every b: Int { region.has(b) == graph.are_tangled(root, a, b) }
    }
  }

  claim every a: Int {
    graph.are_tangled(root, a, a) == any region in result { region.has(a) }
  }

  tree = DominatorTree.new(root, node => graph.successors(node))
  proof same_steps_make_same_chains<Int>(
    (a, b) => tree.is_forward_edge(a, b),
    (a, b) => graph.is_forward_edge(root, a, b),
  )
  tree.loops().irreducible_regions
}

pub fn is_reported_on_cycle(graph: Table, root: Int, start: Int) -> Bool {
  claim fails == not reaches(node => graph.successors(node), root, start)

  // Every cycle is reported, and nothing else is.
  claim if succeeds {
    result == has_chain((a, b) => graph.is_live_edge(root, a, b), start, start)
  }

  tree = DominatorTree.new(root, node => graph.successors(node))
  proof same_steps_make_same_chains<Int>(
    (a, b) => tree.has_edge(a, b),
    (a, b) => graph.is_live_edge(root, a, b),
  )
  proof tree.cycles_are_loops_or_tangles(start)
  loops = tree.loops()
  loops.depth(start) > 0 or loops.irreducible_regions.any(region => region.has(start))
}

pub fn retained_weights(graph: Table, root: Int) -> Map<Int, Int> {
  // Garbage retains nothing, and no live node is left out.
  claim if succeeds {
    every live: Int {
      result.has(live) == reaches(node => graph.successors(node), root, live)
    }
  }

  // A node's retained weight is its own, plus that of all that its removal would make unreachable.
  claim if succeeds {
    every top, total in result { total == graph.retained_by(root, result.keys(), top) }
  }

  // It's only refused if that total doesn't fit.
  claim if fails WeightOverflow { node: top } {
    every live: List<Int> {
      if graph.lists_reachable(root, live) {
        not Int.min_value() <= graph.retained_by(root, live, top) <= Int.max_value()
      }
    }
  }

  tree = DominatorTree.new(root, node => graph.successors(node))
  prove every top: Int, live: List<Int> {
    if tree.is_reachable(top) and graph.lists_reachable(root, live) {
      tree.weight_under(top, node => graph.weight(node)) == graph.retained_by(root, live, top)
    }
  } by {
    tree.weight_under_is_a_sum(top, node => graph.weight(node), live)
    prove tree.is_above(top, top)
    if live.find(top) is some(at) {
      sum_differs_at(
        live,
        at,
        node => if tree.is_above(top, node) { graph.weight(node) } else { 0 },
        other => graph.weight_lost(root, top, other),
      )
    }
  }

  retained = tree.retained_weights(node => graph.weight(node))
  prove graph.lists_reachable(root, retained.keys())
  retained
}

pub fn dominates_after_splits(
  graph: Table,
  root: Int,
  splits: [Split<Int>],
  a: Int,
  b: Int,
) -> Bool {
  // Splitting edges neither makes nor breaks dominance between the old nodes.
  claim if succeeds
      and reaches(node => graph.successors(node), root, a)
      and reaches(node => graph.successors(node), root, b) {
    result == must_pass(node => graph.successors(node), root, b, a)
  }

  DominatorTree.new(root, node => graph.successors(node)).split_edges(splits).dominates(a, b)
}

pub fn parent_of_new_node(graph: Table, root: Int, splits: [Split<Int>], at: Size) -> Int? {
  require at < splits.size

  // A list is only refused if a split's edge isn't there, or an edge or a name is used twice.
  claim succeeds == every j, split in splits {
    graph.is_live_edge(root, split.source, split.target)
      and not reaches(node => graph.successors(node), root, split.node)
      and every i in 0..j {
        splits[i].node != split.node
          and (splits[i].source != split.source or splits[i].target != split.target)
      }
  }

  claim if succeeds { result == splits[at].source }

  tree = DominatorTree.new(root, node => graph.successors(node)).split_edges(splits)
  split = splits[at]
  parent = tree.immediate_dominator(split.node)

  // Each is at or above the other.
  proof if parent is some(found) {
    prove tree.is_just_above(split.source, split.node)
    prove tree.is_above(found, found) and tree.is_above(split.source, split.source)
    prove tree.is_above(split.source, found) and tree.is_above(found, split.source)
  }

  parent
}

pub data Program { graph: Table, root: Int, lists: Map<Int, List<Access<Int>>> }

fn Program.accesses(self, node: Int) -> List<Access<Int>> { @lists.get(node) else [] }

pub fn merged_variables(program: Program, end: Int) -> List<Int> {
  claim fails == not program.is_reachable(end)
  claim if succeeds {
    every variable: Int { result.has(variable) == program.merges(variable, end) }
  }

  tree = tree_of(program)
  flow_of(program, tree).merged_at(end)
}

pub fn source(program: Program, end: Int, position: Int) -> Source<Int>? {
  claim fails == not program.is_reachable(end)
  claim if succeeds {
    (result is not none) == (program.accesses(end).get(position) is some(:read(_)))
  }

  // Whichever path is taken to a read, the last write or merge point on it is the read's source.
  claim if succeeds {
    every variable: Int, route: Route<Int> {
      if is_read(program.accesses(end), variable, position) and program.is_path(route.nodes, end) {
        result == program.last_source(variable, route.nodes, position)
      }
    }
  }

  tree = tree_of(program)
  flow = flow_of(program, tree)
  proof flow.only_reads_have_sources(tree, node => program.accesses(node), end, position)
  prove every variable: Int, route: Route<Int> {
    if is_read(program.accesses(end), variable, position) and program.is_path(route.nodes, end) {
      flow.source_of(end, position) == program.last_source(variable, route.nodes, position)
    }
  } by {
    program.path_is_in_tree(tree, route.nodes, end, route.nodes.size - 1)
    flow.source_is_right(
      tree,
      node => program.accesses(node),
      node => program.merges(variable, node),
      variable,
      route.nodes,
      position,
    )
  }

  flow.source(end, position)
}

pub fn inputs(program: Program, end: Int, variable: Int) -> List<Input<Int>>? {
  claim fails == not program.is_reachable(end)
  claim if succeeds { (result is not none) == program.merges(variable, end) }

  // There's an input for the entry at the root, and one for each reachable node with an edge here.
  claim if succeeds and result is some(found) {
    every source: Source<Int> {
      found.has(Input { predecessor: none, source }) == (end == program.root and source is :entry)
    }
  }

  claim if succeeds and result is some(found) {
    every predecessor: Int {
      program.graph.is_live_edge(program.root, predecessor, end)
        == any source: Source<Int> { found.has(Input { predecessor, source }) }
    }
  }

  // Whichever path is taken to that node's end, the last write or merge point on it is the input.
  claim if succeeds and result is some(found) {
    every predecessor: Int, source: Source<Int>, route: Route<Int> {
      if found.has(Input { predecessor, source }) and program.is_path(route.nodes, predecessor) {
        source == program.last_source(variable, route.nodes, program.accesses(predecessor).size)
      }
    }
  }

  tree = tree_of(program)
  flow = flow_of(program, tree)
  proof if flow.merges(end, variable) {
    flow.inputs_are_listed(tree, node => program.accesses(node), variable, end)
  }

  prove every predecessor: Int, source: Source<Int>, route: Route<Int> {
    if flow.has_input(end, variable, Input { predecessor, source })
        and program.is_path(route.nodes, predecessor) {
      source == program.last_source(variable, route.nodes, program.accesses(predecessor).size)
    }
  } by {
    program.path_is_in_tree(tree, route.nodes, predecessor, route.nodes.size - 1)
    flow.input_is_right(
      tree,
      node => program.accesses(node),
      node => program.merges(variable, node),
      variable,
      end,
      route.nodes,
      source,
    )
  }

  flow.inputs(end, variable)
}

pub fn possibly_unset_reads(program: Program) -> List<Place<Int>> {
  claim every place: Place<Int> {
    result.has(place) == any variable: Int { program.gets_to_read(variable, program.root, place) }
  }

  tree = tree_of(program)
  flow = flow_of(program, tree)
  proof program.paths_are_in_tree(tree)
  prove every place: Place<Int> {
    flow.is_unset(place)
      == any variable: Int { program.gets_to_read(variable, program.root, place) }
  } by {
    flow.unset_reads_are_right(tree, node => program.accesses(node), place)
  }

  flow.possibly_unset_reads()
}

fn tree_of(program: Program) -> DominatorTree<Int> {
  claim program.has_tree(result)

  graph = program.graph
  DominatorTree.new(program.root, node => graph.successors(node))
}

fn flow_of(program: Program, tree: DominatorTree<Int>) -> DataFlow<Int, Int> {
  proved require program.has_tree(tree)
  claim result.is_of(tree, node => program.accesses(node))
  claim every end: Int { result.is_reachable(end) == program.is_reachable(end) }
  claim every end: Int, variable: Int {
    if program.is_reachable(end) {
      result.merges(end, variable) == program.merges(variable, end)
    }
  }

  flow = tree.data_flow(node => program.accesses(node))
  proof program.paths_are_in_tree(tree)
  proof same_steps_make_same_chains<Int>(
    (a, b) => tree.is_in_frontier(a, b),
    (a, b) => program.graph.ends_dominance(program.root, a, b),
  )
  prove every end: Int, variable: Int {
    if program.is_reachable(end) { flow.merges(end, variable) == program.merges(variable, end) }
  } by {
    flow.merges_where_needed(tree, node => program.accesses(node), variable, end)
  }

  flow
}

// So the claims about order really are about `<`.
pub proof fn order_has_no_condition(a: Int, b: Int) { claim is_less(a, b) == (a < b) }

// Whether `live` has each node that the root reaches, once.
spec fn Table.lists_reachable(self, root: Int, live: [Int]) -> Bool {
  live.all_distinct(node => node) and every end: Int {
    live.has(end) == reaches(node => @successors(node), root, end)
  }
}

spec fn Table.retained_by(self, root: Int, live: [Int], top: Int) -> Int {
  @weight(top) + live.sum(other => @weight_lost(root, top, other))
}

// The weight of `other`, if it's another node that would be unreachable without `removed`.
spec fn Table.weight_lost(self, root: Int, removed: Int, other: Int) -> Int {
  if other == removed or reaches_without(node => @successors(node), root, other, removed) {
    0
  } else {
    @weight(other)
  }
}

spec fn Table.dominates(self, root: Int, a: Int, b: Int) -> Bool {
  reaches(node => @successors(node), root, b) and must_pass(node => @successors(node), root, b, a)
}

spec fn Table.ends_dominance(self, root: Int, top: Int, end: Int) -> Bool {
  (top == end or not @dominates(root, top, end)) and any source: Int {
    @dominates(root, top, source) and leads_to(node => @successors(node), source, end)
  }
}

spec fn Table.leads_out(self, root: Int, exits: [Int], start: Int) -> Bool {
  reaches(node => @successors(node), root, start)
    and any exit in exits { reaches(node => @successors(node), start, exit) }
}

spec fn Table.post_dominates(self, root: Int, exits: [Int], a: Int, b: Int) -> Bool {
  opaque

  @leads_out(root, exits, b)
    and every exit in exits { must_pass(node => @successors(node), b, exit, a) }
}

spec fn Table.ends_post_dominance(self, root: Int, exits: [Int], top: Int, end: Int) -> Bool {
  reaches(node => @successors(node), root, end)
    and (top == end or not @post_dominates(root, exits, top, end))
    and any target: Int {
      leads_to(node => @successors(node), end, target) and @post_dominates(root, exits, top, target)
    }
}

spec fn Table.is_loop_edge(self, root: Int, header: Int, source: Int, target: Int) -> Bool {
  @dominates(root, header, source) and leads_to(node => @successors(node), source, target)
}

spec fn Table.is_in_loop(self, root: Int, header: Int, inside: Int) -> Bool {
  has_chain((a, b) => @is_loop_edge(root, header, a, b), inside, header)
}

spec fn Table.is_live_edge(self, root: Int, source: Int, target: Int) -> Bool {
  reaches(node => @successors(node), root, source)
    and leads_to(node => @successors(node), source, target)
}

spec fn Table.is_forward_edge(self, root: Int, source: Int, target: Int) -> Bool {
  @is_live_edge(root, source, target) and not @dominates(root, target, source)
}

spec fn Table.are_tangled(self, root: Int, first: Int, second: Int) -> Bool {
  has_chain((a, b) => @is_forward_edge(root, a, b), first, second)
    and has_chain((a, b) => @is_forward_edge(root, a, b), second, first)
}

spec fn Program.is_reachable(self, end: Int) -> Bool {
  reaches(node => @graph.successors(node), @root, end)
}

spec fn Program.is_path(self, nodes: [Int], end: Int) -> Bool {
  is_route(node => @graph.successors(node), nodes, @root, end)
}

spec fn Program.is_clear_edge(self, variable: Int, source: Int, target: Int) -> Bool {
  @graph.is_live_edge(@root, source, target) and not writes(@accesses(source), variable)
}

// Whether some path from the start of a node gets to a read at `place` with no write on the way.
spec fn Program.gets_to_read(self, variable: Int, start: Int, place: Place<Int>) -> Bool {
  is_early_read(@accesses(place.node), variable, place.position)
    and (start == place.node
      or has_chain((a, b) => @is_clear_edge(variable, a, b), start, place.node))
}

// Whether the node is in the iterated frontier of the variable's writers, and some path from its
// start gets to a read before any write. An unreachable writer has no frontier.
spec fn Program.merges(self, variable: Int, end: Int) -> Bool {
  opaque

  (any writer: Int {
    writes(@accesses(writer), variable)
      and has_chain((a, b) => @graph.ends_dominance(@root, a, b), writer, end)
  }) and any place: Place<Int> { @gets_to_read(variable, end, place) }
}

spec fn Program.last_source(self, variable: Int, nodes: [Int], position: Int) -> Source<Int> {
  last_source(
    node => @accesses(node),
    node => @merges(variable, node),
    variable,
    nodes,
    nodes.size - 1,
    position,
  )
}

spec fn Program.has_tree(self, tree: DominatorTree<Int>) -> Bool {
  tree.root() == @root
    and (every end: Int { tree.is_reachable(end) == @is_reachable(end) })
    and (every a: Int, b: Int { tree.has_edge(a, b) == @graph.is_live_edge(@root, a, b) })
    and every a: Int, b: Int {
      tree.is_in_frontier(a, b) == @graph.ends_dominance(@root, a, b)
    }
}

proof fn Program.path_is_in_tree(
  self,
  tree: DominatorTree<Int>,
  nodes: [Int],
  end: Int,
  last: Int,
) {
  require @has_tree(tree), @is_path(nodes, end), 0 <= last < nodes.size
  decreases last
  claim tree.is_path(nodes, last) and tree.is_reachable(nodes[last])

  if last > 0 { @path_is_in_tree(tree, nodes, end, last - 1) }
}

proof fn Program.paths_are_in_tree(self, tree: DominatorTree<Int>) {
  require @has_tree(tree)
  claim every variable: Int, start: Int, place: Place<Int> {
    tree.gets_to_read(node => @accesses(node), variable, start, place)
      == @gets_to_read(variable, start, place)
  } by {
    same_steps_make_same_chains<Int>(
      (a, b) => tree.is_clear_edge(node => @accesses(node), variable, a, b),
      (a, b) => @is_clear_edge(variable, a, b),
    )
  }
}
