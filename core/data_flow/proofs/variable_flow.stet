// Why the nearest definition above a node is what every path brings to it, if the variable is live
// there. Of the lemmas' terms, a definition is a node that writes the variable or is a candidate.
part of variable_flow

pub spec fn source_at_end(
  graph: Analysis,
  sites: Sites,
  candidates: Set<u32>,
  node: u32,
) -> Source<u32> {
  decreases node

  if sites.last_writes.get(node) is some(position) { return :write(node, position) }
  if candidates.has(node) { return :merge(node) }
  parent = graph.tree.parents.get(node) else return :entry
  if parent < node { source_at_end(graph, sites, candidates, parent) } else { :entry }
}

pub spec fn source_at_start(
  graph: Analysis,
  sites: Sites,
  candidates: Set<u32>,
  node: u32,
) -> Source<u32> {
  if candidates.has(node) { return :merge(node) }
  parent = graph.tree.parents.get(node) else return :entry
  if parent < node { source_at_end(graph, sites, candidates, parent) } else { :entry }
}

pub spec fn source_of_read(
  graph: Analysis,
  sites: Sites,
  candidates: Set<u32>,
  place: Place<u32>,
) -> Source<u32> {
  if sites.reads.get(place) is some(some(position)) { return :write(place.node, position) }
  source_at_start(graph, sites, candidates, place.node)
}

// Whether the input is one that a merge point at `node` should have.
pub spec fn is_input(
  graph: Analysis,
  sites: Sites,
  candidates: Set<u32>,
  node: u32,
  input: Input<u32>,
) -> Bool {
  predecessor = input.predecessor else return node == 0 and input.source is :entry
  graph.has_edge(predecessor, node)
    and input.source == source_at_end(graph, sites, candidates, predecessor)
}

pub spec fn are_inputs(
  graph: Analysis,
  sites: Sites,
  candidates: Set<u32>,
  node: u32,
  inputs: [Input<u32>],
) -> Bool {
  opaque

  every input: Input<u32> {
    inputs.has(input) == is_input(graph, sites, candidates, node, input)
  }
}

// Each read and each input has the nearest definition above it, and the merge points are live
// candidates, among which are all those that anything has as its source.
pub spec fn VariableFlow.is_solved(self, graph: Analysis) -> Bool {
  opaque

  @sites.fits(graph.size())
    and are_candidates(graph, @sites, @candidates)
    and (every place: Place<u32> { @sources.has(place) == @sites.reads.has(place) })
    and (every place, source in @sources {
      source == source_of_read(graph, @sites, @candidates, place) and @is_placed(source)
    })
    and (every node, list in @inputs {
      @candidates.has(node)
        and is_live(graph, @sites, node)
        and are_inputs(graph, @sites, @candidates, node, list)
        and every input in list { @is_placed(input.source) }
    })
    and are_uses(@sources, @inputs, @uses)
}

spec fn VariableFlow.is_placed(self, source: Source<u32>) -> Bool {
  if source is :merge(node) { @inputs.has(node) }
}

spec fn is_among(source: Source<u32>, merge_points: Set<u32>) -> Bool {
  if source is :merge(node) { merge_points.has(node) }
}

// Whether it's a read that some path from the root gets to with no write.
pub spec fn VariableFlow.is_unset(self, graph: Analysis, place: Place<u32>) -> Bool {
  @sites.reads.get(place) is some(none) and has_clear_path(graph, @sites, 0, place.node)
}

// Whether all the nodes that it names are less than `count`.
pub spec fn VariableFlow.fits(self, count: Int) -> Bool {
  opaque

  (every _, source in @sources { source_fits(source, count) })
    and (every node, list in @inputs {
      node < count and every input in list { input_fits(input, count) }
    })
    and every _, found in @uses { uses_fit(found, count) }
}

pub spec fn source_fits(source: Source<u32>, count: Int) -> Bool {
  match source {
    :entry => true
    :write(node, _) | :merge(node) => node < count
  }
}

pub spec fn input_fits(input: Input<u32>, count: Int) -> Bool {
  (input.predecessor else 0) < count and source_fits(input.source, count)
}

pub spec fn uses_fit(found: Uses<u32>, count: Int) -> Bool {
  (every place in found.reads { place.node < count })
    and every edge in found.inputs { edge.node < count and edge.predecessor < count }
}

spec fn Definitions.are_marked(self, graph: Analysis) -> Bool {
  @marks.is_in(graph.tree)
    and every node: u32 { @marks.has(node) == is_definition(@sites, @candidates, node) }
}

spec fn is_definition(sites: Sites, candidates: Set<u32>, node: u32) -> Bool {
  sites.last_writes.has(node) or candidates.has(node)
}

// Nothing is listed as a use that isn't one, and no input is left out.
spec fn are_uses(
  sources: Map<Place<u32>, Source<u32>>,
  inputs: Map<u32, List<Input<u32>>>,
  all: Map<Source<u32>, Uses<u32>>,
) -> Bool {
  opaque

  are_only_uses(sources, inputs, all) and every node, list in inputs {
    every input in list { has_use(all, node, input) }
  }
}

spec fn are_only_uses(
  sources: Map<Place<u32>, Source<u32>>,
  inputs: Map<u32, List<Input<u32>>>,
  all: Map<Source<u32>, Uses<u32>>,
) -> Bool {
  every source, found in all {
    (every place in found.reads { sources.get(place) == source }) and every edge in found.inputs {
      inputs.get(edge.node) is some(list)
        and list.has(Input { predecessor: edge.predecessor, source })
    }
  }
}

spec fn has_use(all: Map<Source<u32>, Uses<u32>>, node: u32, input: Input<u32>) -> Bool {
  if input.predecessor is some(predecessor) {
    all.get(input.source) is some(found) and found.inputs.has(Edge { node, predecessor })
  }
}

proof fn source_is_entry(graph: Analysis, sites: Sites, candidates: Set<u32>, node: u32) {
  require every other: u32 {
    not (is_definition(sites, candidates, other) and graph.dominates(other, node))
  }

  decreases node
  claim source_at_end(graph, sites, candidates, node) is :entry

  if 0 < node < graph.size() {
    source_is_entry(graph, sites, candidates, graph.tree.parents[node])
  }
}

// If there's no definition on the way down from `top` to `node`, the two end with the same source.
proof fn source_comes_down(
  graph: Analysis,
  sites: Sites,
  candidates: Set<u32>,
  top: u32,
  node: u32,
) {
  require graph.dominates(top, node),
    every other: u32 {
      if is_definition(sites, candidates, other) and graph.dominates(other, node) {
        graph.dominates(other, top)
      }
    }

  decreases node
  claim source_at_end(graph, sites, candidates, node)
    == source_at_end(graph, sites, candidates, top)

  if top != node {
    source_comes_down(graph, sites, candidates, top, graph.tree.parents[node])
  }
}

// A definition between a node's parent and one of its predecessors would have the node in its
// frontier. So if the node is live and isn't a candidate, every edge brings it the same source.
proof fn edge_keeps_source(
  graph: Analysis,
  sites: Sites,
  candidates: Set<u32>,
  source: u32,
  node: u32,
) {
  require are_candidates(graph, sites, candidates), graph.has_edge(source, node)
  require is_live(graph, sites, node), not candidates.has(node)
  claim source_at_end(graph, sites, candidates, source)
    == source_at_start(graph, sites, candidates, node)

  prove every other: u32 {
    if is_definition(sites, candidates, other) and graph.dominates(other, source) {
      graph.strictly_dominates(other, node)
    }
  } by {
    if is_in_frontier(graph, other, node) {
      frontier_has_merge_points(graph, sites.last_writes.keys(), other, node)
    }
  }

  if node == 0 {
    source_is_entry(graph, sites, candidates, source)
  } else {
    source_comes_down(graph, sites, candidates, graph.tree.parents[node], source)
  }
}

// The way from a live node's source to that node has no write.
proof fn source_is_live(graph: Analysis, sites: Sites, candidates: Set<u32>, node: u32) {
  spec source = source_at_start(graph, sites, candidates, node)

  require are_candidates(graph, sites, candidates), node < graph.size(), is_live(graph, sites, node)
  decreases node

  claim if source is :merge(top) { candidates.has(top) and is_live(graph, sites, top) }
  claim if may_be_unset(graph, sites, source) { has_clear_path(graph, sites, 0, node) }

  if node > 0 and not candidates.has(node) {
    if range_list(0, node).first_where(each => graph.has_edge(each, node)) is some(each) {
      earlier = u32(each)
      edge_keeps_source(graph, sites, candidates, earlier, node)
      if not sites.last_writes.has(earlier) {
        liveness_goes_back(graph, sites, earlier, node)
        source_is_live(graph, sites, candidates, earlier)
        if may_be_unset(graph, sites, source) { clear_path_grows(graph, sites, 0, earlier, node) }
      }
    }
  }
}

proof fn inputs_are_live(
  graph: Analysis,
  sites: Sites,
  candidates: Set<u32>,
  node: u32,
  inputs: [Input<u32>],
) {
  require are_candidates(graph, sites, candidates), is_live(graph, sites, node)
  require are_inputs(graph, sites, candidates, node, inputs)
  claim every input in inputs {
    if input.source is :merge(top) { candidates.has(top) and is_live(graph, sites, top) }
  } by {
    if input.predecessor is some(earlier) and not sites.last_writes.has(earlier) {
      liveness_goes_back(graph, sites, earlier, node)
      source_is_live(graph, sites, candidates, earlier)
    }
  }
}

pub spec fn VariableFlow.at_start(self, graph: Analysis, node: u32) -> Source<u32> {
  source_at_start(graph, @sites, @candidates, node)
}

pub spec fn VariableFlow.at_end(self, graph: Analysis, node: u32) -> Source<u32> {
  source_at_end(graph, @sites, @candidates, node)
}

pub proof fn VariableFlow.has_input_for(self, graph: Analysis, source: u32, node: u32) {
  require @is_solved(graph), @inputs.has(node), graph.has_edge(source, node)
  claim @inputs[node].has(Input { predecessor: source, source: @at_end(graph, source) })
}

// No live node starts with a merge point that's missing.
proof fn VariableFlow.live_are_placed(self, graph: Analysis) {
  require @is_solved(graph)
  claim every node: u32 {
    if is_live(graph, @sites, node) { @is_placed(@at_start(graph, node)) }
  }

  prove every a: u32, b: u32 {
    if is_clear_edge(graph, @sites, a, b)
        and is_live(graph, @sites, b)
        and @is_placed(@at_start(graph, b)) {
      is_live(graph, @sites, a) and @is_placed(@at_start(graph, a))
    }
  } by {
    liveness_goes_back(graph, @sites, a, b)
    if @candidates.has(b) {
      @has_input_for(graph, a, b)
    } else {
      edge_keeps_source(graph, @sites, @candidates, a, b)
    }
  }

  live_are_inside(
    graph,
    @sites,
    node => is_live(graph, @sites, node) and @is_placed(@at_start(graph, node)),
  )
}

// The merge points are just the live nodes of the iterated frontier.
pub proof fn VariableFlow.merges_where_needed(self, graph: Analysis, node: u32) {
  require @is_solved(graph)
  claim @inputs.has(node)
    == (is_merge_point(graph, @sites.last_writes.keys(), node) and is_live(graph, @sites, node))

  @live_are_placed(graph)
}

// A live node starts with its merge point, or else with what every way into it brings.
pub proof fn VariableFlow.live_node_starts_right(self, graph: Analysis, node: u32) {
  require @is_solved(graph), is_live(graph, @sites, node)
  claim if @inputs.has(node) { @at_start(graph, node) == :merge(node) }
  claim if node == 0 and not @inputs.has(node) { @at_start(graph, node) is :entry }
  claim every source: u32 {
    if graph.has_edge(source, node) and not @inputs.has(node) {
      @at_end(graph, source) == @at_start(graph, node)
    }
  } by {
    if graph.has_edge(source, node) and not @candidates.has(node) {
      edge_keeps_source(graph, @sites, @candidates, source, node)
    }
  }

  @live_are_placed(graph)
}

spec fn may_be_unset(graph: Analysis, sites: Sites, source: Source<u32>) -> Bool {
  match source {
    :entry => true
    :write(_, _) => false
    :merge(node) => has_clear_path(graph, sites, 0, node)
  }
}

// `fed` has each merge point that has `source` as an input.
spec fn VariableFlow.feeds_only(self, source: Source<u32>, fed: Set<Source<u32>>) -> Bool {
  if @uses.get(source) is some(found) {
    every edge in found.inputs { fed.has(:merge(edge.node)) }
  }
}

proof fn VariableFlow.unset_goes_on(self, graph: Analysis, source: Source<u32>) {
  require @is_solved(graph), @uses.has(source), may_be_unset(graph, @sites, source)
  claim every edge in @uses[source].inputs { has_clear_path(graph, @sites, 0, edge.node) } by {
    prove are_inputs(graph, @sites, @candidates, edge.node, @inputs[edge.node])
    prove graph.has_edge(edge.predecessor, edge.node) and source == @at_end(graph, edge.predecessor)
    liveness_goes_back(graph, @sites, edge.predecessor, edge.node)
    source_is_live(graph, @sites, @candidates, edge.predecessor)
    clear_path_grows(graph, @sites, 0, edge.predecessor, edge.node)
  }
}

proof fn VariableFlow.unset_are_found(self, graph: Analysis, unset: Set<Source<u32>>) {
  require @is_solved(graph), unset.has(:entry), unset.has(:merge(0)) or not @inputs.has(0)
  require every source in unset {
    may_be_unset(graph, @sites, source) and @feeds_only(source, unset)
  }

  claim every place: Place<u32> {
    (@sources.get(place) is some(source) and unset.has(source)) == @is_unset(graph, place)
  } by {
    if @sites.reads.get(place) is some(none) {
      readers_are_live(graph, @sites, place.node)
      source_is_live(graph, @sites, @candidates, place.node)
    }
  }

  prove every a: u32, b: u32 {
    if is_clear_edge(graph, @sites, a, b) and is_live(graph, @sites, b) {
      is_live(graph, @sites, a)
        and if unset.has(@at_start(graph, a)) { unset.has(@at_start(graph, b)) }
    }
  } by {
    liveness_goes_back(graph, @sites, a, b)
    @live_node_starts_right(graph, b)
    if @inputs.has(b) {
      prove has_use(@uses, b, Input { predecessor: a, source: @at_end(graph, a) })
    }
  }

  if is_live(graph, @sites, 0) { @live_node_starts_right(graph, 0) }
  unset_are_inside(
    graph,
    @sites,
    node => not is_live(graph, @sites, node) or unset.has(@at_start(graph, node)),
  )
}

proof fn source_at_end_fits(graph: Analysis, sites: Sites, candidates: Set<u32>, node: u32) {
  require node < graph.size()
  decreases node
  claim source_fits(source_at_end(graph, sites, candidates, node), graph.size())

  if node > 0 {
    source_at_end_fits(graph, sites, candidates, graph.tree.parents[node])
  }
}

pub proof fn VariableFlow.solved_fits(self, graph: Analysis) {
  require @is_solved(graph)
  claim @fits(graph.size()) and @sites.fits(graph.size())

  prove every node: u32 {
    if node < graph.size() { source_fits(@at_end(graph, node), graph.size()) }
  } by {
    source_at_end_fits(graph, @sites, @candidates, node)
  }

  prove are_only_uses(@sources, @inputs, @uses)
}
