// Why the nearest definition above a node is what every path brings to it, if the variable is live
// there. Of the lemmas' terms, a definition is a node that writes the variable or is a candidate.
part of flow

pub spec fn source_at_end(
  graph: Analysis,
  usage: Usage,
  candidates: Set<u32>,
  node: u32,
) -> Source<u32> {
  decreases node

  if usage.last_writes.get(node) is some(position) { return :write(node, position) }
  if candidates.has(node) { return :merge(node) }
  parent = graph.tree.parents.get(node) else return :entry
  if parent < node { source_at_end(graph, usage, candidates, parent) } else { :entry }
}

pub spec fn source_at_start(
  graph: Analysis,
  usage: Usage,
  candidates: Set<u32>,
  node: u32,
) -> Source<u32> {
  if candidates.has(node) { return :merge(node) }
  parent = graph.tree.parents.get(node) else return :entry
  if parent < node { source_at_end(graph, usage, candidates, parent) } else { :entry }
}

pub spec fn source_of_read(
  graph: Analysis,
  usage: Usage,
  candidates: Set<u32>,
  place: Place<u32>,
) -> Source<u32> {
  if usage.reads.get(place) is some(some(position)) { return :write(place.node, position) }
  source_at_start(graph, usage, candidates, place.node)
}

// Whether the input is one that a merge point at `node` should have.
pub spec fn is_input(
  graph: Analysis,
  usage: Usage,
  candidates: Set<u32>,
  node: u32,
  input: Input<u32>,
) -> Bool {
  predecessor = input.predecessor else return node == 0 and input.source is :entry
  graph.has_edge(predecessor, node)
    and input.source == source_at_end(graph, usage, candidates, predecessor)
}

pub spec fn are_inputs(
  graph: Analysis,
  usage: Usage,
  candidates: Set<u32>,
  node: u32,
  inputs: [Input<u32>],
) -> Bool {
  opaque

  every input: Input<u32> {
    inputs.has(input) == is_input(graph, usage, candidates, node, input)
  }
}

pub spec fn are_predecessors(graph: Analysis, predecessors: [List<u32>]) -> Bool {
  predecessors.size == graph.size() and every node, list in predecessors {
    every each: u32 { list.has(each) == graph.has_edge(each, node) }
  }
}

// Each read and each input has the nearest definition above it, and the merge points are live
// candidates, among which are all those that anything has as its source.
pub spec fn Flow.is_solved(self, graph: Analysis) -> Bool {
  opaque

  @usage.fits(graph.size())
    and are_candidates(graph, @usage, @candidates)
    and (every place: Place<u32> { @sources.has(place) == @usage.reads.has(place) })
    and (every place, source in @sources {
      source == source_of_read(graph, @usage, @candidates, place) and @is_placed(source)
    })
    and (every node, list in @inputs {
      @candidates.has(node)
        and is_live(graph, @usage, node)
        and are_inputs(graph, @usage, @candidates, node, list)
        and every input in list { @is_placed(input.source) }
    })
    and are_uses(@sources, @inputs, @uses)
}

spec fn Flow.is_placed(self, source: Source<u32>) -> Bool {
  if source is :merge(node) { @inputs.has(node) }
}

spec fn is_among(source: Source<u32>, merge_points: Set<u32>) -> Bool {
  if source is :merge(node) { merge_points.has(node) }
}

// Whether it's a read that some path from the root gets to with no write.
pub spec fn Flow.is_unset(self, graph: Analysis, place: Place<u32>) -> Bool {
  @usage.reads.get(place) is some(none) and has_clear_path(graph, @usage, 0, place.node)
}

// Whether all the nodes that it names are less than `count`.
pub spec fn Flow.fits(self, count: Int) -> Bool {
  opaque

  (every _, source in @sources { source_fits(source, count) })
    and (every node, list in @inputs {
      node < count and every input in list { input_fits(input, count) }
    })
    and every _, found in @uses { uses_fit(found, count) }
}

pub spec fn source_fits(source: Source<u32>, count: Int) -> Bool {
  match source {
    :entry => true
    :write(node, _) | :merge(node) => node < count
  }
}

pub spec fn input_fits(input: Input<u32>, count: Int) -> Bool {
  (input.predecessor else 0) < count and source_fits(input.source, count)
}

pub spec fn uses_fit(found: Uses<u32>, count: Int) -> Bool {
  (every place in found.reads { place.node < count })
    and every edge in found.inputs { edge.node < count and edge.predecessor < count }
}

spec fn Definitions.are_marked(self, graph: Analysis) -> Bool {
  @marks.is_in(graph.tree)
    and every node: u32 { @marks.has(node) == is_definition(@usage, @candidates, node) }
}

spec fn is_definition(usage: Usage, candidates: Set<u32>, node: u32) -> Bool {
  usage.last_writes.has(node) or candidates.has(node)
}

// Nothing is listed as a use that isn't one, and no input is left out.
spec fn are_uses(
  sources: Map<Place<u32>, Source<u32>>,
  inputs: Map<u32, List<Input<u32>>>,
  all: Map<Source<u32>, Uses<u32>>,
) -> Bool {
  opaque

  are_only_uses(sources, inputs, all) and every node, list in inputs {
    every input in list { has_use(all, node, input) }
  }
}

spec fn are_only_uses(
  sources: Map<Place<u32>, Source<u32>>,
  inputs: Map<u32, List<Input<u32>>>,
  all: Map<Source<u32>, Uses<u32>>,
) -> Bool {
  every source, found in all {
    (every place in found.reads { sources.get(place) == source }) and every edge in found.inputs {
      inputs.get(edge.node) is some(list)
        and list.has(Input { predecessor: edge.predecessor, source })
    }
  }
}

spec fn has_use(all: Map<Source<u32>, Uses<u32>>, node: u32, input: Input<u32>) -> Bool {
  if input.predecessor is some(predecessor) {
    all.get(input.source) is some(found) and found.inputs.has(Edge { node, predecessor })
  }
}

proof fn source_is_entry(graph: Analysis, usage: Usage, candidates: Set<u32>, node: u32) {
  require every other: u32 {
    not (is_definition(usage, candidates, other) and graph.dominates(other, node))
  }

  decreases node
  claim source_at_end(graph, usage, candidates, node) is :entry

  if 0 < node < graph.size() {
    source_is_entry(graph, usage, candidates, graph.tree.parents[node])
  }
}

// If there's no definition on the way down from `top` to `node`, the two end with the same source.
proof fn source_comes_down(
  graph: Analysis,
  usage: Usage,
  candidates: Set<u32>,
  top: u32,
  node: u32,
) {
  require graph.dominates(top, node),
    every other: u32 {
      if is_definition(usage, candidates, other) and graph.dominates(other, node) {
        graph.dominates(other, top)
      }
    }

  decreases node
  claim source_at_end(graph, usage, candidates, node)
    == source_at_end(graph, usage, candidates, top)

  if top != node {
    source_comes_down(graph, usage, candidates, top, graph.tree.parents[node])
  }
}

// A definition between a node's parent and one of its predecessors would have the node in its
// frontier. So if the node is live and isn't a candidate, every edge brings it the same source.
proof fn edge_keeps_source(
  graph: Analysis,
  usage: Usage,
  candidates: Set<u32>,
  source: u32,
  node: u32,
) {
  require are_candidates(graph, usage, candidates), graph.has_edge(source, node)
  require is_live(graph, usage, node), not candidates.has(node)
  claim source_at_end(graph, usage, candidates, source)
    == source_at_start(graph, usage, candidates, node)

  prove every other: u32 {
    if is_definition(usage, candidates, other) and graph.dominates(other, source) {
      graph.strictly_dominates(other, node)
    }
  } by {
    if is_in_frontier(graph, other, node) {
      frontier_has_merge_points(graph, usage.last_writes.keys(), other, node)
    }
  }

  if node == 0 {
    source_is_entry(graph, usage, candidates, source)
  } else {
    source_comes_down(graph, usage, candidates, graph.tree.parents[node], source)
  }
}

// The way from a live node's source to that node has no write.
proof fn source_is_live(graph: Analysis, usage: Usage, candidates: Set<u32>, node: u32) {
  spec source = source_at_start(graph, usage, candidates, node)

  require are_candidates(graph, usage, candidates), node < graph.size(), is_live(graph, usage, node)
  decreases node

  claim if source is :merge(top) { candidates.has(top) and is_live(graph, usage, top) }
  claim if may_be_unset(graph, usage, source) { has_clear_path(graph, usage, 0, node) }

  if node > 0 and not candidates.has(node) {
    if range_list(0, node).first_where(each => graph.has_edge(each, node)) is some(each) {
      earlier = u32(each)
      edge_keeps_source(graph, usage, candidates, earlier, node)
      if not usage.last_writes.has(earlier) {
        liveness_goes_back(graph, usage, earlier, node)
        source_is_live(graph, usage, candidates, earlier)
        if may_be_unset(graph, usage, source) { clear_path_grows(graph, usage, 0, earlier, node) }
      }
    }
  }
}

proof fn inputs_are_live(
  graph: Analysis,
  usage: Usage,
  candidates: Set<u32>,
  node: u32,
  inputs: [Input<u32>],
) {
  require are_candidates(graph, usage, candidates), is_live(graph, usage, node)
  require are_inputs(graph, usage, candidates, node, inputs)
  claim every input in inputs {
    if input.source is :merge(top) { candidates.has(top) and is_live(graph, usage, top) }
  } by {
    if input.predecessor is some(earlier) and not usage.last_writes.has(earlier) {
      liveness_goes_back(graph, usage, earlier, node)
      source_is_live(graph, usage, candidates, earlier)
    }
  }
}

pub spec fn Flow.at_start(self, graph: Analysis, node: u32) -> Source<u32> {
  source_at_start(graph, @usage, @candidates, node)
}

pub spec fn Flow.at_end(self, graph: Analysis, node: u32) -> Source<u32> {
  source_at_end(graph, @usage, @candidates, node)
}

pub proof fn Flow.has_input_for(self, graph: Analysis, source: u32, node: u32) {
  require @is_solved(graph), @inputs.has(node), graph.has_edge(source, node)
  claim @inputs[node].has(Input { predecessor: source, source: @at_end(graph, source) })
}

// No live node starts with a merge point that's missing.
proof fn Flow.live_are_placed(self, graph: Analysis) {
  require @is_solved(graph)
  claim every node: u32 {
    if is_live(graph, @usage, node) { @is_placed(@at_start(graph, node)) }
  }

  prove every a: u32, b: u32 {
    if is_clear_edge(graph, @usage, a, b)
        and is_live(graph, @usage, b)
        and @is_placed(@at_start(graph, b)) {
      is_live(graph, @usage, a) and @is_placed(@at_start(graph, a))
    }
  } by {
    liveness_goes_back(graph, @usage, a, b)
    if @candidates.has(b) {
      @has_input_for(graph, a, b)
    } else {
      edge_keeps_source(graph, @usage, @candidates, a, b)
    }
  }

  live_are_inside(
    graph,
    @usage,
    node => is_live(graph, @usage, node) and @is_placed(@at_start(graph, node)),
  )
}

// The merge points are just the live nodes of the iterated frontier.
pub proof fn Flow.merges_where_needed(self, graph: Analysis, node: u32) {
  require @is_solved(graph)
  claim @inputs.has(node)
    == (is_merge_point(graph, @usage.last_writes.keys(), node) and is_live(graph, @usage, node))

  @live_are_placed(graph)
}

// A live node starts with its merge point, or else with what every way into it brings.
pub proof fn Flow.live_node_starts_right(self, graph: Analysis, node: u32) {
  require @is_solved(graph), is_live(graph, @usage, node)
  claim if @inputs.has(node) { @at_start(graph, node) == :merge(node) }
  claim if node == 0 and not @inputs.has(node) { @at_start(graph, node) is :entry }
  claim every source: u32 {
    if graph.has_edge(source, node) and not @inputs.has(node) {
      @at_end(graph, source) == @at_start(graph, node)
    }
  } by {
    if graph.has_edge(source, node) and not @candidates.has(node) {
      edge_keeps_source(graph, @usage, @candidates, source, node)
    }
  }

  @live_are_placed(graph)
}

spec fn may_be_unset(graph: Analysis, usage: Usage, source: Source<u32>) -> Bool {
  match source {
    :entry => true
    :write(_, _) => false
    :merge(node) => has_clear_path(graph, usage, 0, node)
  }
}

// `fed` has each merge point that has `source` as an input.
spec fn Flow.feeds_only(self, source: Source<u32>, fed: Set<Source<u32>>) -> Bool {
  if @uses.get(source) is some(found) {
    every edge in found.inputs { fed.has(:merge(edge.node)) }
  }
}

proof fn Flow.unset_goes_on(self, graph: Analysis, source: Source<u32>) {
  require @is_solved(graph), @uses.has(source), may_be_unset(graph, @usage, source)
  claim every edge in @uses[source].inputs { has_clear_path(graph, @usage, 0, edge.node) } by {
    prove are_inputs(graph, @usage, @candidates, edge.node, @inputs[edge.node])
    prove graph.has_edge(edge.predecessor, edge.node) and source == @at_end(graph, edge.predecessor)
    liveness_goes_back(graph, @usage, edge.predecessor, edge.node)
    source_is_live(graph, @usage, @candidates, edge.predecessor)
    clear_path_grows(graph, @usage, 0, edge.predecessor, edge.node)
  }
}

proof fn Flow.unset_are_found(self, graph: Analysis, unset: Set<Source<u32>>) {
  require @is_solved(graph), unset.has(:entry), unset.has(:merge(0)) or not @inputs.has(0)
  require every source in unset {
    may_be_unset(graph, @usage, source) and @feeds_only(source, unset)
  }

  claim every place: Place<u32> {
    (@sources.get(place) is some(source) and unset.has(source)) == @is_unset(graph, place)
  } by {
    if @usage.reads.get(place) is some(none) {
      readers_are_live(graph, @usage, place.node)
      source_is_live(graph, @usage, @candidates, place.node)
    }
  }

  prove every a: u32, b: u32 {
    if is_clear_edge(graph, @usage, a, b) and is_live(graph, @usage, b) {
      is_live(graph, @usage, a)
        and if unset.has(@at_start(graph, a)) { unset.has(@at_start(graph, b)) }
    }
  } by {
    liveness_goes_back(graph, @usage, a, b)
    @live_node_starts_right(graph, b)
    if @inputs.has(b) {
      prove has_use(@uses, b, Input { predecessor: a, source: @at_end(graph, a) })
    }
  }

  if is_live(graph, @usage, 0) { @live_node_starts_right(graph, 0) }
  unset_are_inside(
    graph,
    @usage,
    node => not is_live(graph, @usage, node) or unset.has(@at_start(graph, node)),
  )
}

proof fn source_at_end_fits(graph: Analysis, usage: Usage, candidates: Set<u32>, node: u32) {
  require node < graph.size()
  decreases node
  claim source_fits(source_at_end(graph, usage, candidates, node), graph.size())

  if node > 0 {
    source_at_end_fits(graph, usage, candidates, graph.tree.parents[node])
  }
}

pub proof fn Flow.solved_fits(self, graph: Analysis) {
  require @is_solved(graph)
  claim @fits(graph.size()) and @usage.fits(graph.size())

  prove every node: u32 {
    if node < graph.size() { source_fits(@at_end(graph, node), graph.size()) }
  } by {
    source_at_end_fits(graph, @usage, @candidates, node)
  }

  prove are_only_uses(@sources, @inputs, @uses)
}
