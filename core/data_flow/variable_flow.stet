// Finds the merge points of one variable, and the source of each of its reads.
//
// The iterated frontier of its writes gives the candidates. A candidate only becomes a merge point,
// and has its inputs looked up, once it's the source of a read or of another merge point's input.
// So one that nobody reads costs nothing for each of its predecessors, of which an exit has many.
part proofs/variable_flow

import ../analysis { Analysis }
import ../frontiers { frontier_has_merge_points, is_in_frontier, is_merge_point }
import ../marks { Marks }
import ./accesses { Edge, Input, Place, Source, Uses }
import ./proofs/liveness {
  are_candidates, clear_path_grows, has_clear_path, is_clear_edge, is_live, live_are_inside,
  liveness_goes_back, readers_are_live, unset_are_inside,
}
import ./ranked_graph { RankedGraph }
import ./sites { Sites }

pub data VariableFlow {
  sources: Map<Place<u32>, Source<u32>>,
  // It has an entry for each merge point.
  inputs: Map<u32, List<Input<u32>>>,
  // A source that nothing uses has no entry.
  uses: Map<Source<u32>, Uses<u32>>,
  // What it was worked out from.
  sites: ProofOnly<Sites>,
  candidates: ProofOnly<Set<u32>>,
}

// `candidates` has every node where the variable merges.
internal fn solve(ranked: RankedGraph, sites: Sites, candidates: Set<u32>) -> VariableFlow {
  proved require sites.fits(ranked.graph.size()), are_candidates(ranked.graph, sites, candidates)
  claim result.is_solved(ranked.graph) and identical(result.sites, sites)

  graph = ranked.graph
  marks = Marks.new(graph.tree, sites.last_writes.keys() + candidates.keys())
  definitions = Definitions { sites, candidates, marks }

  var sources = Map<Place<u32>, Source<u32>>(), needed = Set<u32>()
  for place, last_write in sites.reads {
    invariant every each: Place<u32> {
      sources.has(each) == (sites.reads.has(each) and not _rest.has(each))
    }

    invariant every each, source in sources {
      source == source_of_read(graph, sites, candidates, each) and is_among(source, needed)
    }

    invariant every node in needed { candidates.has(node) and is_live(graph, sites, node) }

    source: Source<u32> = if last_write is some(position) {
      :write(place.node, position)
    } else {
      proof readers_are_live(graph, sites, place.node)
      proof source_is_live(graph, sites, candidates, place.node)
      definitions.at_start(graph, place.node)
    }

    if source is :merge(node) { needed.add(node) }
    sources[place] = source
  }

  var inputs = Map<u32, List<Input<u32>>>(), done = 0
  while done < needed.size {
    invariant 0 <= done <= needed.size
    invariant every node: u32 {
      inputs.has(node) == (needed.position(node) is some(at) and at < done)
    }

    invariant every node in needed { candidates.has(node) and is_live(graph, sites, node) }
    invariant every _, source in sources { is_among(source, needed) }
    invariant every node, list in inputs {
      are_inputs(graph, sites, candidates, node, list)
        and every input in list { is_among(input.source, needed) }
    }

    decreases Size.largest() - done

    node = needed.key_at(done)
    found = definitions.inputs(graph, node, ranked.predecessors[node])
    proof inputs_are_live(graph, sites, candidates, node, found)
    add_merge_points(found, edit needed)
    inputs[node] = found
    done += 1
  }

  uses = uses_of(sources, inputs)
  VariableFlow {
    sources,
    inputs,
    uses,
    sites: proof_only(sites),
    candidates: proof_only(candidates),
  }
}

fn add_merge_points(inputs: [Input<u32>], edit needed: Set<u32>) {
  claim every node: u32 {
    needed.has(node)
      == ((old needed).has(node) or any input in inputs { input.source == :merge(node) })
  }

  claim needed.size >= (old needed).size
  claim every at in 0..(old needed).size { needed.key_at(at) == (old needed).key_at(at) }

  for input in inputs {
    if input.source is :merge(node) { needed.add(node) }
  }
}

fn uses_of(
  sources: Map<Place<u32>, Source<u32>>,
  inputs: Map<u32, List<Input<u32>>>,
) -> Map<Source<u32>, Uses<u32>> {
  claim are_uses(sources, inputs, result)

  var all = Map<Source<u32>, Uses<u32>>()
  for place, source in sources { all.get_or_insert(source, Uses {}).reads.push(place) }

  for node, list in inputs {
    invariant are_only_uses(sources, inputs, all)
    invariant every merge, each_list in inputs {
      if not _rest.has(merge) {
        every input in each_list { has_use(all, merge, input) }
      }
    }

    spec before = all
    for done, input in list {
      invariant are_only_uses(sources, inputs, all)
      invariant every i in 0..done { has_use(all, node, list[i]) }
      invariant every merge: u32, each: Input<u32> {
        if has_use(before, merge, each) { has_use(all, merge, each) }
      }

      predecessor = input.predecessor else continue
      all.get_or_insert(input.source, Uses {}).inputs.push(Edge { node, predecessor })
    }
  }

  all
}

// Returns the reads that the entry value gets to, directly or through merge points.
internal fn VariableFlow.unset_reads(self, graph: ProofOnly<Analysis>) -> List<Place<u32>> {
  proved require @is_solved(graph)
  claim every place: Place<u32> { result.has(place) == @is_unset(graph, place) }

  var unset = Set<Source<u32>>(), done = 0
  unset.add(:entry)
  if @inputs.has(0) { unset.add(:merge(0)) }

  prove has_clear_path(graph, @sites, 0, 0)
  while done < unset.size {
    invariant 0 <= done <= unset.size
    invariant unset.has(:entry) and (unset.has(:merge(0)) or not @inputs.has(0))
    invariant every source in unset { may_be_unset(graph, @sites, source) }
    invariant every at in 0..done { @feeds_only(unset.key_at(at), unset) }
    decreases Size.largest() - done

    source = unset.key_at(done)
    done += 1
    found = @uses.get(source) else continue
    proof @unset_goes_on(graph, source)
    add_fed(found.inputs, edit unset)
  }

  prove every source in unset { @feeds_only(source, unset) }
  proof @unset_are_found(graph, unset)
  @sources.filter_map((place, source) => if unset.has(source) { place } else { none })
}

fn add_fed(edges: [Edge<u32>], edit sources: Set<Source<u32>>) {
  claim every source: Source<u32> {
    sources.has(source)
      == ((old sources).has(source) or any edge in edges { source == :merge(edge.node) })
  }

  claim sources.size >= (old sources).size
  claim every at in 0..(old sources).size { sources.key_at(at) == (old sources).key_at(at) }

  for edge in edges { sources.add(:merge(edge.node)) }
}

// The nodes that give the variable a new value: by a write, or by a merge point if one is needed.
type Definitions { sites: read Sites, candidates: read Set<u32>, marks: Marks }

fn Definitions.at_start(self, graph: Analysis, node: u32) -> Source<u32> {
  proved require @are_marked(graph), node < graph.size()
  claim result == source_at_start(graph, @sites, @candidates, node)

  if @candidates.has(node) { return :merge(node) }
  if node == 0 { :entry } else { @at_end(graph, graph.tree.parents[node]) }
}

// The source at a node's end is in the nearest of its dominators that has one.
fn Definitions.at_end(self, graph: Analysis, node: u32) -> Source<u32> {
  proved require @are_marked(graph), node < graph.size()
  claim result == source_at_end(graph, @sites, @candidates, node)

  nearest = @marks.nearest(graph.tree, node) else {
    proof source_is_entry(graph, @sites, @candidates, node)
    return :entry
  }

  proof source_comes_down(graph, @sites, @candidates, nearest, node)
  if @sites.last_writes.get(nearest) is some(position) {
    :write(nearest, position)
  } else {
    :merge(nearest)
  }
}

fn Definitions.inputs(self, graph: Analysis, node: u32, predecessors: [u32]) -> List<Input<u32>> {
  proved require @are_marked(graph)
  proved require every each: u32 { predecessors.has(each) == graph.has_edge(each, node) }
  claim are_inputs(graph, @sites, @candidates, node, result)

  var inputs = predecessors.map(each => Input { predecessor: each, source: @at_end(graph, each) })
  if node == 0 { inputs.push(Input { predecessor: none, source: :entry }) }
  inputs
}
