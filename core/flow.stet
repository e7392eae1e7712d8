// Finds the merge points of one variable, and the source of each of its reads.
//
// The iterated frontier of its writes gives the candidates. A candidate only becomes a merge point,
// and has its inputs looked up, once it's the source of a read or of another merge point's input.
// So one that nobody reads costs nothing for each of its predecessors, of which an exit has many.
import ./accesses { Edge, Input, Place, Source, Usage, Uses }
import ./analysis { Analysis }
import ./marks { Marks }

pub data Flow {
  sources: Map<Place<u32>, Source<u32>>,
  // It has an entry for each merge point.
  inputs: Map<u32, List<Input<u32>>>,
  // A source that nothing uses has no entry.
  uses: Map<Source<u32>, Uses<u32>>,
}

// `candidates` has every node where the variable merges, and `predecessors` lists those of each
// node, with none repeated.
internal fn solve(
  graph: Analysis,
  predecessors: [List<u32>],
  usage: Usage,
  take candidates: Set<u32>,
) -> Flow {
  marks = Marks.new(graph.tree, usage.last_writes.keys() + candidates.keys())
  definitions = Definitions { last_writes: usage.last_writes, candidates, marks }

  var sources = Map<Place<u32>, Source<u32>>(), needed = Set<u32>()
  for place, last_write in usage.reads {
    source: Source<u32> = if last_write is some(position) {
      :write(place.node, position)
    } else {
      definitions.at_start(graph, place.node)
    }

    if source is :merge(node) { needed.add(node) }
    sources[place] = source
  }

  // A node is needed once at most.
  var inputs = Map<u32, List<Input<u32>>>()
  for turn in 0..graph.size() {
    if turn >= needed.size { break }
    node = needed.key_at(turn)
    found = definitions.inputs(graph, node, predecessors[node])
    for input in found {
      if input.source is :merge(earlier) { needed.add(earlier) }
    }

    inputs[node] = found
  }

  uses = uses_of(sources, inputs)
  Flow { sources, inputs, uses }
}

fn uses_of(
  sources: Map<Place<u32>, Source<u32>>,
  inputs: Map<u32, List<Input<u32>>>,
) -> Map<Source<u32>, Uses<u32>> {
  var all = Map<Source<u32>, Uses<u32>>()
  for place, source in sources { all.get_or_insert(source, Uses {}).reads.push(place) }

  for node, list in inputs {
    for input in list {
      predecessor = input.predecessor else continue
      all.get_or_insert(input.source, Uses {}).inputs.push(Edge { node, predecessor })
    }
  }

  all
}

// Returns the reads that the entry value gets to, directly or through merge points.
pub fn Flow.unset_reads(self) -> List<Place<u32>> {
  var unset = Set<Source<u32>>()
  unset.add(:entry)
  if @inputs.has(0) { unset.add(:merge(0)) }

  // There's one turn for the entry, and at most one for each merge point.
  for turn in 0..@inputs.size + 1 {
    if turn >= unset.size { break }
    found = @uses.get(unset.key_at(turn)) else continue
    for edge in found.inputs { unset.add(:merge(edge.node)) }
  }

  @sources.filter_map((place, source) => if unset.has(source) { place } else { none })
}

// The nodes that give the variable a new value: by a write, or by a merge point if one is needed.
type Definitions { last_writes: read Map<u32, Size>, candidates: Set<u32>, marks: Marks }

fn Definitions.at_start(self, graph: Analysis, node: u32) -> Source<u32> {
  if @candidates.has(node) { return :merge(node) }
  if node == 0 { :entry } else { @at_end(graph, graph.tree.parents[node]) }
}

// The source at a node's end is in the nearest of its dominators that has one.
fn Definitions.at_end(self, graph: Analysis, node: u32) -> Source<u32> {
  nearest = @marks.nearest(graph.tree, node) else return :entry
  if @last_writes.get(nearest) is some(position) {
    :write(nearest, position)
  } else {
    :merge(nearest)
  }
}

fn Definitions.inputs(self, graph: Analysis, node: u32, predecessors: [u32]) -> List<Input<u32>> {
  var inputs = predecessors.map(each => Input { predecessor: each, source: @at_end(graph, each) })
  if node == 0 { inputs.push(Input { predecessor: none, source: :entry }) }
  inputs
}
