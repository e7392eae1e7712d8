// Slow, plain answers, written from the definitions. Nothing here calls the package.
import ./graphs { Graph, Insertion, Program, Step }

// Returns the nodes that paths from `starts` can get to without ever touching `removed`.
pub fn reached(graph: Graph, starts: [Int], removed: Int? = none) -> Set<Int> {
  var found = Set<Int>(), pending = copy starts
  while pending.pop() is some(node) {
    if node == removed or found.has(node) { continue }
    found.add(node)
    pending.extend(graph.successors[node])
  }

  found
}

// `dominated[a]` has the nodes that a dominates.
pub data Dominance { nodes: List<Int>, dominated: List<Set<Int>> }

// A node dominates those that paths from `starts` can only get to through it.
pub fn dominance(graph: Graph, starts: [Int] = [0]) -> Dominance {
  reachable = reached(graph, starts)
  Dominance {
    nodes: reachable.keys().sorted(),
    dominated: graph.nodes().map(node => reachable.difference(reached(graph, starts, node))),
  }
}

pub fn Dominance.dominates(self, a: Int, b: Int) -> Bool { @dominated[a].has(b) }

pub fn Dominance.strictly_dominates(self, a: Int, b: Int) -> Bool { a != b and @dominates(a, b) }

pub fn Dominance.immediate_dominator(self, node: Int) -> Int? {
  @nearest(@nodes.filter(other => @strictly_dominates(other, node)))
}

// A nearer dominator dominates fewer nodes.
pub fn Dominance.dominators(self, node: Int) -> List<Int> {
  @nodes.filter(other => @dominates(other, node)).sorted_by(other => @dominated[other].size)
}

pub fn Dominance.children(self, parent: Int) -> List<Int> {
  @nodes.filter(node => @dominates(parent, node) and @immediate_dominator(node) == parent)
}

pub fn Dominance.nearest_common(self, a: Int, b: Int) -> Int? {
  @nearest(@nodes.filter(node => @dominates(node, a) and @dominates(node, b)))
}

// Returns the candidate that all the others dominate.
fn Dominance.nearest(self, candidates: [Int]) -> Int? {
  candidates.first_where(node => candidates.all(other => @dominates(other, node)))
}

pub fn Dominance.frontier(self, graph: Graph, top: Int) -> List<Int> {
  targets = Set.of(@dominated[top].keys().flat_map(source => graph.successors[source]))
  targets.keys().filter(node => not @strictly_dominates(top, node)).sorted()
}

pub fn Dominance.iterated_frontier(self, graph: Graph, starts: [Int]) -> List<Int> {
  var found = Set<Int>(), pending = copy starts
  while pending.pop() is some(node) {
    for target in @frontier(graph, node) {
      if found.add(target) { pending.push(target) }
    }
  }

  found.keys().sorted()
}

// The weight that's reachable now, less what would still be reachable without the node.
pub fn retained_weight(graph: Graph, weights: [Int], node: Int) -> Int {
  reached(graph, [0]).keys().sum(each => weights[each])
    - reached(graph, [0], node).keys().sum(each => weights[each])
}

pub fn Dominance.latches(self, graph: Graph, header: Int) -> List<Int> {
  graph.predecessors(header).filter(source => @dominates(header, source))
}

// Returns each header's loop: itself, and the nodes that get to a latch without passing through it.
pub fn Dominance.loop_bodies(self, graph: Graph) -> Map<Int, List<Int>> {
  headers = @nodes.filter(node => not @latches(graph, node).is_empty())
  backwards = graph.reversed()
  Map.of(headers, header => {
    inside = reached(backwards, @latches(graph, header), header)
    (header, @nodes.filter(node => node == header or inside.has(node)))
  })
}

// Returns the groups of nodes that can get to each other without taking a back edge.
pub fn Dominance.irreducible_regions(self, graph: Graph) -> List<List<Int>> {
  forward = Graph {
    successors: graph.nodes().map(node => {
      graph.successors[node].filter(target => not @dominates(target, node))
    }),
  }

  reach = graph.nodes().map(node => reached(forward, [node]))
  groups = @nodes.map(a => @nodes.filter(b => reach[a].has(b) and reach[b].has(a)))
  Set.of(groups.filter(group => group.size > 1)).keys().sorted()
}

// Returns the graph backwards, without the edges of the nodes that the root doesn't reach.
pub fn reachable_part_reversed(graph: Graph) -> Graph {
  reachable = reached(graph, [0])
  Graph {
    successors: graph.nodes()
      .map(node => graph.predecessors(node).filter(each => reachable.has(each))),
  }
}

// A node post-dominates those that can only get to an exit through it.
pub fn post_dominance(graph: Graph, exits: [Int]) -> Dominance {
  reachable = reached(graph, [0])
  dominance(reachable_part_reversed(graph), exits.filter(exit => reachable.has(exit)))
}

pub type Origin = entry | write(Int, Int) | merge(Int)

// One variable of a program. The lists have an entry for each node.
pub data Variable {
  // Only the reachable nodes are listed.
  predecessors: List<List<Int>>,
  // The positions of its writes, and of its reads.
  writes: List<List<Int>>,
  reads: List<List<Int>>,
  merge_points: List<Int> = [],
}

// `predecessors` is what `reachable_part_reversed` gives.
pub fn Dominance.variable(self, program: Program, predecessors: Graph, variable: Int) -> Variable {
  writes = program.steps.map(steps => positions(steps, Step { variable, is_write: true }))
  reads = program.steps.map(steps => positions(steps, Step { variable, is_write: false }))
  found = Variable { predecessors: predecessors.successors, writes, reads }
  merge_points = @iterated_frontier(program.graph, @nodes.filter(node => writes[node].size > 0))
    .filter(node => found.is_read_before_write(program.graph, node))

  Variable { ..found, merge_points }
}

fn positions(steps: [Step], wanted: Step) -> List<Int> {
  List.filled_by(steps.size, position => position).filter(position => steps[position] == wanted)
}

// Whether some path from the node's start gets to a read before any write.
fn Variable.is_read_before_write(self, graph: Graph, start: Int) -> Bool {
  var seen = Set<Int>(), pending: List<Int> = [start]
  while pending.pop() is some(node) {
    if not seen.add(node) { continue }
    if @reads[node].any(at => @writes[node].all(write => at < write)) { return true }
    if @writes[node].is_empty() { pending.extend(graph.successors[node]) }
  }

  false
}

// Returns what comes last on each path from the root to just before a position of a node: a write,
// a merge point, or neither. It follows all those paths backwards.
pub fn Variable.origins(self, end: Int, position: Int) -> List<Origin> {
  var found = Set<Origin>(), seen = Set<Int>(), pending: List<(Int, Int)> = [(end, position)]
  while pending.pop() is some((node, before)) {
    if @writes[node].last_where(at => at < before) is some(at) {
      found.add(:write(node, at))
    } else if @merge_points.has(node) {
      found.add(:merge(node))
    } else if seen.add(node) {
      if node == 0 { found.add(:entry) }
      pending.append(@predecessors[node].map(earlier => (earlier, Int.max_value())))
    }
  }

  found.keys()
}

// Returns the node and position of each read that a path from the root gets to with no write.
pub fn Variable.unset_reads(self, graph: Graph) -> List<(Int, Int)> {
  var found = List<(Int, Int)>(), seen = Set<Int>(), pending: List<Int> = [0]
  while pending.pop() is some(node) {
    if not seen.add(node) { continue }
    for at in @reads[node] {
      if @writes[node].all(write => at < write) { found.push((node, at)) }
    }

    if @writes[node].is_empty() { pending.extend(graph.successors[node]) }
  }

  found
}

pub type Refusal = unreachable(Int) | no_edge(Int, Int) | taken(Int)

// Returns what's wrong with the first bad insertion, if there is one.
pub fn first_refusal(graph: Graph, insertions: [Insertion]) -> Refusal? {
  reachable = reached(graph, [0])
  for at, Insertion { source, target, node } in insertions {
    earlier = insertions[..at]
    if not reachable.has(source) { return :unreachable(source) }
    if not reachable.has(target) { return :unreachable(target) }
    if not graph.successors[source].has(target)
        or earlier.any(other => other.source == source and other.target == target) {
      return :no_edge(source, target)
    }

    if reachable.has(node) or earlier.any(other => other.node == node) { return :taken(node) }
  }

  none
}

// Returns the graph with each new node on its edge. None of the insertions may be bad.
pub fn with_insertions(graph: Graph, insertions: [Insertion]) -> Graph {
  var successors = graph.successors
  for Insertion { source, target, node } in insertions {
    successors.grow_to(node + 1, [])
    successors[node] = [target]
    for edit next in successors[source] {
      if next == target { next = node }
    }
  }

  Graph { successors }
}
