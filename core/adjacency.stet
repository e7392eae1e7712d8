// Each numbered node's neighbors, packed into one list.

// The neighbors of node n are neighbors[starts[n]..starts[n + 1]].
pub type Adjacency { pub readonly starts: List<Size>, pub readonly neighbors: List<u32> }
  claim every node in 1..@starts.size { @starts[node - 1] <= @starts[node] <= @neighbors.size }
  claim @starts.size > 0 and every neighbor in @neighbors { neighbor < @starts.size - 1 }

// Groups the edges by their sources, with a counting sort. Swap the lists to get predecessors.
internal fn Adjacency.new(node_count: Size, sources: [u32], targets: [u32]) -> Adjacency {
  require sources.size == targets.size
  proved require every source in sources { source < node_count }
  proved require every target in targets { target < node_count }

  claim never panics

  // No edge is lost, and none is made up.
  claim result.holds(sources, targets) and result.node_count() == node_count

  var starts = List.filled(node_count + 1, Size(0))
  for source in sources { starts[source] += 1 }

  for node in 0..node_count {
    invariant starts.size == node_count + 1
    invariant every n in 0..=node_count {
      starts[n] == if n <= node { group_start(sources, n + 1) } else { sources.count(s => s == n) }
    }

    starts[node + 1] += starts[node]
  }

  // Each entry is now the end of its group, and moves back to the start as the group is filled.
  var neighbors = List.filled(sources.size, u32(0))
  spec var slots = range_list(0, sources.size)
  for edge in reverse 0..sources.size {
    invariant every n in 0..=node_count {
      starts[n] == group_start(sources, n) + sources[..edge].count(s => s == n)
    }

    invariant every e in edge..sources.size {
      starts[sources[e]] <= slots[e] < group_start(sources, sources[e] + 1)
        and neighbors[slots[e]] == targets[e]
    }

    invariant every n in 0..node_count {
      every slot in starts[n]..group_start(sources, n + 1) {
        is_listed(sources, targets, n, neighbors[slot])
      }
    }

    source = sources[edge]
    prove starts[source] <= group_start(sources, source + 1)
    starts[source] -= 1
    prove starts[source] >= group_start(sources, source)
    neighbors[starts[source]] = targets[edge]
    spec slots = slots.with_item_at(edge, starts[source])
  }

  Adjacency { starts, neighbors }
}

pub fn Adjacency.node_count(self) -> Int { @starts.size - 1 }

pub fn Adjacency.of(self, node: Size) -> [u32] {
  require node < @node_count()
  claim every neighbor in result { @has(node, neighbor) and neighbor < @node_count() }
  claim every neighbor: u32 {
    if @has(node, neighbor) { result.has(neighbor) }
  }

  @neighbors[@starts[node]..@starts[node + 1]]
}

pub spec fn Adjacency.has(self, node: Int, neighbor: Int) -> Bool {
  opaque

  claim if result { 0 <= neighbor <= u32.max_value() }
  claim if result { 0 <= node < @node_count() and neighbor < @node_count() }

  0 <= node < @starts.size - 1
    and any slot in @starts[node]..@starts[node + 1] { @neighbors[slot] == neighbor }
}

pub spec fn Adjacency.holds(self, sources: [u32], targets: [u32]) -> Bool {
  sources.size == targets.size
    and (every edge in 0..sources.size { @has(sources[edge], targets[edge]) })
    and every node: u32, neighbor: u32 {
      if @has(node, neighbor) { is_listed(sources, targets, node, neighbor) }
    }
}

// Whether some edge of the two lists goes from `source` to `target`.
pub spec fn is_listed(sources: [u32], targets: [u32], source: Int, target: Int) -> Bool {
  opaque

  any edge in 0..min(sources.size, targets.size) {
    sources[edge] == source and targets[edge] == target
  }
}

spec fn group_start(sources: [u32], node: Int) -> Int {
  opaque

  claim 0 <= result <= sources.size

  sources.count(source => source < node)
}

// The slots of the nodes from `start` up to `end` have just those nodes' neighbors.
pub proof fn Adjacency.run_has_neighbors(self, start: Int, end: Int) {
  require 0 <= start <= end <= @node_count(), @node_count() > 0
  decreases end
  claim @starts[start] <= @starts[end] <= @neighbors.size
  claim every slot in @starts[start]..@starts[end] {
    any node in start..end { @has(node, @neighbors[slot]) }
  }

  claim every node in start..end {
    every neighbor: u32 {
      if @has(node, neighbor) {
        any slot in @starts[start]..@starts[end] { @neighbors[slot] == neighbor }
      }
    }
  }

  if start < end { @run_has_neighbors(start, end - 1) }
}

proof fn groups_are_in_order(sources: [u32], a: Int, b: Int) {
  about group_start(sources, a), group_start(sources, b)
  claim if a <= b { group_start(sources, a) <= group_start(sources, b) }
}
