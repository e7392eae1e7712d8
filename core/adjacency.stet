// Each numbered node's neighbors, packed into one list.

// The neighbors of node n are neighbors[starts[n]..starts[n + 1]].
pub type Adjacency { starts: List<Size>, neighbors: List<u32> }

// Groups the edges by their sources, with a counting sort. Swap the lists to get predecessors.
pub fn Adjacency.new(node_count: Size, sources: [u32], targets: [u32]) -> Adjacency {
  require sources.size == targets.size

  var starts = List.filled(node_count + 1, Size(0))
  for source in sources { starts[source] += 1 }
  for node in 0..node_count { starts[node + 1] += starts[node] }

  // Each entry is now the end of its group, and moves back to the start as the group is filled.
  var neighbors = List.filled(sources.size, u32(0))
  for edge in reverse 0..sources.size {
    source = sources[edge]
    starts[source] -= 1
    neighbors[starts[source]] = targets[edge]
  }

  Adjacency { starts, neighbors }
}

pub fn Adjacency.of(self, node: Size) -> [u32] { @neighbors[@starts[node]..@starts[node + 1]] }
