type Node = u32 where it < 6

test "each node has the targets of its own edges, in order" (edges: List<(Node, Node)>) {
  adjacency = Adjacency.new(6, edges.map(edge => u32(edge.0)), edges.map(edge => u32(edge.1)))
  for node in 0..6 {
    expect adjacency.of(node) == edges.filter(edge => edge.0 == node).map(edge => u32(edge.1))
  }
}
