import ./analysis
import ./frontiers
import ./search

type Node = Int where 0 <= it < 12

// The copies of each edge spread the others over many blocks.
test "gives each frontier, from a block at most for each of its nodes" (
  edges: List<(Node, Node, u8)>,
) {
  graph = analysis.analyze(search.explore(0, node => {
    edges.filter(edge => edge.0 == node).flat_map(edge => List.filled(edge.2 % 40, Int(edge.1)))
  }))

  for top, expected in frontiers.all(graph) {
    found = graph.successors.leaving(graph.tree, top)
    expect Set.of(found) == Set.of(expected)
    expect found.size <= (expected.size + 2) * block_size
    expect graph.successors.leaving_if_few(graph.tree, top, found.size + 1) == found
    expect graph.successors.leaving_if_few(graph.tree, top, found.size) is none
  }
}
