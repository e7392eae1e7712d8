import ./analysis
import ./frontiers
import ./search

type Node = Int where 0 <= it < 12

test "gives each frontier, with no node twice" (edges: List<(Node, Node)>) {
  graph = analysis.analyze(search.explore(0, node => {
    edges.filter(edge => edge.0 == node).map(edge => Int(edge.1))
  }))

  index = FrontierIndex.new(graph)
  for top in graph.numbers() {
    expect index.frontier(graph, top).sorted() == frontiers.of(graph, top).sorted()
  }
}
