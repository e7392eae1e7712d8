import ../analysis
import ../search
import ./accesses { Place }

type Node = u32 where it < 10

// `data_flow` only tries this way where frontiers are large, which few of its tests' graphs have.
test "finds just the live merge points, and gives up or agrees on any budget" (
  jumps: List<(Node, Node)>,
  writers: List<Node>,
  readers: List<Node>,
  budget: u8,
) {
  graph = analysis.analyze(search.explore(u32(0), node => {
    jumps.filter(jump => jump.0 == node).map(jump => u32(jump.1)) + [min(node + 1, 9)]
  }))

  ranked = RankedGraph.new(graph)
  var sites = Sites {}, live = Set<u32>()
  for node in writers { sites.last_writes[node] = 1 }

  for node in readers {
    sites.reads[Place { node: u32(node), position: 0 }] = none
    live.add(node)
  }

  for _ in graph.numbers() {
    for node in live.keys() {
      live.extend(graph.predecessors.of(node).filter(source => not sites.last_writes.has(source)))
    }
  }

  expected = Set.of(frontiers.iterated(graph, sites.last_writes.keys())).intersection(live)
  expect merge_points(ranked, sites, 10_000) == expected
  if merge_points(ranked, sites, budget) is some(found) { expect found == expected }
}
