fn explore_table(table: [List<Int>]) -> Search<Int> { explore(0, node => table[node]) }

test "the search goes deep before it goes wide" {
  // Node 1 is a successor of the root, but the search gets to it through 2.
  search = explore_table([[1, 2], [], [1]])
  expect search.numbers.keys() == [0, 2, 1]
  expect search.parents == [0, 0, 1]
}

test "every edge is kept, even a repeat or one back to the root" {
  search = explore_table([[1, 1], [0, 1]])
  edges = search.sources.size
  expect List.filled_by(edges, i => (search.sources[i], search.targets[i])).sorted()
    == [(0, 1), (0, 1), (1, 0), (1, 1)]
}

test "each reachable node is asked for its successors once, and no other is" {
  table: List<List<Int>> = [[1, 2], [2, 0], [1], [0]]
  var asked = List<Int>()
  _ = explore(0, node => {
    asked.push(node)
    table[node]
  })

  expect asked.sorted() == [0, 1, 2]
}
