import ./analysis
import ./search

// The root has two arms, each a chain of three nodes. With so many copies of each edge, no subtree
// is too small to record. Each node's number is its name, and the arms are 1 to 3 and 4 to 6.
fn two_arms() -> Analysis {
  targets: List<List<Int>> = [[4, 1], [2], [3], [0], [5], [6], [0]]
  analysis.analyze(search.explore(0, node => targets[node].flat_map(each => List.filled(40, each))))
}

// Returns the tops of the arms, in the tree's order.
fn arms_of(graph: Analysis) -> (u32, u32) {
  if graph.tree.position(1) < graph.tree.position(4) { (1, 4) } else { (4, 1) }
}

test "a subtree is skipped by the next node above it, which then stands for it" {
  graph = two_arms()
  (first, second) = arms_of(graph)
  var finished = Finished.new()
  expect finished.enter(graph, second + 2).is_empty()
  expect finished.enter(graph, second) == [second + 2]
  expect finished.enter(graph, first + 1).is_empty()
  expect finished.enter(graph, 0) == [first + 1, second]
}

test "a subtree that comes out of order is only kept in place of one inside it" {
  graph = two_arms()
  (first, second) = arms_of(graph)
  has_one_inside = each(false, true)
  var finished = Finished.new()
  if has_one_inside { _ = finished.enter(graph, second + 2) }
  _ = finished.enter(graph, first)
  _ = finished.enter(graph, second)
  expect finished.enter(graph, 0) == if has_one_inside { [first, second] } else { [first] }
}
