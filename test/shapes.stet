// The graphs and trees that the tests and the scripts share. A graph is a table, in which edges[n]
// lists the successors of node n, and its root is 0.
//
// The scripts build every tree here, since `stet prove` proves the package's claims again for each
// successor function that it's given.
import dominators { DominatorTree, PostDominatorTree }

pub fn tree_of(edges: [List<Int>]) -> DominatorTree<Int> {
  DominatorTree.new(0, node => edges[node])
}

pub fn post_tree_of(edges: [List<Int>], exits: [Int]) -> PostDominatorTree<Int> {
  PostDominatorTree.new(0, exits, node => edges[node])
}

// The last node is the only exit.
pub fn post_tree_to_last(edges: [List<Int>]) -> PostDominatorTree<Int> {
  post_tree_of(edges, [edges.size - 1])
}

// Loops nested size / 2 deep: a chain, whose second half has edges back to its first.
pub fn nested_successors(size: Int, node: Int) -> List<Int> {
  var targets = List<Int>()
  if node < size - 1 { targets.push(node + 1) }
  if node >= size / 2 { targets.push(size - 1 - node) }
  targets
}

// Adds a chain of `else if`. Each link is a test, a copy of `arm` and a join of its own, in that
// order. `arm` numbers its nodes from 0, and its join is `arm.size`. An arm's iterated frontier has
// all the earlier joins, so it's quadratic to list that for each. The first join leads nowhere.
pub fn add_else_if_chain(edit edges: List<List<Int>>, count: Int, arm: [List<Int>]) {
  for link in 0..count {
    branch = edges.size
    join = branch + 1 + arm.size
    edges.push([branch + 1, if link == count - 1 { join } else { join + 1 }])
    edges.append(arm.map(targets => targets.map(node => branch + 1 + node)))
    edges.push(if link == 0 { [] } else { [branch - 1] })
  }
}

// A chain of `else if` in a loop, between an entry and an exit. Each arm is an `if`, so a link has
// six nodes. For link k, 6k + 3 and 6k + 4 are the sides of that `if`, and they meet at 6k + 5.
pub fn looping_else_if_chain(count: Int) -> List<List<Int>> {
  var edges: List<List<Int>> = [[1]]
  add_else_if_chain(edit edges, count, [[1, 2], [3], [3], [4]])
  edges[6] = [1, edges.size]
  edges.push([])
  edges
}
