// Why comparing positions says whether one node is under another.
part of tree

// Each node's run is inside its parent's, after the parent itself, and apart from its siblings'.
spec fn is_laid_out(parents: [u32], positions: [u32], sizes: [u32]) -> Bool {
  is_tree(parents)
    and positions.size == parents.size
    and sizes.size == parents.size
    and (every size in sizes { size >= 1 })
    and (every node in 1..parents.size {
      positions[parents[node]] < positions[node]
        and positions[node] + sizes[node] <= positions[parents[node]] + sizes[parents[node]]
    })
    and every b in 1..parents.size {
      every a in 1..b {
        if parents[a] == parents[b] { positions[b] + sizes[b] <= positions[a] }
      }
    }
}

proof fn runs_nest(parents: [u32], positions: [u32], sizes: [u32], top: Int, node: Int) {
  require is_laid_out(parents, positions, sizes),
    0 <= top < node < parents.size,
    is_under(parents, top, node)
  decreases node
  claim positions[top] < positions[node]
  claim positions[node] + sizes[node] <= positions[top] + sizes[top]

  if parents[node] != top { runs_nest(parents, positions, sizes, top, parents[node]) }
}

proof fn runs_are_apart(parents: [u32], positions: [u32], sizes: [u32], a: Int, b: Int) {
  require is_laid_out(parents, positions, sizes), 0 <= a < parents.size, 0 <= b < parents.size
  require not is_under(parents, a, b), not is_under(parents, b, a)
  decreases a + b
  claim positions[a] + sizes[a] <= positions[b] or positions[b] + sizes[b] <= positions[a]

  if parents[a] > parents[b] { runs_are_apart(parents, positions, sizes, parents[a], b) }
  if parents[b] > parents[a] { runs_are_apart(parents, positions, sizes, a, parents[b]) }
}

proof fn runs_match_subtrees(parents: [u32], positions: [u32], sizes: [u32], top: Int, node: Int) {
  require is_laid_out(parents, positions, sizes)
  claim if 0 <= top < parents.size and 0 <= node < parents.size {
    is_under(parents, top, node)
      == (positions[top] <= positions[node] < positions[top] + sizes[top])
  }

  if 0 <= top < parents.size and 0 <= node < parents.size and top != node {
    if is_under(parents, top, node) {
      runs_nest(parents, positions, sizes, top, node)
    } else if is_under(parents, node, top) {
      runs_nest(parents, positions, sizes, node, top)
    } else {
      runs_are_apart(parents, positions, sizes, top, node)
    }
  }
}

// `order` has each node at its position, and nothing else.
spec fn is_inverse(order: [u32], positions: [u32]) -> Bool {
  order.size == positions.size
    and (every node, position in positions { position < order.size and order[position] == node })
    and every position, node in order { node < positions.size and positions[node] == position }
}

pub proof fn all_are_under_root(parents: [u32], node: Int) {
  require is_tree(parents), 0 <= node < parents.size
  decreases node
  claim is_under(parents, 0, node)

  if node > 0 { all_are_under_root(parents, parents[node]) }
}

pub proof fn under_is_transitive(parents: [u32], a: Int, b: Int, c: Int) {
  decreases max(c, 0)
  claim if is_under(parents, a, b) and is_under(parents, b, c) { is_under(parents, a, c) }

  if is_strictly_under(parents, b, c) { under_is_transitive(parents, a, b, parents[c]) }
}

proof fn is_in_run_of_child(parents: [u32], positions: [u32], sizes: [u32], top: Int, node: Int) {
  require is_laid_out(parents, positions, sizes), is_strictly_under(parents, top, node)
  decreases node
  claim any child in 1..parents.size {
    parents[child] == top
      and positions[child] <= positions[node] < positions[child] + sizes[child]
      and positions[node] + sizes[node] <= positions[child] + sizes[child]
  }

  if parents[node] != top {
    is_in_run_of_child(parents, positions, sizes, top, parents[node])
  }
}

proof fn run_fits(parents: [u32], positions: [u32], sizes: [u32], node: Int) {
  require is_laid_out(parents, positions, sizes), 0 <= node < parents.size
  claim positions[node] + sizes[node] <= positions[0] + sizes[0]

  all_are_under_root(parents, node)
  if node > 0 { runs_nest(parents, positions, sizes, 0, node) }
}

pub proof fn Tree.run_is_subtree(self, top: Int, node: Int) {
  require 0 <= top < @parents.size, 0 <= node < @parents.size
  claim is_under(@parents, top, node) == (@start_of(top) <= @start_of(node) < @end_of(top))

  runs_match_subtrees(@parents, @positions, @sizes, top, node)
}

// Of two nodes above a third, the earlier one is above the later.
pub proof fn Tree.ancestors_are_in_order(self, a: Int, b: Int, node: Int) {
  require 0 <= a, 0 <= b, 0 <= node < @parents.size
  require is_under(@parents, a, node), is_under(@parents, b, node)
  claim is_under(@parents, a, b) == (@start_of(a) <= @start_of(b))

  @run_is_subtree(a, node)
}

pub proof fn Tree.whole_is_in_order(self) {
  claim @subtree(0).size == @parents.size
  claim every position, node in @subtree(0) { @start_of(node) == position }
  claim every node in 0..@parents.size { @start_of(node) < @end_of(node) <= @parents.size } by {
    run_fits(@parents, @positions, @sizes, node)
  }

  claim every node in 0..@parents.size { @subtree(0)[@start_of(node)] == node }
}

// No two nodes have the same position, and there are only as many positions as nodes.
proof fn positions_are_a_permutation(parents: [u32], positions: [u32], sizes: [u32]) {
  require is_laid_out(parents, positions, sizes)
  require every position in positions { position < parents.size }
  claim positions.all_distinct(position => Int(position))
  claim every position in 0..parents.size {
    any taken in positions { taken == position }
  }

  prove every a in 0..parents.size, b in 0..a { positions[a] != positions[b] } by {
    runs_match_subtrees(parents, positions, sizes, a, b)
  }

  pigeonhole_in_range(positions, position => Int(position), 0, parents.size)
}

// Whether the weight of `node` has got to `top`, once the nodes from `first_done` up have been
// added to their parents.
spec fn has_risen(parents: [u32], first_done: Int, top: Int, node: Int) -> Bool {
  decreases max(node, 0)
  claim if result { top <= node }

  node == top
    or (max(first_done, 1) <= node < parents.size
      and parents[node] < node
      and has_risen(parents, first_done, top, parents[node]))
}

// The weight that has got to `top` from the first `count` nodes.
spec fn gathered(parents: [u32], weights: [Int], first_done: Int, top: Int, count: Int) -> Int {
  decreases max(count, 0)
  claim if first_done >= parents.size and count <= weights.size {
    result == if 0 <= top < count { weights[top] } else { 0 }
  }

  if not 0 < count <= weights.size { return 0 }
  gathered(parents, weights, first_done, top, count - 1)
    + if has_risen(parents, first_done, top, count - 1) { weights[count - 1] } else { 0 }
}

proof fn gathered_fits(parents: [u32], weights: [Int], first_done: Int, top: Int, count: Int) {
  require 0 <= count <= weights.size
  require every weight in weights { Int.min_value() <= weight <= Int.max_value() }
  decreases count
  claim count * Int.min_value()
    <= gathered(parents, weights, first_done, top, count)
    <= count * Int.max_value()

  if count > 0 { gathered_fits(parents, weights, first_done, top, count - 1) }
}

proof fn rises_through_child(parents: [u32], child: Int, top: Int, node: Int) {
  require is_tree(parents), 0 < child < parents.size
  decreases max(node, 0)
  claim Int(has_risen(parents, child, top, node))
    == Int(has_risen(parents, child + 1, top, node))
      + Int(top == parents[child] and has_risen(parents, child + 1, child, node))

  if child <= node < parents.size { rises_through_child(parents, child, top, parents[node]) }
}

proof fn gathering_adds_child(parents: [u32], weights: [Int], child: Int, top: Int, count: Int) {
  require is_tree(parents), 0 < child < parents.size, 0 <= count <= weights.size
  decreases count
  claim gathered(parents, weights, child, top, count)
    == gathered(parents, weights, child + 1, top, count)
      + if top == parents[child] { gathered(parents, weights, child + 1, child, count) } else { 0 }

  if count > 0 {
    gathering_adds_child(parents, weights, child, top, count - 1)
    rises_through_child(parents, child, top, count - 1)
  }
}

proof fn rises_all_the_way(parents: [u32], top: Int, node: Int) {
  claim has_risen(parents, 1, top, node) == is_under(parents, top, node)
}

proof fn gathers_whole_subtree(parents: [u32], weights: [Int], top: Int, count: Int) {
  require 0 <= count <= weights.size
  decreases count
  claim gathered(parents, weights, 1, top, count)
    == range_list(0, count)
      .sum(node => if is_under(parents, top, node) { weights[node] } else { 0 })

  if count > 0 {
    gathers_whole_subtree(parents, weights, top, count - 1)
    rises_all_the_way(parents, top, count - 1)
  }
}
