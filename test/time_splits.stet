// Times `split_edges`.
import dominators { Split }
import ./shapes { tree_of }
import ./timing { check, chosen_size, run_shape }

// The first half of a chain returns early, and each of those edges is split. It's quadratic if a
// split looks through the exit's predecessors, or updates the tree by itself.
fn splits_of_early_returns(size: Int) {
  half = size / 2
  edges = List<List<Int>>.filled_by(size + 1, node => {
    if node == size { [] } else if node < half { [node + 1, size] } else { [node + 1] }
  })

  splits = List.filled_by(half, k => Split { source: k, target: size, node: 2 * size + k })
  tree = tree_of(edges).split_edges(splits)
  check("nodes", tree.nodes().size == size + 1 + half)
  for k in 0..half {
    check("new node's parent", tree.immediate_dominator(2 * size + k) == k)
  }

  check("exit's parent", tree.immediate_dominator(size) == 0)
}

// Every arm of one branch is split, and moves under its new node. It's quadratic if a split looks
// through the branch's successors.
fn splits_of_a_switch(size: Int) {
  edges = List<List<Int>>.filled_by(size, node => {
    if node == 0 { List.filled_by(size - 1, arm => arm + 1) } else { [] }
  })

  splits = edges[0].map(arm => Split { source: 0, target: arm, node: size + arm })
  tree = tree_of(edges).split_edges(splits)
  for arm in 1..size {
    check("dominators", tree.dominators(arm) == [arm, size + arm, 0])
  }
}

fn main() {
  size = chosen_size()
  run_shape("splits of early returns", size, splits_of_early_returns)
  run_shape("splits of a switch", size, splits_of_a_switch)
}
