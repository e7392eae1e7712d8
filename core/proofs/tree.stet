// Why comparing positions says whether one node is under another.
part of tree

// Each node's run is inside its parent's, after the parent itself, and apart from its siblings'.
spec fn is_laid_out(parents: [u32], positions: [u32], sizes: [u32]) -> Bool {
  is_tree(parents)
    and positions.size == parents.size
    and sizes.size == parents.size
    and (every size in sizes { size >= 1 })
    and (every node in 1..parents.size {
      positions[parents[node]] < positions[node]
        and positions[node] + sizes[node] <= positions[parents[node]] + sizes[parents[node]]
    })
    and every b in 1..parents.size {
      every a in 1..b {
        if parents[a] == parents[b] { positions[b] + sizes[b] <= positions[a] }
      }
    }
}

proof fn runs_nest(parents: [u32], positions: [u32], sizes: [u32], top: Int, node: Int) {
  require is_laid_out(parents, positions, sizes),
    0 <= top < node < parents.size,
    is_under(parents, top, node)
  decreases node
  claim positions[top] < positions[node]
  claim positions[node] + sizes[node] <= positions[top] + sizes[top]

  if parents[node] != top { runs_nest(parents, positions, sizes, top, parents[node]) }
}

proof fn all_are_under_root(parents: [u32], node: Int) {
  require is_tree(parents), 0 <= node < parents.size
  decreases node
  claim is_under(parents, 0, node)

  if node > 0 { all_are_under_root(parents, parents[node]) }
}

proof fn runs_are_apart(parents: [u32], positions: [u32], sizes: [u32], a: Int, b: Int) {
  require is_laid_out(parents, positions, sizes), 0 <= a < parents.size, 0 <= b < parents.size
  require not is_under(parents, a, b), not is_under(parents, b, a)
  decreases a + b
  claim positions[a] + sizes[a] <= positions[b] or positions[b] + sizes[b] <= positions[a]

  all_are_under_root(parents, a)
  all_are_under_root(parents, b)
  if parents[a] > parents[b] { runs_are_apart(parents, positions, sizes, parents[a], b) }
  if parents[b] > parents[a] { runs_are_apart(parents, positions, sizes, a, parents[b]) }
}

proof fn runs_match_subtrees(parents: [u32], positions: [u32], sizes: [u32], top: Int, node: Int) {
  require is_laid_out(parents, positions, sizes)
  claim if 0 <= top < parents.size and 0 <= node < parents.size {
    is_under(parents, top, node)
      == (positions[top] <= positions[node] < positions[top] + sizes[top])
  }

  if 0 <= top < parents.size and 0 <= node < parents.size and top != node {
    if is_under(parents, top, node) {
      runs_nest(parents, positions, sizes, top, node)
    } else if is_under(parents, node, top) {
      runs_nest(parents, positions, sizes, node, top)
    } else {
      runs_are_apart(parents, positions, sizes, top, node)
    }
  }
}
