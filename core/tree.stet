// A tree of numbered nodes, laid out so that each subtree is one run of a list. That makes it take
// constant time to say whether one node is above another.
part proofs/tree

pub type Tree {
  // The root's entry is 0.
  pub readonly parents: List<u32>,
  // The subtree of node n is order[positions[n]..positions[n] + sizes[n]], and begins with n.
  order: List<u32>,
  positions: List<u32>,
  sizes: List<u32>,
}
  claim is_laid_out(@parents, @positions, @sizes)

internal fn Tree.new(take parents: List<u32>) -> Tree {
  proved require is_tree(parents)
  claim result.parents == parents

  count = parents.size

  // A node's size is complete once those with higher numbers have been added to their parents. Its
  // run goes after what its parent has so far, so at first a position is relative to the parent's.
  var sizes = List.filled(count, u32(1)), positions = List.filled(count, u32(0))
  for node in reverse 1..count {
    invariant every done in node..count {
      1 <= positions[done] <= sizes[parents[done]] - sizes[done]
    }

    invariant every b in node..count {
      every a in node..b {
        if parents[a] == parents[b] { positions[b] + sizes[b] <= positions[a] }
      }
    }

    positions[node] = sizes[parents[node]]
    sizes[parents[node]] += sizes[node]
  }

  var order = List.filled(count, u32(0))
  spec offsets = positions
  for node in 1..count {
    invariant positions.size == count and every each in 1..count {
      positions[each] == offsets[each] + if each < node { positions[parents[each]] } else { 0 }
    }

    positions[node] += positions[parents[node]]
    order[positions[node]] = u32(node)
  }

  Tree { parents, order, positions, sizes }
}

// Whether `node` is `top` or is somewhere below it.
pub fn Tree.contains(self, top: Size, node: Size) -> Bool {
  require top < @parents.size, node < @parents.size
  claim result == is_under(@parents, top, node)

  proof runs_match_subtrees(@parents, @positions, @sizes, top, node)
  @positions[top] <= @positions[node] < Int(@positions[top]) + @sizes[top]
}

pub fn Tree.strictly_contains(self, top: Size, node: Size) -> Bool {
  top != node and @contains(top, node)
}

// Returns `top`, and then everything below it, with each node's own subtree in one run.
pub fn Tree.subtree(self, top: Size) -> [u32] { @order[@positions[top]..][..@sizes[top]] }

pub fn Tree.children(self, parent: Size) -> List<u32> {
  var children = List<u32>(), rest = @subtree(parent)[1..]
  while rest.first() is some(child) {
    children.push(child)
    rest = rest[@sizes[child]..]
  }

  children
}

pub fn Tree.path_to_root(self, node: Size) -> List<u32> {
  var at = u32(node), path: List<u32> = [at]
  while at != 0 {
    at = @parents[at]
    path.push(at)
  }

  path
}

pub fn Tree.nearest_common_ancestor(self, a: Size, b: Size) -> Size {
  var top = a
  while not @contains(top, b) { top = @parents[top] }
  top
}

// Returns the total weight of each node's subtree. Fewer than 2^32 Ints can't overflow an i128.
pub fn Tree.subtree_totals(self, weights: [Int]) -> List<i128> {
  require weights.size == @parents.size
  claim result.size == weights.size
  claim every top, total in result { total == subtree_weight(@parents, weights, top) } by {
    gathers_whole_subtree(@parents, weights, top, weights.size)
  }

  var totals = weights.map(weight => i128(weight))
  for node in reverse 1..totals.size {
    invariant every top in 0..totals.size {
      totals[top] == gathered(@parents, weights, node, top, weights.size)
    }

    prove every top in 0..totals.size {
      gathered(@parents, weights, node, top, weights.size)
        == totals[top] + if top == @parents[node] { totals[node] } else { 0 }
    } by {
      gathering_adds_child(@parents, weights, node, top, weights.size)
    }

    totals[@parents[node]] += totals[node]
  }

  totals
}

// The root is 0, and every other node has a higher number than its parent.
pub spec fn is_tree(parents: [u32]) -> Bool {
  parents.size >= 1 and parents[0] == 0 and every node in 1..parents.size { parents[node] < node }
}

// Whether going from `node` to its parent, and so on, gets to `top`.
pub spec fn is_under(parents: [u32], top: Int, node: Int) -> Bool {
  decreases max(node, 0)
  claim if result { top <= node }

  node == top
    or (0 < node < parents.size and parents[node] < node and is_under(parents, top, parents[node]))
}

pub spec fn subtree_weight(parents: [u32], weights: [Int], top: Int) -> Int {
  opaque

  range_list(0, weights.size)
    .sum(node => if is_under(parents, top, node) { weights[node] } else { 0 })
}
