// A tree of numbered nodes, laid out so that each subtree is one run of a list. That makes it take
// constant time to say whether one node is above another.
part proofs/tree

type SubtreeSize = u32 where it >= 1

pub type Tree {
  // The root's entry is 0, and any other node's is less than its own number.
  pub readonly parents: List<u32>,
  // The subtree of node n is order[positions[n]..positions[n] + sizes[n]], and begins with n.
  order: List<u32>,
  positions: List<u32>,
  sizes: List<SubtreeSize>,
} where 1 <= parents.size <= u32.max_value()
  claim is_laid_out(@parents, @positions, @sizes)
  claim is_inverse(@order, @positions) and @positions[0] == 0 and @sizes[0] == @parents.size

internal fn Tree.new(take parents: List<u32>) -> Tree {
  proved require is_tree(parents), parents.size <= u32.max_value()
  claim result.parents == parents

  count = parents.size

  // A node's size is complete once those with higher numbers have been added to their parents. Its
  // run goes after what its parent has so far, so at first a position is relative to the parent's.
  var sizes = List.filled(count, SubtreeSize(1)), positions = List.filled(count, u32(0))
  for node in reverse 1..count {
    invariant sizes.size == count and sizes[..node].sum() == count and positions[0] == 0
    invariant every done in node..count {
      1 <= positions[done] <= sizes[parents[done]] - sizes[done]
    }

    // An importer's check needs this for the next loop's index, since it doesn't use `is_tree`.
    invariant every done in node..count { parents[done] < count }

    invariant every b in node..count {
      every a in node..b {
        if parents[a] == parents[b] { positions[b] + sizes[b] <= positions[a] }
      }
    }

    positions[node] = sizes[parents[node]]
    sizes[parents[node]] += sizes[node]
  }

  spec offsets = positions
  for node in 1..count {
    invariant positions.size == count and positions[0] == 0 and every each in 1..count {
      positions[each] == offsets[each] + if each < node { positions[parents[each]] } else { 0 }
    }

    invariant every each in 0..node { positions[each] + sizes[each] <= count }

    positions[node] += positions[parents[node]]
  }

  proof positions_are_a_permutation(parents, positions, sizes)
  var order = List.filled(count, u32(0))
  for node in 0..count {
    invariant order.size == count and every done in 0..node { order[positions[done]] == done }

    order[positions[node]] = u32(node)
  }

  Tree { parents, order, positions, sizes }
}

// Whether `node` is `top` or is somewhere below it.
pub fn Tree.contains(self, top: Size, node: Size) -> Bool {
  require top < @parents.size, node < @parents.size
  claim result == is_under(@parents, top, node)

  proof runs_match_subtrees(@parents, @positions, @sizes, top, node)
  @positions[top] <= @positions[node] < Int(@positions[top]) + @sizes[top]
}

pub fn Tree.strictly_contains(self, top: Size, node: Size) -> Bool {
  require top < @parents.size, node < @parents.size
  claim result == is_strictly_under(@parents, top, node)

  top != node and @contains(top, node)
}

// Returns where the node is in `subtree(0)`. Its own subtree runs from there up to its `end`.
pub fn Tree.position(self, node: Size) -> Int {
  require node < @parents.size
  claim result == @start_of(node)

  @positions[node]
}

pub fn Tree.end(self, node: Size) -> Int {
  require node < @parents.size
  claim result == @end_of(node)

  Int(@positions[node]) + @sizes[node]
}

// Returns `top`, and then everything below it, with each node's own subtree in one run.
pub fn Tree.subtree(self, top: Size) -> [u32] {
  require top < @parents.size
  claim result == @order[@positions[top]..@positions[top] + @sizes[top]] by {
    run_fits(@parents, @positions, @sizes, top)
  }

  claim every node in result { node < @parents.size and is_under(@parents, top, node) } by {
    runs_match_subtrees(@parents, @positions, @sizes, top, node)
  }

  claim every node in 0..@parents.size {
    if is_under(@parents, top, node) { result.has(u32(node)) }
  } by {
    runs_match_subtrees(@parents, @positions, @sizes, top, node)
    if is_under(@parents, top, node) { prove result[@positions[node] - @positions[top]] == node }
  }

  claim result.all_distinct(node => node) by { run_fits(@parents, @positions, @sizes, top) }

  proof run_fits(@parents, @positions, @sizes, top)
  @order[@positions[top]..][..@sizes[top]]
}

pub fn Tree.children(self, parent: Size) -> List<u32> {
  require parent < @parents.size
  claim every node: u32 {
    result.has(node) == (0 < node < @parents.size and @parents[node] == parent)
  }

  claim result.all_distinct(node => node)

  var children = List<u32>(), rest = @subtree(parent)[1..]
  while rest.first() is some(child) {
    spec end = @positions[parent] + @sizes[parent]

    invariant rest.size < @sizes[parent] and rest == @order[end - rest.size..end]
    invariant every each in children { 0 < each < @parents.size and @parents[each] == parent }
    invariant children.all_distinct(node => node)
      and every each in children { @positions[each] < end - rest.size }

    // Each child's run is either done, or is wholly in the rest.
    invariant every node in 1..@parents.size {
      if @parents[node] == parent {
        children.has(u32(node)) or @positions[node] >= end - rest.size
      }
    }

    invariant every node in 1..@parents.size {
      if @parents[node] == parent and @positions[node] < end - rest.size {
        @positions[node] + @sizes[node] <= end - rest.size
      }
    }

    proof is_in_run_of_child(@parents, @positions, @sizes, parent, child)
    children.push(child)
    rest = rest[@sizes[child]..]
  }

  children
}

pub fn Tree.path_to_root(self, node: Size) -> List<u32> {
  require node < @parents.size
  claim every each in result { each < @parents.size }
  claim every top: u32 { result.has(top) == is_under(@parents, top, node) }
  claim is_descending(result)

  var at = u32(node), path: List<u32> = [at]
  while @parents[at] < at {
    invariant path.has(at) and every top: u32 {
      is_under(@parents, top, node) == (path.has(top) or is_under(@parents, top, at))
    }

    // A parent has a lower number than its child.
    invariant is_descending(path) and every each in path { each >= at }
    decreases at

    at = @parents[at]
    path.push(at)
  }

  path
}

// It climbs from both nodes, and stops when whichever is nearer gets to the answer.
pub fn Tree.nearest_common_ancestor(self, a: Size, b: Size) -> Size {
  require a < @parents.size, b < @parents.size
  claim result < @parents.size
  claim every each: Int {
    is_under(@parents, each, result)
      == (is_under(@parents, each, a) and is_under(@parents, each, b))
  } by {
    under_is_transitive(@parents, each, result, a)
  }

  var one = a, other = b
  while @parents[one] < one and not @contains(one, other) {
    // The walk hasn't passed any ancestor that the two have in common.
    invariant one < @parents.size and other < @parents.size and every each: Int {
      (is_under(@parents, each, a) and is_under(@parents, each, b))
        == (is_under(@parents, each, one) and is_under(@parents, each, other))
    }

    decreases one

    if @contains(other, one) { return other }
    one = @parents[one]
    other = @parents[other]
  }

  proof all_are_under_root(@parents, other)
  one
}

// Returns the total weight of each node's subtree. Fewer than 2^32 Ints can't overflow an i128.
pub fn Tree.subtree_totals(self, weights: [Int]) -> List<i128> {
  require weights.size == @parents.size
  claim never panics
  claim result.size == weights.size
  claim every top, total in result { total == subtree_weight(@parents, weights, top) } by {
    gathers_whole_subtree(@parents, weights, top, weights.size)
  }

  var totals = weights.map(weight => i128(weight))
  for node in reverse 1..totals.size {
    invariant every top in 0..totals.size {
      totals[top] == gathered(@parents, weights, node, top, weights.size)
    }

    prove every top in 0..totals.size {
      gathered(@parents, weights, node, top, weights.size)
        == totals[top] + if top == @parents[node] { totals[node] } else { 0 }
    } by {
      gathering_adds_child(@parents, weights, node, top, weights.size)
    }

    proof gathered_fits(@parents, weights, node, @parents[node], weights.size)
    totals[@parents[node]] += totals[node]
  }

  totals
}

pub spec fn Tree.start_of(self, node: Int) -> Int {
  opaque

  claim 0 <= result <= u32.max_value()

  @positions.get(node) else 0
}

pub spec fn Tree.end_of(self, node: Int) -> Int {
  opaque

  claim 0 <= result <= 2 * u32.max_value()

  if 0 <= node < @parents.size { @positions[node] + @sizes[node] } else { 0 }
}

// The root is 0, and every other node has a higher number than its parent.
pub spec fn is_tree(parents: [u32]) -> Bool {
  parents.size >= 1 and parents[0] == 0 and every node in 1..parents.size { parents[node] < node }
}

// Whether going from `node` to its parent, and so on, gets to `top`.
pub spec fn is_under(parents: [u32], top: Int, node: Int) -> Bool {
  decreases max(node, 0)
  claim if result { top <= node }
  claim if result and top != node { 0 <= top and node < parents.size }

  node == top
    or (0 < node < parents.size and parents[node] < node and is_under(parents, top, parents[node]))
}

pub spec fn is_descending(nodes: [u32]) -> Bool {
  every j in 0..nodes.size, i in 0..j { nodes[i] > nodes[j] }
}

pub spec fn is_strictly_under(parents: [u32], top: Int, node: Int) -> Bool {
  top != node and is_under(parents, top, node)
}

pub spec fn subtree_weight(parents: [u32], weights: [Int], top: Int) -> Int {
  opaque

  range_list(0, weights.size)
    .sum(node => if is_under(parents, top, node) { weights[node] } else { 0 })
}
