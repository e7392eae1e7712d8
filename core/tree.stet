// A tree of numbered nodes, laid out so that each subtree is one run of a list. That makes it take
// constant time to say whether one node is above another.

// The root is 0, and every other node has a higher number than its parent.
pub type Tree {
  // The root's entry is 0.
  pub readonly parents: List<u32>,
  // The subtree of node n is order[positions[n]..positions[n] + sizes[n]], and begins with n.
  order: List<u32>,
  positions: List<u32>,
  sizes: List<u32>,
}

pub fn Tree.new(take parents: List<u32>) -> Tree {
  count = parents.size

  // A node's size is complete once those with higher numbers have been added to their parents. Its
  // run goes after what its parent has so far, so at first a position is relative to the parent's.
  var sizes = List.filled(count, u32(1)), positions = List.filled(count, u32(0))
  for node in reverse 1..count {
    positions[node] = sizes[parents[node]]
    sizes[parents[node]] += sizes[node]
  }

  var order = List.filled(count, u32(0))
  for node in 1..count {
    positions[node] += positions[parents[node]]
    order[positions[node]] = u32(node)
  }

  Tree { parents, order, positions, sizes }
}

// Whether `node` is `top` or is somewhere below it.
pub fn Tree.contains(self, top: Size, node: Size) -> Bool {
  @positions[top] <= @positions[node] < Int(@positions[top]) + @sizes[top]
}

pub fn Tree.strictly_contains(self, top: Size, node: Size) -> Bool {
  top != node and @contains(top, node)
}

// Returns `top`, and then everything below it, with each node's own subtree in one run.
pub fn Tree.subtree(self, top: Size) -> [u32] { @order[@positions[top]..][..@sizes[top]] }

pub fn Tree.children(self, parent: Size) -> List<u32> {
  var children = List<u32>(), rest = @subtree(parent)[1..]
  while rest.first() is some(child) {
    children.push(child)
    rest = rest[@sizes[child]..]
  }

  children
}

pub fn Tree.path_to_root(self, node: Size) -> List<u32> {
  var at = u32(node), path: List<u32> = [at]
  while at != 0 {
    at = @parents[at]
    path.push(at)
  }

  path
}

pub fn Tree.nearest_common_ancestor(self, a: Size, b: Size) -> Size {
  var top = a
  while not @contains(top, b) { top = @parents[top] }
  top
}

// Returns the total weight of each node's subtree. Fewer than 2^32 Ints can't overflow an i128.
pub fn Tree.subtree_totals(self, weights: [Int]) -> List<i128> {
  require weights.size == @parents.size

  var totals = weights.map(weight => i128(weight))
  for node in reverse 1..totals.size { totals[@parents[node]] += totals[node] }
  totals
}
