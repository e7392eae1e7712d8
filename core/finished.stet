// The subtrees that the search for an iterated frontier has been through, so that it can skip them
// when it comes to a node above. This only saves time, so a subtree may be forgotten, and is then
// just searched again.
import ./analysis { Analysis }
import ./tree { Tree, is_under }

// The tops are in descending order of position, so those in any subtree are together. The search
// mostly goes in that order too. None of them is ever moved, since that would be quadratic.
pub type Finished { tops: List<u32> }

internal fn Finished.new() -> Finished {
  claim every node: u32 { not result.has(node) }

  Finished { tops: [] }
}

// Records that the search is about to go through the subtree of `top`. Returns the tops of the
// finished subtrees inside it, in the tree's order, without those that are inside another.
internal fn Finished.enter(edit self, graph: Analysis, top: u32) -> List<u32> {
  proved require top < graph.size(),
    every node: u32 {
      if @has(node) { node < graph.size() }
    }

  claim every node in result { (old self).has(node) and graph.dominates(top, node) }
  claim every node: u32 {
    if @has(node) { node == top or (old self).has(node) }
  }

  if graph.successors.are_few_under(graph.tree, top) { return [] }

  end = count_from(graph.tree, @tops, graph.tree.position(top))
  inside = outermost(graph.tree, top, @tops[..end])

  // `top` belongs at `end`, and stands for all from `start` on. In the middle of the list, it has
  // to take the place of one of those. If there's none, it's forgotten, and is searched once more,
  // by the next node above it. That one does have a finished subtree inside it.
  start = count_from(graph.tree, @tops[..end], graph.tree.end(top))
  if end == @tops.size {
    @tops.truncate(start)
    @tops.push(top)
  } else if start < end {
    @tops[end - 1] = top
  }

  inside
}

// Returns those of `tops` that are below `top` and below no other. None may come before `top`.
fn outermost(tree: Tree, top: u32, tops: [u32]) -> List<u32> {
  proved require top < tree.parents.size, every node in tops { node < tree.parents.size }
  claim every node in result { tops.has(node) and is_under(tree.parents, top, node) }

  var found = List<u32>(), rest = tops
  while rest.last() is some(inner) and tree.contains(top, inner) {
    invariant every node in rest { tops.has(node) }
    decreases rest.size

    found.push(inner)
    others = rest[..rest.size - 1]
    rest = others[..count_from(tree, others, tree.end(inner))]
  }

  found
}

// Returns how many of `tops` are at `position` or after it. They're the first ones.
fn count_from(tree: Tree, tops: [u32], position: Int) -> Size {
  proved require every node in tops { node < tree.parents.size }
  claim result <= tops.size

  tops.partition_point(node => tree.position(node) >= position)
}

pub spec fn Finished.has(self, node: u32) -> Bool { @tops.has(node) }
