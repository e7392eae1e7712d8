// The cycles in a graph of numbered nodes. A back edge is one whose target dominates its source.
// Its target is a loop's header, and its source is one of that loop's latches.
import ./adjacency { Adjacency }
import ./tree { Tree }

// Returns the sources of the back edges into a node. It's a header if there are any.
pub fn latches(tree: Tree, predecessors: Adjacency, node: Size) -> List<u32> {
  predecessors.of(node).filter(source => tree.contains(node, source))
}

// Returns, for each node, the header of the innermost loop that has it, other than a loop that the
// node itself is the header of.
pub fn enclosing_headers(tree: Tree, predecessors: Adjacency) -> List<u32?> {
  count = tree.parents.size
  var enclosing: List<u32?> = List.filled(count, none)

  // Inner loops have higher numbers, so they come first. Each is then merged into its header, which
  // is the only way into it, so that the loops around it don't have to walk through it again.
  var merged_into = List.filled_by(count, node => u32(node))
  for header in reverse 0..count {
    var pending = latches(tree, predecessors, header)
    while pending.pop() is some(source) {
      node = representative(edit merged_into, source)
      if node == header { continue }
      merged_into[node] = u32(header)
      enclosing[node] = u32(header)
      pending.extend(predecessors.of(node))
    }
  }

  enclosing
}

// Follows a node's merges to their end, and halves the path for the next time.
fn representative(edit merged_into: [u32], node: u32) -> u32 {
  var at = node
  while merged_into[at] != at {
    merged_into[at] = merged_into[merged_into[at]]
    at = merged_into[at]
  }

  at
}
