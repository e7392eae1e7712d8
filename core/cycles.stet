// The cycles in a graph of numbered nodes. A back edge is one whose target dominates its source.
// Its target is a loop's header, and its source is one of that loop's latches.
import ./analysis { Analysis }

// Returns the sources of the back edges into a node. It's a header if there are any.
pub fn latches(graph: Analysis, node: Size) -> List<u32> {
  graph.predecessors.of(node).filter(source => graph.tree.contains(node, source))
}

// Returns, for each node, the header of the innermost loop that has it, other than a loop that the
// node itself is the header of.
pub fn enclosing_headers(graph: Analysis) -> List<u32?> {
  count = graph.size()
  var enclosing: List<u32?> = List.filled(count, none)

  // Inner loops have higher numbers, so they come first. Each is then merged into its header, which
  // is the only way into it, so that the loops around it don't have to walk through it again.
  var merged_into = List.filled_by(count, node => u32(node))
  for header in reverse 0..count {
    var pending = latches(graph, header)
    while pending.pop() is some(source) {
      node = representative(edit merged_into, source)
      if node == header { continue }
      merged_into[node] = u32(header)
      enclosing[node] = u32(header)
      pending.extend(graph.predecessors.of(node))
    }
  }

  enclosing
}

// Follows a node's merges to their end, and halves the path for the next time.
fn representative(edit merged_into: [u32], node: u32) -> u32 {
  var at = node
  while merged_into[at] != at {
    merged_into[at] = merged_into[merged_into[at]]
    at = merged_into[at]
  }

  at
}

// Returns the groups of nodes that are still joined in cycles once the back edges are left out. It
// uses Kosaraju's algorithm for strongly connected components.
pub fn irreducible_regions(graph: Analysis) -> List<List<u32>> {
  count = graph.size()
  var regions = List<List<u32>>(), is_placed = List.filled(count, false), component = List<u32>()

  // The first search needn't leave out back edges, since they only lead to nodes that it has seen.
  for first in reverse postorder(graph) {
    if is_placed[first] { continue }
    is_placed[first] = true
    component.clear()
    component.push(first)

    var done = 0
    while component.get(done) is some(node) {
      done += 1
      for source in graph.predecessors.of(node) {
        if is_placed[source] or graph.tree.contains(node, source) { continue }
        is_placed[source] = true
        component.push(source)
      }
    }

    if component.size > 1 { regions.push(component) }
  }

  regions
}

// A node that a search is in the middle of, and the successors that it has yet to try.
type Visit { node: u32, rest: [u32] }

// Returns the nodes in the order that a depth-first search finishes with them.
fn postorder(graph: Analysis) -> List<u32> {
  var finished = List<u32>(), is_seen = List.filled(graph.size(), false)
  var path: List<Visit> = [Visit { node: 0, rest: graph.successors.of(0) }]
  is_seen[0] = true
  while path.pop() is some(Visit { node, rest }) {
    target = rest.first() else {
      finished.push(node)
      continue
    }

    path.push(Visit { node, rest: rest[1..] })
    if not is_seen[target] {
      is_seen[target] = true
      path.push(Visit { node: target, rest: graph.successors.of(target) })
    }
  }

  finished
}
