// Finds the edges that leave a subtree, in logarithmic time for each node in its top's frontier.
// The index takes less than two bytes for each edge, where the frontiers can be quadratic.
//
// An edge's slot is its place in the packed successors, where those that start in a subtree are one
// run. An edge leaves the subtree if its target's parent is before that run, and only the first
// such edge to a target matters. So an edge's key is the slot of the previous edge to its target,
// or else the last slot of the target's parent, and the frontier comes from the edges in the run
// whose keys are before it. The index keeps just the least key of each block of slots.
part proofs/frontier_index

import ./adjacency { Adjacency }
import ./analysis { Analysis }
import ./frontiers { is_in_frontier }
import ./minima { Minima }
import ./tree { Tree }

const block_size = 16

pub type FrontierIndex { keys: Minima }

internal fn FrontierIndex.new(successors: Adjacency, tree: Tree) -> FrontierIndex {
  proved require successors.node_count() == tree.parents.size
  claim result.is_of(successors, tree)

  targets = successors.neighbors
  var latest = List.filled_by(tree.parents.size, node => parent_slot(successors, tree, node))
  var keys = List.filled(targets.size / block_size + 1, Int.max_value())
  for slot, target in targets {
    // `latest` has the key that the next edge to each target will get.
    invariant latest.size == tree.parents.size and every node, key in latest {
      key == last_slot_of_parent(successors, tree, node)
        or (0 <= key < slot and targets[key] == node)
    }

    invariant every done in 0..slot {
      is_at_most_key(successors, tree, keys[done / block_size], done)
    }

    block = slot / block_size
    keys[block] = min(keys[block], latest[target])
    latest[target] = slot
  }

  FrontierIndex { keys: Minima.new(keys) }
}

// The root has no parent, and counts as having one that's before every node.
fn parent_slot(successors: Adjacency, tree: Tree, node: Size) -> Int {
  require node < tree.parents.size, successors.node_count() == tree.parents.size
  claim result == last_slot_of_parent(successors, tree, node)

  if node == 0 { -1 } else { successors.starts[tree.position(tree.parents[node]) + 1] - 1 }
}

// The edges that start in the subtree of `top` have the slots from this one up to `end_slot`.
fn first_slot(graph: Analysis, top: Size) -> Size {
  require top < graph.size()
  claim result == start_of_run(graph, top)

  graph.successors.starts[graph.tree.position(top)]
}

fn end_slot(graph: Analysis, top: Size) -> Size {
  require top < graph.size()
  claim result == end_of_run(graph, top)

  proof graph.tree.whole_is_in_order()
  graph.successors.starts[graph.tree.end(top)]
}

// Whether the subtree has so few edges that it isn't worth skipping.
internal fn is_small(graph: Analysis, top: Size) -> Bool {
  proved require top < graph.size()

  end_slot(graph, top) - first_slot(graph, top) <= 2 * block_size
}

// Returns the frontier of `top`, in which a node may be repeated a few times. It leaves out the
// edges from the subtrees of `skipped`, which is quickest if they're in order and don't overlap.
// It stops if the list gets to `limit` items.
internal fn frontier(
  graph: Analysis,
  top: Size,
  skipped: [u32] = [],
  limit: Int = Int.max_value(),
) -> List<u32> {
  proved require top < graph.size()
  proved require every inner in skipped { inner < graph.size() and graph.dominates(top, inner) }
  claim every node in result { is_in_frontier(graph, top, node) }
  claim every node: u32 {
    if result.size < limit and is_in_frontier(graph, top, node) {
      is_covered(graph, result, skipped, node)
    }
  }

  var found = List<u32>(), start = first_slot(graph, top)
  for inner in skipped {
    invariant start >= start_of_run(graph, top)
    invariant every node in found { is_in_frontier(graph, top, node) }
    invariant every slot: Int {
      if found.size < limit and slot < start and is_first_exit(graph, top, slot) {
        is_covered(graph, found, skipped, graph.successors.neighbors[slot])
      }
    }

    proof inner_frontier_covers(graph, top, inner)
    add_exits(graph, top, start, first_slot(graph, inner), limit, edit found)
    start = end_slot(graph, inner)
  }

  add_exits(graph, top, start, end_slot(graph, top), limit, edit found)
  proof first_exits_give_frontier(graph, top)
  found
}

// Adds the part of that frontier that comes from the slots from `start` up to `end`.
fn add_exits(
  graph: Analysis,
  top: Size,
  start: Size,
  end: Size,
  limit: Int,
  edit found: List<u32>,
) {
  proved require top < graph.size(), start >= start_of_run(graph, top)
  proved require end <= end_of_run(graph, top)
  proved require every node in found { is_in_frontier(graph, top, node) }
  claim every node in found { is_in_frontier(graph, top, node) }
  claim found.size >= (old found).size and every node in old found { found.has(node) }
  claim every slot in start..end {
    if found.size < limit and is_first_exit(graph, top, slot) {
      found.has(graph.successors.neighbors[slot])
    }
  }

  proof run_has_edges_of_subtree(graph, top)
  run_start = first_slot(graph, top)
  var at: Int = start
  while at < end and found.size < limit {
    invariant at >= start and every node in found { is_in_frontier(graph, top, node) }
    invariant found.size >= (old found).size and every node in old found { found.has(node) }
    invariant every slot in start..min(at, end) {
      if is_first_exit(graph, top, slot) { found.has(graph.successors.neighbors[slot]) }
    }

    decreases end - at

    if at % block_size == 0 {
      proof graph.index.first_exits_have_low_keys(graph, top)
      block = graph.index.keys.next_below(at / block_size, run_start) else break
      at = max(at, block * block_size)
      if at >= end { break }
    }

    target = graph.successors.neighbors[at]
    if not graph.tree.strictly_contains(top, target) { found.push(target) }
    at += 1
  }
}
