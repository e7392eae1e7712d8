// Each node's successors, laid out so that it's quick to find the edges that leave a subtree. One
// leaves if it starts in the subtree, and doesn't end below the subtree's top. Their targets are
// the top's frontier, and it takes logarithmic time to find each.
//
// The edges are packed in the tree's order of their sources, so those that start in a subtree are
// one run of slots. An edge leaves if its target's parent is before that run, and only the first
// such edge to a target matters. So an edge's key is the slot of the previous edge to its target,
// or else the last slot of the target's parent, and the edges to find are those in the run whose
// keys are before it.
//
// Only the least key of each block of slots is kept, which takes under two bytes for each edge. So
// a search reads whole blocks, and lists a target again for each other edge to it that it passes.
part proofs/successors

import ./adjacency { Adjacency, is_listed }
import ./minima { Minima }
import ./tree { Tree, is_strictly_under, is_under, under_is_transitive }

const block_size = 16

// Its methods take the tree that it was built with, and the numbers of nodes. No other module sees
// the positions or the slots.
pub type Successors { by_position: Adjacency, block_keys: Minima }

// Edge i goes from sources[i] to targets[i].
internal fn Successors.new(tree: Tree, sources: [u32], targets: [u32]) -> Successors {
  proved require sources.size == targets.size, are_edges_of(tree, sources, targets)
  claim result.is_of(tree)
  claim every source: u32, target: u32 {
    result.has(tree, source, target) == is_listed(sources, targets, source, target)
  }

  positions = sources.map(source => u32(tree.position(source)))
  by_position = Adjacency.new(tree.parents.size, positions, targets)
  proof positions_keep_edges(by_position, tree, positions, sources, targets)
  block_keys = Minima.new(least_keys(by_position, tree))
  Successors { by_position, block_keys }
}

// Returns the least key of each block.
fn least_keys(by_position: Adjacency, tree: Tree) -> List<Int> {
  proved require by_position.node_count() == tree.parents.size
  claim are_block_keys(by_position, tree, result)

  targets = by_position.neighbors
  var latest = List.filled_by(tree.parents.size, node => parent_slot(by_position, tree, node))
  var keys = List.filled(targets.size / block_size + 1, Int.max_value())
  for slot, target in targets {
    // `latest` has the key that the next edge to each target will get.
    invariant latest.size == tree.parents.size and every node, key in latest {
      key == last_slot_of_parent(by_position, tree, node)
        or (0 <= key < slot and targets[key] == node)
    }

    // A block's key is at most that of each of its edges so far.
    invariant every done in 0..slot {
      is_at_most_key(by_position, tree, keys[done / block_size], done)
    }

    block = slot / block_size
    keys[block] = min(keys[block], latest[target])
    latest[target] = slot
  }

  keys
}

// The root has no parent, and counts as having one that's before every node.
fn parent_slot(by_position: Adjacency, tree: Tree, node: Size) -> Int {
  require node < tree.parents.size, by_position.node_count() == tree.parents.size
  claim result == last_slot_of_parent(by_position, tree, node)

  if node == 0 {
    -1
  } else {
    by_position.starts[tree.position(tree.parents[node]) + 1] - 1
  }
}

internal fn Successors.edge_count(self) -> Size { @by_position.neighbors.size }

internal fn Successors.of(self, tree: Tree, source: Size) -> [u32] {
  proved require @is_of(tree), source < tree.parents.size
  claim every target in result { target < tree.parents.size and @has(tree, source, target) }
  claim every target: u32 {
    if @has(tree, source, target) { result.has(target) }
  }

  @by_position.of(tree.position(source))
}

// Whether so few edges start in the subtree that it's as quick to read them as to skip them.
internal fn Successors.are_few_under(self, tree: Tree, top: Size) -> Bool {
  proved require @is_of(tree), top < tree.parents.size

  @end_slot(tree, top) - @first_slot(tree, top) <= 2 * block_size
}

// Returns the targets of the edges that leave the subtree of `top`.
internal fn Successors.leaving(self, tree: Tree, top: Size) -> List<u32> {
  proved require @is_of(tree), top < tree.parents.size
  claim every node: u32 { result.has(node) == @leaves(tree, top, node) }

  @leaving_except(tree, top, [])
}

// The same, but it gives up, and returns none, once it has listed `limit` targets.
internal fn Successors.leaving_if_few(self, tree: Tree, top: Size, limit: Int) -> List<u32>? {
  proved require @is_of(tree), top < tree.parents.size
  claim if result is some(targets) {
    targets.size < limit and every node: u32 { targets.has(node) == @leaves(tree, top, node) }
  }

  proof @first_edges_reach_all(tree, top)
  end = @end_slot(tree, top)
  var found = List<u32>(), at = @first_slot(tree, top)
  for count in 0..limit {
    invariant found.size == count and at >= @start_of_run(tree, top)
    invariant every node in found { @leaves(tree, top, node) }
    invariant every slot in 0..at {
      if @is_first_to_leave(tree, top, slot) { found.has(@by_position.neighbors[slot]) }
    }

    next = @next_leaving(tree, top, at, end) else return found
    found.push(@by_position.neighbors[next])
    at = next + 1
  }

  none
}

// The same as `leaving`, but it skips the edges that start in the subtrees of `skipped`. That's
// quickest if they're in the tree's order, and don't overlap.
internal fn Successors.leaving_except(self, tree: Tree, top: Size, skipped: [u32]) -> List<u32> {
  proved require @is_of(tree), top < tree.parents.size
  proved require every inner in skipped {
    inner < tree.parents.size and is_under(tree.parents, top, inner)
  }

  claim every node in result { @leaves(tree, top, node) }
  claim every node: u32 {
    if @leaves(tree, top, node) { @is_covered(tree, result, skipped, node) }
  }

  var found = List<u32>(), start = @first_slot(tree, top)
  for inner in skipped {
    invariant every slot: Int {
      if slot < start and @is_first_to_leave(tree, top, slot) {
        @is_covered(tree, found, skipped, @by_position.neighbors[slot])
      }
    }

    proof @inner_edges_leave_both(tree, top, inner)
    @add_leaving(tree, top, start, @first_slot(tree, inner), edit found)
    start = @end_slot(tree, inner)
  }

  @add_leaving(tree, top, start, @end_slot(tree, top), edit found)
  proof @first_edges_reach_all(tree, top)
  found
}

// Adds the targets that come from the slots from `start` up to `end`.
fn Successors.add_leaving(
  self,
  tree: Tree,
  top: Size,
  start: Size,
  end: Size,
  edit found: List<u32>,
) {
  proved require @is_of(tree), top < tree.parents.size
  proved require start >= @start_of_run(tree, top), end <= @end_of_run(tree, top)
  proved require every node in found { @leaves(tree, top, node) }
  claim every node in found { @leaves(tree, top, node) }
  claim every node in old found { found.has(node) }
  claim every slot in start..end {
    if @is_first_to_leave(tree, top, slot) { found.has(@by_position.neighbors[slot]) }
  }

  // Each round uses up a slot at least. The count shows an importer that the loop ends.
  var at = start
  for least in start..end {
    invariant at >= least and every node in found { @leaves(tree, top, node) }
    invariant every slot in start..at {
      if @is_first_to_leave(tree, top, slot) { found.has(@by_position.neighbors[slot]) }
    }

    next = @next_leaving(tree, top, at, end) else break
    found.push(@by_position.neighbors[next])
    at = next + 1
  }
}

// Returns the slot of an edge that leaves the subtree of `top`, from `start` up to `end`. The only
// such edges that it passes over have the same target as an earlier one.
fn Successors.next_leaving(self, tree: Tree, top: Size, start: Size, end: Size) -> Size? {
  proved require @is_of(tree), top < tree.parents.size
  proved require start >= @start_of_run(tree, top), end <= @end_of_run(tree, top)
  claim if result is some(slot) {
    start <= slot < min(end, @by_position.neighbors.size)
      and @leaves(tree, top, @by_position.neighbors[slot])
  }

  claim every slot in start..(result else end) { not @is_first_to_leave(tree, top, slot) }

  proof @run_has_edges_of_subtree(tree, top)
  var at: Int = start
  while at < end {
    invariant at >= start
    invariant every slot in start..min(at, end) { not @is_first_to_leave(tree, top, slot) }
    decreases end - at

    if at % block_size == 0 {
      proof @first_edges_have_low_keys(tree, top)
      block = try @block_keys.next_below(at / block_size, @first_slot(tree, top))
      at = max(at, block * block_size)
      if at >= end { break }
    }

    if not tree.strictly_contains(top, @by_position.neighbors[at]) { return at }
    at += 1
  }

  none
}

// The edges that start in the subtree of `top` have the slots from this one up to `end_slot`.
fn Successors.first_slot(self, tree: Tree, top: Size) -> Size {
  proved require @is_of(tree), top < tree.parents.size
  claim result == @start_of_run(tree, top)

  @by_position.starts[tree.position(top)]
}

fn Successors.end_slot(self, tree: Tree, top: Size) -> Size {
  proved require @is_of(tree), top < tree.parents.size
  claim result == @end_of_run(tree, top)

  proof tree.whole_is_in_order()
  @by_position.starts[tree.end(top)]
}
