// Dominance frontiers of numbered nodes. A node's frontier has each node that it doesn't strictly
// dominate, but that has a predecessor which it does dominate.
part proofs/frontiers

import sorted { SortedMap }

import ./analysis { Analysis }
import ./chains { chain_stays_inside, chains_join, has_chain, step_is_chain }
import ./frontier_index

// Returns every node's frontier, in time proportional to the edges plus the size of the answer.
pub fn all(graph: Analysis) -> List<List<u32>> {
  claim result.size == graph.size()
  claim every top, frontier in result {
    every node: u32 { frontier.has(node) == is_in_frontier(graph, top, node) }
  }

  claim every frontier in result { frontier.all_distinct(node => node) }

  var frontiers = List.filled(graph.size(), List<u32>())
  for node in 0..graph.size() {
    invariant every frontier in frontiers { frontier.all_distinct(each => each) }
    invariant frontiers.size == graph.size()
    invariant every top, frontier in frontiers {
      every other: u32 {
        frontier.has(other) == (other < node and is_in_frontier(graph, top, other))
      }
    }

    spec before = frontiers
    sources = graph.predecessors.of(node)
    for done, source in sources {
      invariant every top, frontier in frontiers {
        frontier == before[top]
          or (frontier == before[top] + [u32(node)] and is_in_frontier(graph, top, node))
      }

      invariant every i in 0..done { is_settled(graph, frontiers, node, sources[i]) }
      invariant every top, frontier in frontiers {
        if frontier.last() == u32(node) {
          is_settled(graph, frontiers, node, graph.tree.parents[top])
        }
      }

      // Once a frontier has the node, the walk from an earlier predecessor has done the rest.
      var at = source
      while not graph.tree.strictly_contains(at, node) and frontiers[at].last() != u32(node) {
        invariant frontiers.size == graph.size()
          and at < graph.size()
          and graph.dominates(at, source)

        invariant every i in 0..done { is_settled(graph, frontiers, node, sources[i]) }
        invariant at == source or is_settled(graph, frontiers, node, source)
        invariant every top, frontier in frontiers {
          if frontier.last() == u32(node) {
            graph.tree.parents[top] == at
              or is_settled(graph, frontiers, node, graph.tree.parents[top])
          }
        }

        decreases at

        proof parent_dominates(graph, at, source)
        frontiers[at].push(u32(node))
        parent = graph.tree.parents[at]
        if parent >= at { break }  // The root is its own parent.
        at = parent
      }
    }

    prove every top, frontier in frontiers {
      if is_in_frontier(graph, top, node) { frontier.last() == u32(node) }
    } by {
      walks_miss_none(graph, frontiers, node, top)
    }
  }

  frontiers
}

// Returns one node's frontier, in logarithmic time for each node in it.
pub fn of(graph: Analysis, top: Size) -> List<u32> {
  require top < graph.size()
  claim every node: u32 { result.has(node) == is_in_frontier(graph, top, node) }
  claim result.all_distinct(node => node)

  Set.of(frontier_index.frontier(graph, top)).keys()
}

// The merge points that have been found, every node that has been queued, and those still waiting.
type Worklist {
  found: Set<u32>,
  queued: Set<u32>,
  queue: Heap<u32>,
  // The tops of the large subtrees that are done, and aren't inside another, by their positions.
  outermost: SortedMap<Int, u32>,
}

// Returns the frontiers of `starts`, the frontiers of what's in those, and so on. As in Sreedhar
// and Gao's algorithm, it skips the subtrees that it has done, so it takes about one pass at most.
// The index skips most other edges, so it also costs no more than listing the frontiers would.
// allow(slow-guard): It goes through `starts` anyway.
pub fn iterated(graph: Analysis, starts: [u32]) -> List<u32> {
  require starts.all(start => start < graph.size())
  claim every node: u32 { result.has(node) == is_merge_point(graph, starts, node) }
  claim every node in result { node < graph.size() }
  claim result.all_distinct(node => node)

  queued = Set.of(starts)
  queue = Heap.of(queued.keys(), is_higher)
  proof pigeonhole_in_range(queued.keys(), node => Int(node), 0, graph.size())
  var work = Worklist { found: Set(), queued, queue, outermost: SortedMap.new() }

  // A node has one turn at most. The highest number goes first, so its turn comes before that of
  // any node above it.
  for turn in 0..graph.size() {
    invariant work.is_sound(graph, starts) and work.queued.size <= graph.size()
    invariant turn == work.queued.size - work.queue.size
    invariant every node in work.queued {
      work.queue.items().has(node) or has_frontier_of(graph, work.found, node)
    }

    top = work.queue.pop(is_higher) else break

    // What `top` strictly dominates has higher numbers, so none of that is still waiting.
    prove every node in work.queue.items() { node <= top }
    prove every node in work.queued {
      node == top or work.queue.items().has(node) or has_frontier_of(graph, work.found, node)
    }

    spec before = work.found
    work.add_frontier(graph, top, proof_only(starts))
    prove every node in work.queued {
      if has_frontier_of(graph, before, node) { has_frontier_of(graph, work.found, node) }
    }

    proof pigeonhole_in_range(work.queued.keys(), node => Int(node), 0, graph.size())
  }

  proof closed_is_complete(graph, starts, work.found)
  work.found.keys()
}

// Adds the frontier of `top` to what's found, and queues those of its nodes that haven't been yet.
fn Worklist.add_frontier(edit self, graph: Analysis, top: u32, starts: ProofOnly<List<u32>>) {
  proved require @queued.has(top), @is_sound(graph, starts)
  proved require every node in @queued {
    if graph.strictly_dominates(top, node) { has_frontier_of(graph, @found, node) }
  }

  claim @is_sound(graph, starts) and @follows(old self, graph, top)
  claim has_frontier_of(graph, @found, top)

  // These have had their turns, which found every edge that leaves their subtrees.
  skipped: List<u32> = if frontier_index.is_small(graph, top) {
    []
  } else {
    cover(graph, top, edit @outermost, proof_only(@queued))
  }

  targets = frontier_index.frontier(graph, top, skipped)
  for done, target in targets {
    invariant @is_sound(graph, starts) and @follows(old self, graph, top)
    invariant every i in 0..done { @found.has(targets[i]) }

    proof frontier_has_merge_points(graph, starts, top, target)
    @found.add(target)
    if @queued.add(target) { @queue.push(target, is_higher) }
  }
}

// Puts `top` in the place of the nodes that are below it, and returns those in the tree's order.
fn cover(
  graph: Analysis,
  top: u32,
  edit outermost: SortedMap<Int, u32>,
  queued: ProofOnly<Set<u32>>,
) -> List<u32> {
  proved require top < graph.size(), queued.has(top), are_placed(graph, outermost, queued)
  claim are_placed(graph, outermost, queued)
  claim every node in result {
    node < graph.size() and queued.has(node) and graph.strictly_dominates(top, node)
  } by {
    graph.tree.run_is_subtree(top, node)
  }

  position = graph.tree.position(top)
  below = outermost.iter().greater_than(position).less_than(graph.tree.end(top))
  covered = below.map((_, node) => node)
  prove every node in covered {
    node < graph.size()
      and queued.has(node)
      and position < graph.tree.start_of(node) < graph.tree.end_of(top)
  }

  for node in covered {
    invariant are_placed(graph, outermost, queued)

    _ = outermost.remove(graph.tree.position(node))
  }

  _ = outermost.put(position, top)
  covered
}

fn is_higher(a: u32, b: u32) -> Bool { a > b }

pub spec fn is_in_frontier(graph: Analysis, top: Int, node: Int) -> Bool {
  opaque

  claim if result { 0 <= top < graph.size() and 0 <= node < graph.size() }

  not graph.strictly_dominates(top, node) and any source in 0..graph.size() {
    graph.has_edge(source, node) and graph.dominates(top, source)
  }
}

// Whether going from one of `starts` to a node in its frontier, once or more, gets to `node`.
pub spec fn is_merge_point(graph: Analysis, starts: [u32], node: u32) -> Bool {
  opaque

  any start in starts { has_frontier_chain(graph, start, node) }
}

pub spec fn has_frontier_chain(graph: Analysis, start: u32, end: u32) -> Bool {
  has_chain((a, b) => is_in_frontier(graph, a, b), start, end)
}
