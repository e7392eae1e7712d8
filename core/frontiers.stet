// Dominance frontiers of numbered nodes. A node's frontier has each node that it doesn't strictly
// dominate, but that has a predecessor which it does dominate.
part proofs/frontiers

import ./analysis { Analysis }
import ./chains { chain_stays_inside, chains_join, has_chain, step_is_chain }
import ./finished { Finished }

// Returns every node's frontier, in time proportional to the edges plus the size of the answer.
pub fn all(graph: Analysis) -> List<List<u32>> {
  claim result.size == graph.size()
  claim every top, frontier in result {
    every node: u32 { frontier.has(node) == is_in_frontier(graph, top, node) }
  }

  claim every frontier in result { frontier.all_distinct(node => node) }

  var frontiers = List.filled(graph.size(), List<u32>())
  for node in 0..graph.size() {
    invariant every frontier in frontiers { frontier.all_distinct(each => each) }
    invariant frontiers.size == graph.size()
    invariant every top, frontier in frontiers {
      every other: u32 {
        frontier.has(other) == (other < node and is_in_frontier(graph, top, other))
      }
    }

    spec before = frontiers
    sources = graph.predecessors.of(node)
    for done, source in sources {
      invariant every top, frontier in frontiers {
        frontier == before[top]
          or (frontier == before[top] + [u32(node)] and is_in_frontier(graph, top, node))
      }

      invariant every i in 0..done { is_settled(graph, frontiers, node, sources[i]) }
      invariant every top, frontier in frontiers {
        if frontier.last() == u32(node) {
          is_settled(graph, frontiers, node, graph.tree.parents[top])
        }
      }

      // Once a frontier has the node, the walk from an earlier predecessor has done the rest.
      var at = source
      while not graph.tree.strictly_contains(at, node) and frontiers[at].last() != u32(node) {
        invariant frontiers.size == graph.size()
          and at < graph.size()
          and graph.dominates(at, source)

        invariant every i in 0..done { is_settled(graph, frontiers, node, sources[i]) }
        invariant at == source or is_settled(graph, frontiers, node, source)
        invariant every top, frontier in frontiers {
          if frontier.last() == u32(node) {
            graph.tree.parents[top] == at
              or is_settled(graph, frontiers, node, graph.tree.parents[top])
          }
        }

        decreases at

        proof parent_dominates(graph, at, source)
        frontiers[at].push(u32(node))
        parent = graph.tree.parents[at]
        if parent >= at { break }  // The root is its own parent.
        at = parent
      }
    }

    prove every top, frontier in frontiers {
      if is_in_frontier(graph, top, node) { frontier.last() == u32(node) }
    } by {
      walks_miss_none(graph, frontiers, node, top)
    }
  }

  frontiers
}

// Returns one node's frontier, in logarithmic time for each node in it.
pub fn of(graph: Analysis, top: Size) -> List<u32> {
  require top < graph.size()
  claim every node: u32 { result.has(node) == is_in_frontier(graph, top, node) }
  claim result.all_distinct(node => node)

  proof edges_leave_to_frontiers(graph)
  Set.of(graph.successors.leaving(graph.tree, top)).keys()
}

// A node that's waiting for its frontier to be added, and its position in the tree.
data Turn { position: Int, node: u32 }

// The nodes that have been found, every node that has been queued, and those still waiting.
type Worklist { found: Set<u32>, queued: Set<u32>, queue: Heap<Turn> }

// Returns the frontiers of `starts`, the frontiers of what's in those, and so on. As in Sreedhar
// and Gao's algorithm, it skips the subtrees that it has done, so it takes about one pass at most.
// The search skips most other edges, so it also costs no more than listing the frontiers would.
// allow(slow-guard): It goes through `starts` anyway.
pub fn iterated(graph: Analysis, starts: [u32]) -> List<u32> {
  require starts.all(start => start < graph.size())
  claim every node: u32 { result.has(node) == is_merge_point(graph, starts, node) }
  claim every node in result { node < graph.size() }
  claim result.all_distinct(node => node)

  queued = Set.of(starts)
  turns = queued.keys().map(node => turn_of(graph, node))
  proof pigeonhole_in_range(queued.keys(), node => Int(node), 0, graph.size())
  var work = Worklist { found: Set(), queued, queue: Heap.of(turns, is_later) }
  var finished = Finished.new()

  // A node has one turn at most. The last position goes first, so its turn comes before that of any
  // node above it.
  for turn in 0..graph.size() {
    invariant work.is_sound(graph, starts) and work.queued.size <= graph.size()
    invariant turn == work.queued.size - work.queue.size
    invariant every node in work.queued {
      work.is_waiting(graph, node) or has_frontier_of(graph, work.found, node)
    }

    invariant every node: u32 {
      if finished.has(node) {
        node < graph.size() and has_frontier_of(graph, work.found, node)
      }
    }

    next = work.queue.pop(is_later) else break
    prove every node in work.queued {
      node == next.node or work.is_waiting(graph, node) or has_frontier_of(graph, work.found, node)
    }

    spec before = work.found
    skipped = finished.enter(graph, next.node)
    work.add_frontier(graph, next.node, skipped, proof_only(starts))
    prove every node: u32 {
      if has_frontier_of(graph, before, node) { has_frontier_of(graph, work.found, node) }
    }

    proof pigeonhole_in_range(work.queued.keys(), node => Int(node), 0, graph.size())
  }

  proof closed_is_complete(graph, starts, work.found)
  work.found.keys()
}

// Adds the frontier of `top` to what's found, and queues those of its nodes that haven't been yet.
// The frontiers of `skipped`, which are below it, have been added already.
fn Worklist.add_frontier(
  edit self,
  graph: Analysis,
  top: u32,
  skipped: [u32],
  starts: ProofOnly<List<u32>>,
) {
  proved require @queued.has(top), @is_sound(graph, starts)
  proved require every inner in skipped {
    inner < graph.size() and graph.dominates(top, inner) and has_frontier_of(graph, @found, inner)
  }

  claim @is_sound(graph, starts) and @follows(old self, graph)
  claim has_frontier_of(graph, @found, top)

  proof edges_leave_to_frontiers(graph)
  targets = graph.successors.leaving_except(graph.tree, top, skipped)
  for done, target in targets {
    invariant @is_sound(graph, starts) and @follows(old self, graph)
    invariant every i in 0..done { @found.has(targets[i]) }

    proof frontier_has_merge_points(graph, starts, top, target)
    @found.add(target)
    if @queued.add(target) { @queue.push(turn_of(graph, target), is_later) }
  }

  prove has_frontier_of(graph, @found, top)
}

fn turn_of(graph: Analysis, node: u32) -> Turn {
  proved require node < graph.size()
  claim result == Turn { position: graph.tree.start_of(node), node }

  Turn { position: graph.tree.position(node), node }
}

fn is_later(a: Turn, b: Turn) -> Bool { a.position > b.position }

pub spec fn is_in_frontier(graph: Analysis, top: Int, node: Int) -> Bool {
  opaque

  claim if result { 0 <= top < graph.size() and 0 <= node < graph.size() }

  not graph.strictly_dominates(top, node) and any source in 0..graph.size() {
    graph.has_edge(source, node) and graph.dominates(top, source)
  }
}

// Whether going from one of `starts` to a node in its frontier, once or more, gets to `node`.
// That's any node of the iterated frontier, whether or not a variable has a merge point there.
pub spec fn is_merge_point(graph: Analysis, starts: [u32], node: u32) -> Bool {
  opaque

  any start in starts { has_frontier_chain(graph, start, node) }
}

pub spec fn has_frontier_chain(graph: Analysis, start: u32, end: u32) -> Bool {
  has_chain((a, b) => is_in_frontier(graph, a, b), start, end)
}
