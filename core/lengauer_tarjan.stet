// The Lengauer-Tarjan algorithm, in its simple form, which takes O(edges × log nodes) time.
//
// Nodes are numbered depth first, and "ancestor" means an ancestor in the search tree. A node's
// semidominator is the lowest-numbered node with a path to it that only passes through nodes with
// higher numbers than its own.
import ./adjacency { Adjacency }

// A node and its semidominator.
data Candidate { node: u32, semidominator: u32 }

// A shortcut up the search tree. Of the nodes on the way, `best` has the least semidominator. Those
// include the node that the link starts from, and not `ancestor`.
data Link { ancestor: u32, best: Candidate }

// Returns each node's immediate dominator. The root's entry is 0.
pub fn immediate_dominators(parents: [u32], predecessors: Adjacency) -> List<u32> {
  count = parents.size
  var semidominators = List.filled(count, u32(0))
  var links =
    List.filled(count, Link { ancestor: 0, best: Candidate { node: 0, semidominator: 0 } })

  // Each node has a bucket of the nodes that it semidominates. That's a linked list which ends with
  // 0, since the root is in no bucket.
  var first_in_bucket = List.filled(count, u32(0)), next_in_bucket = List.filled(count, u32(0))

  // For each node, the best candidate on the way up from it to its semidominator.
  var relatives = List.filled(count, u32(0))

  for node in reverse 0..count {
    var waiting = first_in_bucket[node]
    while waiting != 0 {
      relatives[waiting] = best_below(edit links, node, waiting).node
      waiting = next_in_bucket[waiting]
    }

    if node == 0 { break }
    semidominator = find_semidominator(edit links, node, parents[node], predecessors.of(node))
    semidominators[node] = semidominator
    links[node] = Link {
      ancestor: parents[node],
      best: Candidate { node: u32(node), semidominator },
    }

    next_in_bucket[node] = first_in_bucket[semidominator]
    first_in_bucket[semidominator] = u32(node)
  }

  resolve(semidominators, relatives)
}

fn find_semidominator(edit links: [Link], node: Size, parent: u32, predecessors: [u32]) -> u32 {
  var least = parent
  for source in predecessors {
    candidate = if source <= node {
      source
    } else {
      best_below(edit links, node, source).semidominator
    }

    least = min(least, candidate)
  }

  least
}

// Goes up from `start` through its ancestors whose numbers are over `limit`, and returns the one
// with the least semidominator. It halves the path as it goes, which has the same time bound as the
// paper's recursive compression, and needs no stack.
fn best_below(edit links: [Link], limit: Size, start: u32) -> Candidate {
  var best = links[start].best, at = start
  while at > limit {
    var link = links[at]
    if link.ancestor > limit {
      above = links[link.ancestor]
      link = Link { ancestor: above.ancestor, best: better(link.best, above.best) }
      links[at] = link
    }

    best = better(best, link.best)
    at = link.ancestor
  }

  best
}

fn better(a: Candidate, b: Candidate) -> Candidate {
  if b.semidominator < a.semidominator { b } else { a }
}

// A node's immediate dominator is its semidominator, unless its relative has a lower one. Then the
// two have the same immediate dominator.
fn resolve(semidominators: [u32], relatives: [u32]) -> List<u32> {
  var dominators = List.filled(semidominators.size, u32(0))
  for node in 1..semidominators.size {
    relative = relatives[node]
    is_bypassed = semidominators[relative] < semidominators[node]
    dominators[node] = if is_bypassed { dominators[relative] } else { semidominators[node] }
  }

  dominators
}
