// The Lengauer-Tarjan algorithm, in its simple form, which takes O(edges × log nodes) time.
//
// Nodes are numbered depth first, and "ancestor" means an ancestor in the search tree. A node's
// semidominator is the lowest-numbered node with a path to it that only passes through nodes with
// higher numbers than its own.
//
// The proof's lemmas and terms are in proofs/lengauer_tarjan.stet, where `semis` is the list of
// semidominators so far.
part proofs/lengauer_tarjan

import ./adjacency { Adjacency }
import ./dominance {
  Path, dominates, dominates_predecessor, is_immediate_dominator, is_path, only_root_dominates_root,
}
import ./search { is_ancestor }

// A node and its semidominator.
data Candidate { node: u32, semidominator: u32 }

// A shortcut up the search tree. Of the nodes on the way, `best` has the least semidominator. Those
// include the node that the link starts from, and not `ancestor`.
data Link { ancestor: u32, best: Candidate }

// Returns each node's immediate dominator. The root's entry is 0.
internal fn immediate_dominators(parents: [u32], predecessors: Adjacency) -> List<u32> {
  proved require is_search_tree(parents, predecessors), parents.size <= u32.max_value()
  proved require predecessors.node_count() == parents.size
  claim result.size == parents.size and result[0] == 0
  claim every node in 1..parents.size {
    is_immediate_dominator(predecessors, parents.size, result[node], node)
  }

  count = parents.size
  var semidominators = List.filled(count, u32(0))
  var links =
    List.filled(count, Link { ancestor: 0, best: Candidate { node: 0, semidominator: 0 } })

  // Each node has a bucket of the nodes that it semidominates. That's a linked list in ascending
  // order, which ends with 0, since the root is in no bucket.
  var first_in_bucket = List.filled(count, u32(0)), next_in_bucket = List.filled(count, u32(0))

  // For each node, the best candidate on the way up from it to its semidominator.
  var relatives = List.filled(count, u32(0))

  for node in reverse 0..count {
    // The nodes that are done have their semidominators and links, and are in their buckets.
    invariant is_solved(parents, predecessors, semidominators, node - 1)
      and are_links(parents, semidominators, node - 1, links)
    invariant every owner in 0..count {
      is_next(semidominators, owner, node - 1, first_in_bucket[owner])
    }

    invariant every other in node..count {
      is_next(semidominators, semidominators[other], other, next_in_bucket[other])
    }

    var previous = node, waiting = first_in_bucket[node]
    while waiting > previous {
      invariant previous >= node
      invariant waiting == 0 or (previous < waiting < count and semidominators[waiting] == node)
      invariant every other in node + 1..count {
        if semidominators[other] > node
            or (semidominators[other] == node and (waiting == 0 or other < waiting)) {
          is_relative(parents, semidominators, relatives[other], other)
        }
      }

      decreases u32.max_value() - previous

      relatives[waiting] =
        best_below(edit links, node, waiting, proof_only(parents), proof_only(semidominators)).node
      previous = waiting
      waiting = next_in_bucket[waiting]
    }

    if node == 0 { break }
    semidominator =
      find_semidominator(edit links, node, parents, predecessors, proof_only(semidominators))
    proof solving_keeps_solved(parents, predecessors, semidominators, node, semidominator)
    proof solving_keeps_links(parents, semidominators, node, semidominator, links)
    proof solving_keeps_relatives(parents, semidominators, node, semidominator, relatives)

    semidominators[node] = semidominator
    links[node] = Link {
      ancestor: parents[node],
      best: Candidate { node: u32(node), semidominator },
    }

    proof parent_is_link(parents, predecessors, semidominators, u32(node))

    next_in_bucket[node] = first_in_bucket[semidominator]
    first_in_bucket[semidominator] = u32(node)
  }

  dominators = resolve(semidominators, relatives, proof_only(parents))
  prove every node in 1..count {
    is_immediate_dominator(predecessors, count, dominators[node], node)
  } by {
    nearest_is_immediate(parents, predecessors, semidominators, dominators[node], node)
  }

  dominators
}

// Takes the least of what each edge into the node offers: its source if that has a lower number, or
// else the best semidominator on the way up from there.
fn find_semidominator(
  edit links: [Link],
  node: Size,
  parents: [u32],
  predecessors: Adjacency,
  semis: ProofOnly<List<u32>>,
) -> u32 {
  proved require 0 < node < parents.size, is_search_tree(parents, predecessors)
  proved require predecessors.node_count() == parents.size
  proved require is_solved(parents, predecessors, semis, node),
    are_links(parents, semis, node, links)
  claim are_links(parents, semis, node, links)
  claim is_semidominator(parents, predecessors, semis, node, result)

  var least = parents[node]
  proof lower_source_is_offer(parents, predecessors, node, least)
  sources = predecessors.of(node)
  for at, source in sources {
    invariant every i in 0..at { bounds(parents, semis, node, sources[i], least) }

    if source <= node {
      proof lower_source_is_offer(parents, predecessors, node, source)
      least = min(least, source)
    } else {
      best = best_below(edit links, node, source, proof_only(parents), semis)
      proof best_is_offer(parents, predecessors, semis, node, source, best)
      least = min(least, best.semidominator)
    }
  }

  least
}

// Goes up from `start` through its ancestors whose numbers are over `limit`, and returns the one
// with the least semidominator. It halves the path as it goes, which has the same time bound as the
// paper's recursive compression, and needs no stack.
fn best_below(
  edit links: [Link],
  limit: Size,
  start: u32,
  parents: ProofOnly<List<u32>>,
  semis: ProofOnly<List<u32>>,
) -> Candidate {
  proved require limit < start < links.size, are_links(parents, semis, limit, links)
  claim are_links(parents, semis, limit, links)
  claim is_best(parents, semis, limit, start, result)

  var best = links[start].best, at = start
  while at > limit {
    // `best` is the best of the nodes that the walk has passed.
    invariant none_lower(parents, semis, at, start, best.semidominator)
    invariant are_links(parents, semis, limit, links)
    invariant limit < best.node < semis.size and best.semidominator == semis[best.node]

    var link = links[at]
    if link.ancestor > limit {
      above = links[link.ancestor]
      proof links_join(parents, semis, limit, at, link, above)
      link = Link { ancestor: above.ancestor, best: better(link.best, above.best) }
      links[at] = link
    }

    proof stretches_join(
      parents, semis, link.ancestor, at, start, link.best.semidominator, best.semidominator,
    )
    best = better(best, link.best)
    at = link.followed_from(at)
  }

  best
}

// Its `require` is why a walk along the links ends.
fn Link.followed_from(self, node: u32) -> u32 {
  require @ancestor < node

  @ancestor
}

fn better(a: Candidate, b: Candidate) -> Candidate {
  if b.semidominator < a.semidominator { b } else { a }
}

// A node's immediate dominator is its semidominator, unless its relative has a lower one. Then the
// two have the same immediate dominator.
fn resolve(semidominators: [u32], relatives: [u32], parents: ProofOnly<List<u32>>) -> List<u32> {
  proved require relatives.size == semidominators.size, semidominators.size > 0
  proved require every node in 1..semidominators.size {
    is_relative(parents, semidominators, relatives[node], node)
      and is_above(parents, semidominators[node], node)
  }

  claim result.size == semidominators.size and result[0] == 0
  claim every node in 1..result.size { is_nearest(parents, semidominators, result[node], node) }

  var dominators = List.filled(semidominators.size, u32(0))
  for node in 1..semidominators.size {
    invariant every done in 1..node { is_nearest(parents, semidominators, dominators[done], done) }

    relative = relatives[node]
    is_bypassed = semidominators[relative] < semidominators[node]
    proof if is_bypassed {
      relative_shares_nearest(parents, semidominators, relative, dominators[relative], node)
    } else {
      semidominator_is_nearest(parents, semidominators, relative, node)
    }

    dominators[node] = if is_bypassed { dominators[relative] } else { semidominators[node] }
  }

  dominators
}

// The parents form a tree out of the graph's edges, and an edge to a higher number only leads down
// that tree.
pub spec fn is_search_tree(parents: [u32], predecessors: Adjacency) -> Bool {
  parents.size >= 1
    and (every node in 1..parents.size {
      parents[node] < node and predecessors.has(node, parents[node])
    })
    and every node in 0..parents.size {
      every source: u32 {
        if predecessors.has(node, source) {
          source < parents.size and (source >= node or is_above(parents, source, node))
        }
      }
    }
}
