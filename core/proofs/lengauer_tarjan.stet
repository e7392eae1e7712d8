// Why the algorithm is right.
//
// A node's dominators are those of its ancestors that nothing bypasses: no node on the way down
// from one has a semidominator above it. `is_semidominator` says what that needs of the
// semidominators, and `dominators_are_not_bypassed` and `dominates_if_not_bypassed` are the two
// directions.
part of lengauer_tarjan

// `is_ancestor`, but hidden from the prover, which mostly needs just the two lemmas below.
spec fn is_above(parents: [u32], a: Int, b: Int) -> Bool {
  opaque

  claim if result { 0 <= a <= b < parents.size }
  claim if a == b and 0 <= a < parents.size { result }

  is_ancestor(parents, a, b)
}

proof fn above_is_transitive(parents: [u32], a: Int, b: Int, c: Int) {
  about is_above(parents, a, b), is_above(parents, b, c)
  claim if is_above(parents, a, b) and is_above(parents, b, c) { is_above(parents, a, c) }
}

proof fn ancestors_are_in_line(parents: [u32], a: Int, b: Int, c: Int) {
  about is_above(parents, a, c), is_above(parents, b, c)
  claim if is_above(parents, a, c) and a <= b <= c { is_above(parents, a, b) }
}

// All that the proof needs of a semidominator: it's an ancestor, nothing between the two dominates
// the node, and no edge into the node offers a lower one.
spec fn is_semidominator(
  parents: [u32],
  predecessors: Adjacency,
  semis: [u32],
  node: Int,
  semi: Int,
) -> Bool {
  opaque

  semis.size == parents.size
    and semi < node
    and is_above(parents, semi, node)
    and (every a in semi + 1..node { not dominates(predecessors, a, node) })
    and every source in 0..parents.size {
      if predecessors.has(node, source) { bounds(parents, semis, node, source, semi) }
    }
}

// Whether `semi` is as low as anything that an edge from `source` to `node` offers.
spec fn bounds(parents: [u32], semis: [u32], node: Int, source: Int, semi: Int) -> Bool {
  opaque

  semi <= source and none_lower(parents, semis, node, source, semi)
}

// No ancestor of `bottom` whose number is over `top` has a semidominator under `least`.
spec fn none_lower(parents: [u32], semis: [u32], top: Int, bottom: Int, least: Int) -> Bool {
  opaque

  every node in 0..semis.size {
    if node > top and is_above(parents, node, bottom) { semis[node] >= least }
  }
}

// Each node over `limit` has its semidominator.
spec fn is_solved(parents: [u32], predecessors: Adjacency, semis: [u32], limit: Int) -> Bool {
  opaque

  semis.size == parents.size and every node in 0..parents.size {
    if node > limit {
      is_semidominator(parents, predecessors, semis, node, semis[node])
    }
  }
}

// Of the ancestors of `bottom` that are over `top`, `best` has the least semidominator.
spec fn is_best(parents: [u32], semis: [u32], top: Int, bottom: Int, best: Candidate) -> Bool {
  top < best.node < semis.size
    and is_above(parents, best.node, bottom)
    and best.semidominator == semis[best.node]
    and none_lower(parents, semis, top, bottom, best.semidominator)
}

// The link leads up the tree, and skips no node that isn't linked yet.
spec fn is_link(parents: [u32], semis: [u32], limit: Int, node: Int, link: Link) -> Bool {
  opaque

  is_above(parents, link.ancestor, node)
    and is_best(parents, semis, link.ancestor, node, link.best)
    and skips_none(parents, limit, link.ancestor, node)
}

spec fn skips_none(parents: [u32], limit: Int, top: Int, bottom: Int) -> Bool {
  every node in top + 1..=limit { not is_above(parents, node, bottom) }
}

spec fn are_links(parents: [u32], semis: [u32], limit: Int, links: [Link]) -> Bool {
  links.size == parents.size and semis.size == parents.size and every node, link in links {
    if node > limit { is_link(parents, semis, limit, node, link) }
  }
}

proof fn stretches_join(
  parents: [u32],
  semis: [u32],
  top: Int,
  middle: Int,
  bottom: Int,
  upper: Int,
  lower: Int,
) {
  require none_lower(parents, semis, top, middle, upper),
    none_lower(parents, semis, middle, bottom, lower)
  require is_above(parents, middle, bottom)
  claim none_lower(parents, semis, top, bottom, min(upper, lower))
}

proof fn lower_bounds_too(
  parents: [u32],
  semis: [u32],
  node: Int,
  source: Int,
  semi: Int,
  lower: Int,
) {
  about bounds(parents, semis, node, source, semi), bounds(parents, semis, node, source, lower)
  claim if bounds(parents, semis, node, source, semi) and lower <= semi {
    bounds(parents, semis, node, source, lower)
  }
}

proof fn links_join(parents: [u32], semis: [u32], limit: Int, node: Int, lower: Link, upper: Link) {
  require is_link(parents, semis, limit, node, lower),
    is_link(parents, semis, limit, lower.ancestor, upper)
  claim is_link(parents, semis, limit, node, Link {
    ancestor: upper.ancestor,
    best: better(lower.best, upper.best),
  })
}

proof fn dominates_on_the_way(
  parents: [u32],
  predecessors: Adjacency,
  a: Int,
  middle: Int,
  node: Int,
) {
  require is_search_tree(parents, predecessors), dominates(predecessors, a, node)
  require a <= middle, is_above(parents, middle, node)
  decreases node
  claim dominates(predecessors, a, middle)

  if middle < node {
    dominates_predecessor(predecessors, a, node, parents[node])
    dominates_on_the_way(parents, predecessors, a, middle, parents[node])
  }
}

proof fn dominators_are_above(parents: [u32], predecessors: Adjacency, a: Int, node: Int) {
  require is_search_tree(parents, predecessors),
    dominates(predecessors, a, node),
    0 <= node < parents.size
  decreases node
  claim is_above(parents, a, node)

  if node == 0 {
    only_root_dominates_root(predecessors, a)
  } else if a != node {
    dominates_predecessor(predecessors, a, node, parents[node])
    dominators_are_above(parents, predecessors, a, parents[node])
  }
}

// What an edge offers as a semidominator is an ancestor, and there's a way down from it that
// avoids every node in between.
spec fn is_offer(parents: [u32], predecessors: Adjacency, node: Int, offer: Int) -> Bool {
  opaque

  offer >= node
    or (is_above(parents, offer, node)
      and every a in offer + 1..node { not dominates(predecessors, a, node) })
}

proof fn lower_source_is_offer(parents: [u32], predecessors: Adjacency, node: Int, source: Int) {
  require is_search_tree(parents, predecessors), 0 <= node < parents.size
  require predecessors.has(node, source), 0 <= source <= node
  claim is_offer(parents, predecessors, node, source)

  prove every a in source + 1..node { not dominates(predecessors, a, node) } by {
    dominates_predecessor(predecessors, a, node, source)
    dominators_are_above(parents, predecessors, a, source)
  }
}

proof fn best_is_offer(
  parents: [u32],
  predecessors: Adjacency,
  semis: [u32],
  node: Int,
  source: Int,
  best: Candidate,
) {
  require is_search_tree(parents, predecessors),
    is_solved(parents, predecessors, semis, node),
    node >= 0
  require predecessors.has(node, source), is_best(parents, semis, node, source, best)
  claim is_offer(parents, predecessors, node, best.semidominator)
  claim bounds(parents, semis, node, source, best.semidominator)

  if best.semidominator < node {
    prove every a in best.semidominator + 1..node { not dominates(predecessors, a, node) } by {
      dominates_predecessor(predecessors, a, node, source)
      dominates_on_the_way(parents, predecessors, a, best.node, source)
    }
  }
}

spec fn is_not_bypassed(parents: [u32], semis: [u32], a: Int, node: Int) -> Bool {
  is_above(parents, a, node) and none_lower(parents, semis, a, node, a)
}

proof fn dominators_are_not_bypassed(
  parents: [u32],
  predecessors: Adjacency,
  semis: [u32],
  a: Int,
  node: Int,
) {
  require is_search_tree(parents, predecessors), is_solved(parents, predecessors, semis, 0)
  require 0 <= node < parents.size, dominates(predecessors, a, node)
  claim is_not_bypassed(parents, semis, a, node)

  dominators_are_above(parents, predecessors, a, node)
  prove every middle in 0..semis.size {
    if middle > a and is_above(parents, middle, node) { semis[middle] >= a }
  } by {
    dominates_on_the_way(parents, predecessors, a, middle, node)
  }
}

// Going up from `source` through the nodes over `node` never gets above `a`.
proof fn stays_below(
  parents: [u32],
  predecessors: Adjacency,
  semis: [u32],
  a: Int,
  node: Int,
  source: Int,
) {
  require is_search_tree(parents, predecessors), is_solved(parents, predecessors, semis, 0)
  require is_not_bypassed(parents, semis, a, node), a <= source < parents.size
  require none_lower(parents, semis, node, source, a)
  require source > node or is_above(parents, source, node)
  decreases source
  claim is_not_bypassed(parents, semis, a, source)

  if source > node {
    parent = parents[source]
    prove is_semidominator(parents, predecessors, semis, source, semis[source])
    stays_below(parents, predecessors, semis, a, node, parent)
  }
}

proof fn predecessor_is_not_bypassed(
  parents: [u32],
  predecessors: Adjacency,
  semis: [u32],
  a: Int,
  node: Int,
  source: Int,
) {
  require is_search_tree(parents, predecessors), is_solved(parents, predecessors, semis, 0)
  require is_not_bypassed(parents, semis, a, node), a != node, predecessors.has(node, source)
  claim is_not_bypassed(parents, semis, a, source)

  prove bounds(parents, semis, node, source, semis[node])

  stays_below(parents, predecessors, semis, a, node, source)
}

proof fn path_passes(
  parents: [u32],
  predecessors: Adjacency,
  semis: [u32],
  a: Int,
  nodes: [Int],
  at: Int,
) {
  require is_search_tree(parents, predecessors), is_solved(parents, predecessors, semis, 0)
  require 0 <= at < nodes.size, is_path(predecessors, nodes, nodes[nodes.size - 1])
  require is_not_bypassed(parents, semis, a, nodes[at])
  decreases at
  claim nodes.has(a)

  if nodes[at] != a and at > 0 {
    predecessor_is_not_bypassed(parents, predecessors, semis, a, nodes[at], nodes[at - 1])
    path_passes(parents, predecessors, semis, a, nodes, at - 1)
  }
}

proof fn dominates_if_not_bypassed(
  parents: [u32],
  predecessors: Adjacency,
  semis: [u32],
  a: Int,
  node: Int,
) {
  require is_search_tree(parents, predecessors), is_solved(parents, predecessors, semis, 0)
  require is_not_bypassed(parents, semis, a, node)
  claim dominates(predecessors, a, node)

  prove every path: Path {
    if is_path(predecessors, path.nodes, node) { path.nodes.has(a) }
  } by {
    path_passes(parents, predecessors, semis, a, path.nodes, path.nodes.size - 1)
  }
}

// `dominator` is the lowest of the node's ancestors that isn't bypassed.
spec fn is_nearest(parents: [u32], semis: [u32], dominator: Int, node: Int) -> Bool {
  opaque

  dominator < node
    and is_not_bypassed(parents, semis, dominator, node)
    and every a in dominator + 1..node { not is_not_bypassed(parents, semis, a, node) }
}

spec fn is_relative(parents: [u32], semis: [u32], relative: u32, node: Int) -> Bool {
  opaque

  0 <= node < semis.size
    and relative < semis.size
    and is_best(parents, semis, semis[node], node, Candidate {
      node: relative,
      semidominator: semis[relative],
    })
}

proof fn semidominator_is_nearest(parents: [u32], semis: [u32], relative: u32, node: Int) {
  require is_relative(parents, semis, relative, node), is_above(parents, semis[node], node)
  require semis[relative] >= semis[node]
  claim is_nearest(parents, semis, semis[node], node)
}

proof fn relative_shares_nearest(
  parents: [u32],
  semis: [u32],
  relative: u32,
  dominator: Int,
  node: Int,
) {
  require is_relative(parents, semis, relative, node),
    is_nearest(parents, semis, dominator, relative)
  claim is_nearest(parents, semis, dominator, node)
}

proof fn nearest_is_immediate(
  parents: [u32],
  predecessors: Adjacency,
  semis: [u32],
  dominator: Int,
  node: Int,
) {
  require is_search_tree(parents, predecessors), is_solved(parents, predecessors, semis, 0)
  require is_nearest(parents, semis, dominator, node)
  claim is_immediate_dominator(predecessors, parents.size, dominator, node)

  prove every a in 0..parents.size {
    if a == node or dominates(predecessors, a, dominator) { dominates(predecessors, a, node) }
  } by {
    if a != node {
      dominators_are_not_bypassed(parents, predecessors, semis, a, dominator)
    }

    dominates_if_not_bypassed(parents, predecessors, semis, a, node)
  }
}

// Solving a node writes its own entry, which nothing that's known about higher numbers depends on.
proof fn solving_keeps_solved(
  parents: [u32],
  predecessors: Adjacency,
  semis: [u32],
  node: Int,
  semi: u32,
) {
  require 0 < node < semis.size, is_solved(parents, predecessors, semis, node)
  require is_semidominator(parents, predecessors, semis, node, semi)
  claim is_solved(parents, predecessors, semis.with_item_at(node, semi), node - 1)
}

proof fn solving_keeps_links(parents: [u32], semis: [u32], node: Int, semi: u32, links: [Link]) {
  require 0 < node < semis.size, are_links(parents, semis, node, links)
  claim every other in node + 1..links.size {
    is_link(parents, semis.with_item_at(node, semi), node - 1, other, links[other])
  }
}

proof fn solving_keeps_relatives(
  parents: [u32],
  semis: [u32],
  node: Int,
  semi: u32,
  relatives: [u32],
) {
  require 0 < node < semis.size, relatives.size == semis.size
  claim every other, relative in relatives {
    if semis[other] >= node and is_relative(parents, semis, relative, other) {
      is_relative(parents, semis.with_item_at(node, semi), relative, other)
    }
  }
}

proof fn parent_is_link(parents: [u32], predecessors: Adjacency, semis: [u32], node: u32) {
  require is_search_tree(parents, predecessors), 0 < node < parents.size, semis.size == parents.size
  claim is_link(parents, semis, node - 1, node, Link {
    ancestor: parents[node],
    best: Candidate { node, semidominator: semis[node] },
  })
}

// `first` is the lowest node over `after` in the bucket of `owner`, or 0 if there's none.
spec fn is_next(semis: [u32], owner: Int, after: Int, first: Int) -> Bool {
  (first == 0 or (0 <= after < first < semis.size and semis[first] == owner))
    and every node in 0..semis.size {
      if node > after and semis[node] == owner { 0 < first <= node }
    }
}
