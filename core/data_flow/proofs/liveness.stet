// The paths along which nothing writes a variable. This module is only for proofs.
import ../../analysis { Analysis }
import ../../chains {
  chain_starts_inside, chain_stays_inside, chains_join, has_chain, step_is_chain,
}
import ../../frontiers { is_merge_point }
import ../sites { Sites }

// Whether there's an edge from `source` to `target`, and `source` doesn't write the variable.
pub spec fn is_clear_edge(graph: Analysis, sites: Sites, source: u32, target: u32) -> Bool {
  graph.has_edge(source, target) and not sites.last_writes.has(source)
}

// Whether some path from the start of one node to the start of another has no write.
pub spec fn has_clear_path(graph: Analysis, sites: Sites, start: u32, end: u32) -> Bool {
  opaque

  start == end or has_chain((a, b) => is_clear_edge(graph, sites, a, b), start, end)
}

// Whether some path from the node's start gets to a read before any write.
pub spec fn is_live(graph: Analysis, sites: Sites, node: u32) -> Bool {
  opaque

  any reader: u32 {
    sites.reads_early(reader) and has_clear_path(graph, sites, node, reader)
  }
}

// Whether they're from the iterated frontier of the variable's writers, and have all of that
// frontier's live nodes.
pub spec fn are_candidates(graph: Analysis, sites: Sites, nodes: Set<u32>) -> Bool {
  opaque

  writers = sites.last_writes.keys()
  (every node in nodes { node < graph.size() and is_merge_point(graph, writers, node) })
    and every node: u32 {
      if is_merge_point(graph, writers, node) and is_live(graph, sites, node) { nodes.has(node) }
    }
}

pub proof fn clear_path_grows(graph: Analysis, sites: Sites, start: u32, source: u32, target: u32) {
  require has_clear_path(graph, sites, start, source), is_clear_edge(graph, sites, source, target)
  claim has_clear_path(graph, sites, start, target)

  step_is_chain((a, b) => is_clear_edge(graph, sites, a, b), source, target)
  chains_join((a, b) => is_clear_edge(graph, sites, a, b), start, source, target)
}

pub proof fn readers_are_live(graph: Analysis, sites: Sites, node: u32) {
  claim if sites.reads_early(node) { is_live(graph, sites, node) }
}

pub proof fn liveness_goes_back(graph: Analysis, sites: Sites, source: u32, target: u32) {
  claim if is_clear_edge(graph, sites, source, target) and is_live(graph, sites, target) {
    is_live(graph, sites, source)
  }

  prove every reader: u32 {
    if is_clear_edge(graph, sites, source, target)
        and has_clear_path(graph, sites, target, reader) {
      has_clear_path(graph, sites, source, reader)
    }
  } by {
    step_is_chain((a, b) => is_clear_edge(graph, sites, a, b), source, target)
    chains_join((a, b) => is_clear_edge(graph, sites, a, b), source, target, reader)
  }
}

// What's true of the readers, and goes backwards along clear edges, is true of every live node.
pub proof fn live_are_inside(graph: Analysis, sites: Sites, is_inside: fn(u32) -> Bool) {
  require every reader: u32 {
    if sites.reads_early(reader) { is_inside(reader) }
  }

  require every a: u32, b: u32 {
    if is_clear_edge(graph, sites, a, b) and is_inside(b) { is_inside(a) }
  }

  claim every node: u32 {
    if is_live(graph, sites, node) { is_inside(node) }
  } by {
    prove every reader: u32 {
      if sites.reads_early(reader) and has_clear_path(graph, sites, node, reader) {
        is_inside(node)
      }
    } by {
      chain_starts_inside((a, b) => is_clear_edge(graph, sites, a, b), is_inside, node, reader)
    }
  }
}

// What's true of the root, and goes forwards along clear edges, is true wherever those lead.
pub proof fn unset_are_inside(graph: Analysis, sites: Sites, is_inside: fn(u32) -> Bool) {
  require is_inside(0),
    every a: u32, b: u32 {
      if is_clear_edge(graph, sites, a, b) and is_inside(a) { is_inside(b) }
    }

  claim every node: u32 {
    if has_clear_path(graph, sites, 0, node) { is_inside(node) }
  } by {
    chain_stays_inside((a, b) => is_clear_edge(graph, sites, a, b), is_inside, u32(0), node)
  }
}
