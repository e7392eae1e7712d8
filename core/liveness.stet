// The paths along which nothing writes a variable. This module is only for proofs.
import ./accesses { Usage }
import ./analysis { Analysis }
import ./chains { chain_starts_inside, chain_stays_inside, chains_join, has_chain, step_is_chain }

// Whether there's an edge from `source` to `target`, and `source` doesn't write the variable.
pub spec fn is_clear_edge(graph: Analysis, usage: Usage, source: u32, target: u32) -> Bool {
  graph.has_edge(source, target) and not usage.last_writes.has(source)
}

// Whether some path from the start of one node to the start of another has no write.
pub spec fn has_clear_path(graph: Analysis, usage: Usage, start: u32, end: u32) -> Bool {
  opaque

  start == end or has_chain((a, b) => is_clear_edge(graph, usage, a, b), start, end)
}

// Whether some path from the node's start gets to a read before any write.
pub spec fn is_live(graph: Analysis, usage: Usage, node: u32) -> Bool {
  opaque

  any reader: u32 {
    usage.reads_early(reader) and has_clear_path(graph, usage, node, reader)
  }
}

pub proof fn clear_path_grows(graph: Analysis, usage: Usage, start: u32, source: u32, target: u32) {
  require has_clear_path(graph, usage, start, source), is_clear_edge(graph, usage, source, target)
  claim has_clear_path(graph, usage, start, target)

  step_is_chain((a, b) => is_clear_edge(graph, usage, a, b), source, target)
  chains_join((a, b) => is_clear_edge(graph, usage, a, b), start, source, target)
}

pub proof fn readers_are_live(graph: Analysis, usage: Usage, node: u32) {
  claim if usage.reads_early(node) { is_live(graph, usage, node) }
}

pub proof fn liveness_goes_back(graph: Analysis, usage: Usage, source: u32, target: u32) {
  claim if is_clear_edge(graph, usage, source, target) and is_live(graph, usage, target) {
    is_live(graph, usage, source)
  }

  prove every reader: u32 {
    if is_clear_edge(graph, usage, source, target)
        and has_clear_path(graph, usage, target, reader) {
      has_clear_path(graph, usage, source, reader)
    }
  } by {
    step_is_chain((a, b) => is_clear_edge(graph, usage, a, b), source, target)
    chains_join((a, b) => is_clear_edge(graph, usage, a, b), source, target, reader)
  }
}

// What's true of the readers, and goes backwards along clear edges, is true of every live node.
pub proof fn live_are_inside(graph: Analysis, usage: Usage, is_inside: fn(u32) -> Bool) {
  require every reader: u32 {
    if usage.reads_early(reader) { is_inside(reader) }
  }

  require every a: u32, b: u32 {
    if is_clear_edge(graph, usage, a, b) and is_inside(b) { is_inside(a) }
  }

  claim every node: u32 {
    if is_live(graph, usage, node) { is_inside(node) }
  } by {
    prove every reader: u32 {
      if usage.reads_early(reader) and has_clear_path(graph, usage, node, reader) {
        is_inside(node)
      }
    } by {
      chain_starts_inside((a, b) => is_clear_edge(graph, usage, a, b), is_inside, node, reader)
    }
  }
}

// What's true of the root, and goes forwards along clear edges, is true wherever those lead.
pub proof fn unset_are_inside(graph: Analysis, usage: Usage, is_inside: fn(u32) -> Bool) {
  require is_inside(0),
    every a: u32, b: u32 {
      if is_clear_edge(graph, usage, a, b) and is_inside(a) { is_inside(b) }
    }

  claim every node: u32 {
    if has_clear_path(graph, usage, 0, node) { is_inside(node) }
  } by {
    chain_stays_inside((a, b) => is_clear_edge(graph, usage, a, b), is_inside, u32(0), node)
  }
}
