// Why a scope has every live node, and every node whose frontier has one of its own.
part of scope

pub spec fn are_ranks(graph: Analysis, ranks: [Size]) -> Bool {
  ranks.size == graph.size() and every source in 0..ranks.size, target in 0..ranks.size {
    if graph.has_edge(source, target) { ranks[source] <= ranks[target] }
  }
}

// No edge leads to a lower rank, unless that's `rank` and the edge's source is waiting to be given
// it.
spec fn is_ranked_up_to(graph: Analysis, ranks: [Size], rank: Int, pending: [u32]) -> Bool {
  ranks.size == graph.size()
    and (every node in pending { node < ranks.size })
    and every source in 0..ranks.size, target in 0..ranks.size {
      if graph.has_edge(source, target) {
        ranks[source] <= ranks[target] or (ranks[target] == rank and pending.has(u32(source)))
      }
    }
}

pub spec fn Scope.is_in(self, graph: Analysis) -> Bool {
  if @writers is some(writers) { writers.is_in(graph.tree) }
}

pub spec fn Scope.is_of(self, graph: Analysis, sites: Sites) -> Bool {
  @is_in(graph)
    and if @writers is some(writers) {
      every node: u32 {
        if writers.has(node) { sites.last_writes.has(node) }
      }
    }
}

pub spec fn Scope.includes(self, graph: Analysis, ranks: [Size], node: u32) -> Bool {
  opaque

  node < ranks.size
    and ranks[node] <= @last_rank
    and if @writers is some(writers) {
      any top: u32 { writers.has(top) and graph.strictly_dominates(top, node) }
    }
}

pub proof fn Scope.includes_live(self, graph: Analysis, ranks: [Size], sites: Sites) {
  require are_ranks(graph, ranks), @is_of(graph, sites)
  require every node: u32 {
    if sites.reads_early(node) { @includes(graph, ranks, node) }
  }

  claim every node: u32 {
    if is_live(graph, sites, node) { @includes(graph, ranks, node) }
  }

  prove every a: u32, b: u32 {
    if is_clear_edge(graph, sites, a, b) and @includes(graph, ranks, b) {
      @includes(graph, ranks, a)
    }
  } by {
    prove every top: u32 {
      if graph.strictly_dominates(top, b) { graph.dominates(top, a) }
    } by {
      graph.dominates_source(top, a, b)
    }
  }

  live_are_inside(graph, sites, node => @includes(graph, ranks, node))
}

pub proof fn Scope.goes_back_from_frontier(self, graph: Analysis, ranks: [Size], a: u32, b: u32) {
  require are_ranks(graph, ranks), is_in_frontier(graph, a, b), @includes(graph, ranks, b)
  claim @includes(graph, ranks, a)

  prove every source in 0..graph.size() {
    if graph.has_edge(source, b) and graph.dominates(a, source) { @includes(graph, ranks, a) }
  } by {
    dominators_rank_first(graph, ranks, a, source)
    prove every top: u32 {
      if graph.strictly_dominates(top, b) { graph.strictly_dominates(top, a) }
    } by {
      frontiers.frontier_comes_from_below(graph, top, a, b)
    }
  }
}

proof fn dominators_rank_first(graph: Analysis, ranks: [Size], top: Int, node: Int) {
  require are_ranks(graph, ranks), 0 <= top, 0 <= node < graph.size(), graph.dominates(top, node)
  decreases node
  claim ranks[top] <= ranks[node]

  if top != node {
    prove every source in 0..node {
      if graph.has_edge(source, node) { ranks[top] <= ranks[node] }
    } by {
      graph.dominates_source(top, source, node)
      dominators_rank_first(graph, ranks, top, source)
    }
  }
}
