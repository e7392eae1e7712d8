// Why a scope has every live node, and every node whose frontier has one of its own.
part of scope

pub spec fn Scope.is_in(self, graph: Analysis) -> Bool {
  if @writers is some(writers) { writers.is_in(graph.tree) }
}

pub spec fn Scope.is_of(self, graph: Analysis, sites: Sites) -> Bool {
  @is_in(graph)
    and if @writers is some(writers) {
      every node: u32 {
        if writers.has(node) { sites.last_writes.has(node) }
      }
    }
}

pub spec fn Scope.includes(self, ranked: RankedGraph, node: u32) -> Bool {
  opaque

  node < ranked.ranks.size
    and ranked.ranks[node] <= @last_rank
    and if @writers is some(writers) {
      any top: u32 {
        writers.has(top) and ranked.graph.strictly_dominates(top, node)
      }
    }
}

pub proof fn Scope.includes_live(self, ranked: RankedGraph, sites: Sites) {
  require @is_of(ranked.graph, sites)
  require every node: u32 {
    if sites.reads_early(node) { @includes(ranked, node) }
  }

  claim every node: u32 {
    if is_live(ranked.graph, sites, node) { @includes(ranked, node) }
  }

  prove every a: u32, b: u32 {
    if is_clear_edge(ranked.graph, sites, a, b) and @includes(ranked, b) { @includes(ranked, a) }
  } by {
    prove every top: u32 {
      if ranked.graph.strictly_dominates(top, b) { ranked.graph.dominates(top, a) }
    } by {
      ranked.graph.dominates_source(top, a, b)
    }
  }

  live_are_inside(ranked.graph, sites, node => @includes(ranked, node))
}

pub proof fn Scope.goes_back_from_frontier(self, ranked: RankedGraph, a: u32, b: u32) {
  require is_in_frontier(ranked.graph, a, b), @includes(ranked, b)
  claim @includes(ranked, a)

  prove every source in 0..ranked.graph.size() {
    if ranked.graph.has_edge(source, b) and ranked.graph.dominates(a, source) {
      @includes(ranked, a)
    }
  } by {
    dominators_rank_first(ranked, a, source)
    prove every top: u32 {
      if ranked.graph.strictly_dominates(top, b) { ranked.graph.strictly_dominates(top, a) }
    } by {
      frontiers.frontier_comes_from_below(ranked.graph, top, a, b)
    }
  }
}

proof fn dominators_rank_first(ranked: RankedGraph, top: Int, node: Int) {
  require 0 <= top, 0 <= node < ranked.graph.size(), ranked.graph.dominates(top, node)
  decreases node
  claim ranked.ranks[top] <= ranked.ranks[node]

  if top != node {
    prove every source in 0..node {
      if ranked.graph.has_edge(source, node) { ranked.ranks[top] <= ranked.ranks[node] }
    } by {
      ranked.graph.dominates_source(top, source, node)
      dominators_rank_first(ranked, top, source)
    }
  }
}
