// Why a climb with nothing left to do has found every candidate.
part of climb

// Whether it's partway through a climb for that variable.
pub spec fn Climb.is_of(self, ranked: RankedGraph, sites: Sites) -> Bool {
  @is_sound(ranked, sites) and every node: u32 {
    if sites.last_writes.has(node) or @found.has(node) { @is_handled(ranked, node) }
  }
}

// Only nodes of the iterated frontier have been found, and only those and writers are pending.
spec fn Climb.is_sound(self, ranked: RankedGraph, sites: Sites) -> Bool {
  sites.fits(ranked.graph.size())
    and @scope.is_of(ranked.graph, sites)
    and (every node: u32 {
      if sites.reads_early(node) { @scope.includes(ranked, node) }
    })
    and (every node in @found {
      node < ranked.graph.size() and is_merge_point(ranked.graph, sites.last_writes.keys(), node)
    })
    and every node in @pending { sites.last_writes.has(node) or @found.has(node) }
}

spec fn Climb.has_handled_others(self, ranked: RankedGraph, sites: Sites, top: u32) -> Bool {
  every node: u32 {
    if node != top and (sites.last_writes.has(node) or @found.has(node)) {
      @is_handled(ranked, node)
    }
  }
}

spec fn Climb.is_handled(self, ranked: RankedGraph, node: u32) -> Bool {
  @pending.has(node) or has_frontier_of(ranked, @scope, @found, node)
}

// `found` has all of the frontier of `top` that's in scope.
spec fn has_frontier_of(ranked: RankedGraph, scope: Scope, found: Set<u32>, top: u32) -> Bool {
  every node: u32 {
    if is_in_frontier(ranked.graph, top, node) and scope.includes(ranked, node) { found.has(node) }
  }
}

// A chain of frontiers that leaves the scope never comes back into it.
proof fn closed_is_complete(ranked: RankedGraph, scope: Scope, writers: [u32], found: Set<u32>) {
  require every top: u32 {
    if writers.has(top) or found.has(top) { has_frontier_of(ranked, scope, found, top) }
  }

  claim every node: u32 {
    if is_merge_point(ranked.graph, writers, node) and scope.includes(ranked, node) {
      found.has(node)
    }
  }

  prove every a: u32, b: u32 {
    if is_in_frontier(ranked.graph, a, b) and scope.includes(ranked, b) {
      scope.includes(ranked, a)
    }
  } by {
    scope.goes_back_from_frontier(ranked, a, b)
  }

  prove every start in writers {
    every node: u32 {
      if frontiers.has_frontier_chain(ranked.graph, start, node) and scope.includes(ranked, node) {
        found.has(node)
      }
    }
  } by {
    chain_stays_inside(
      (a, b) => is_in_frontier(ranked.graph, a, b),
      each => found.has(each) or not scope.includes(ranked, each),
      start,
      node,
    )
  }
}
