// Finds where a variable may have to merge by going back from its reads to its writes. That's quick
// if they're close together, however many branches and loops are around them.
part proofs/live_range

import ../analysis { Analysis }
import ../chains { chain_stays_inside }
import ../frontiers { frontier_has_merge_points, is_in_frontier, is_merge_point }
import ../marks { Marks }
import ./accesses { Edge }
import ./proofs/liveness {
  are_candidates, is_clear_edge, is_live, live_are_inside, liveness_goes_back,
}
import ./ranked_graph { RankedGraph }
import ./sites { Sites }

// Returns the candidates, or none if that would take more than about `budget` steps.
internal fn merge_points(ranked: RankedGraph, sites: Sites, budget: Size) -> Set<u32>? {
  proved require sites.fits(ranked.graph.size())
  claim if result is some(nodes) { are_candidates(ranked.graph, sites, nodes) }

  graph = ranked.graph
  edges = try live_edges(ranked, sites, budget)

  // A node merges if one of its edges comes from below a write or a merge point, and that isn't
  // above the node too. Each round finds those that follow from the last round's.
  spec writers = sites.last_writes.keys()
  var found = Set<u32>()
  for _ in 0..budget / (edges.size + sites.last_writes.size + 1) {
    invariant every node in found { node < graph.size() and is_merge_point(graph, writers, node) }

    definitions = Marks.new(graph.tree, sites.last_writes.keys() + found.keys())
    var has_grown = false
    for done, edge in edges {
      invariant every node in found { node < graph.size() and is_merge_point(graph, writers, node) }
      invariant has_grown
        or every node: u32 { definitions.has(node) == is_definition(sites, found, node) }

      invariant every i in 0..done {
        found.has(edges[i].node) or not leaves_marked(graph, definitions, edges[i])
      }

      if found.has(edge.node) or not ends_dominance(graph, definitions, edge) { continue }
      proof ending_edge_merges(graph, writers, definitions, edge)
      found.add(edge.node)
      has_grown = true
    }

    if not has_grown {
      proof closed_edges_give_candidates(graph, sites, edges, definitions, found)
      return found
    }
  }

  none
}

// Returns the edges into the nodes from whose start the variable can be read before it's written,
// apart from those where it plainly doesn't merge. It's none if that takes more than `budget`
// steps.
fn live_edges(ranked: RankedGraph, sites: Sites, budget: Size) -> List<Edge<u32>>? {
  proved require sites.fits(ranked.graph.size())
  claim if result is some(edges) { are_live_edges(ranked.graph, sites, edges) }

  graph = ranked.graph
  writers = Marks.new(graph.tree, sites.last_writes.keys())
  var nodes = Set.of(sites.early_readers()), edges = List<Edge<u32>>()
  for done in 0..budget {
    invariant done <= nodes.size and every node in nodes { node < graph.size() }
    invariant every node: u32 {
      if sites.reads_early(node) { nodes.has(node) }
    }

    invariant every edge in edges { graph.has_edge(edge.predecessor, edge.node) }
    invariant every at in 0..done { is_followed(graph, sites, nodes, edges, nodes.key_at(at)) }

    if done == nodes.size {
      proof followed_are_live_edges(graph, sites, nodes, edges)
      return edges
    }

    // With no write below its parent, nothing down there merges, however many branches it has.
    node = nodes.key_at(done)
    parent = graph.tree.parents[node]
    spec nodes_before = nodes
    spec edges_before = edges
    if node != 0 and not writers.has_below(graph.tree, parent) {
      add_unwritten(sites, [parent], edit nodes)
    } else {
      sources = ranked.predecessors[node]
      if edges.size + sources.size > budget { break }
      edges.extend(sources.map(source => Edge { node, predecessor: source }))
      add_unwritten(sites, sources, edit nodes)
    }

    prove is_followed(graph, sites, nodes, edges, node)
    prove every at in 0..done { is_followed(graph, sites, nodes, edges, nodes.key_at(at)) } by {
      prove is_followed(graph, sites, nodes_before, edges_before, nodes_before.key_at(at))
    }
  }

  none
}

fn add_unwritten(sites: Sites, sources: [u32], edit nodes: Set<u32>) {
  claim every node: u32 {
    nodes.has(node)
      == ((old nodes).has(node) or (sources.has(node) and not sites.last_writes.has(node)))
  }

  claim nodes.size >= (old nodes).size
  claim every at in 0..(old nodes).size { nodes.key_at(at) == (old nodes).key_at(at) }

  for source in sources {
    if not sites.last_writes.has(source) { nodes.add(source) }
  }
}

// Whether the edge puts its target in the frontier of a marked node.
fn ends_dominance(graph: Analysis, marks: Marks, edge: Edge<u32>) -> Bool {
  proved require marks.is_in(graph.tree), graph.has_edge(edge.predecessor, edge.node)
  claim result == leaves_marked(graph, marks, edge)

  nearest = marks.nearest(graph.tree, edge.predecessor) else return false
  prove every top: u32 {
    if graph.dominates(top, nearest) and graph.strictly_dominates(nearest, edge.node) {
      graph.strictly_dominates(top, edge.node)
    }
  } by {
    graph.dominance_is_transitive(top, nearest, edge.node)
  }

  not graph.tree.strictly_contains(nearest, edge.node)
}
