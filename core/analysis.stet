// Turns a search into the packed graph and its dominator tree.
//
// The steps have `proved require` lines, and so are internal to this folder. If they were public,
// each program that imports the package would have to prove those again for its own graphs.
import ./adjacency { Adjacency }
import ./dominance { dominates_predecessor, is_immediate_dominator }
import ./lengauer_tarjan { immediate_dominators, is_search_tree }
import ./proofs/numbering { ancestors_are_dominators }
import ./search { Search }
import ./successors { Successors }
import ./tree { Tree, is_under }

// A graph of numbered nodes, and its dominator tree. The claims are all that frontiers and cycles
// need to know about how the two fit together.
pub type Analysis {
  pub readonly tree: Tree,
  pub readonly predecessors: Adjacency,
  internal readonly successors: Successors,
}
  claim @predecessors.node_count() == @tree.parents.size and @successors.is_of(@tree)
  claim have_same_edges(@successors, @predecessors, @tree)
  claim is_entered_from_above(@predecessors, @tree.parents)

pub fn analyze<Node: Key + Owned>(found: Search<Node>) -> Analysis {
  claim result.tree.parents.size == found.parents.size
  claim result.is_of(found.parents, found.sources, found.targets)

  analyze_numbers(found.parents, predecessors_of(found), found.sources, found.targets)
}

// This isn't part of `analyze`, since its guards need claims, and those in generic code mustn't.
fn analyze_numbers(
  parents: [u32],
  take predecessors: Adjacency,
  sources: [u32],
  targets: [u32],
) -> Analysis {
  proved require predecessors.holds(targets, sources), is_search_tree(parents, predecessors)
  proved require predecessors.node_count() == parents.size, parents.size <= u32.max_value()
  claim result.tree.parents.size == parents.size
  claim result.is_of(parents, sources, targets)

  tree = Tree.new(immediate_dominators(parents, predecessors))
  proof dominators_are_entered_from_above(predecessors, parents, tree.parents)
  successors = Successors.new(tree, sources, targets)
  Analysis { tree, predecessors, successors }
}

pub fn predecessors_of<Node: Key + Owned>(found: Search<Node>) -> Adjacency {
  claim result.holds(found.targets, found.sources) and is_search_tree(found.parents, result)
  claim result.node_count() == found.parents.size

  Adjacency.new(found.parents.size, found.targets, found.sources)
}

pub fn Analysis.size(self) -> Size { @tree.parents.size }

// Returns 0, 1 and so on, with an entry for each node.
pub fn Analysis.numbers(self) -> List<u32> {
  claim result.size == @size() and every i, number in result { number == i }

  List.filled_by(@size(), number => u32(number))
}

pub fn Analysis.successors_of(self, source: Size) -> [u32] {
  require source < @size()
  claim every target in result { target < @size() and @has_edge(source, target) }
  claim every target: u32 {
    if @has_edge(source, target) { result.has(target) }
  }

  @successors.of(@tree, source)
}

// Returns a node's successors in the order that the caller listed them. The search took the last
// one first.
pub fn Analysis.listed_successors(self, source: Size) -> List<u32> {
  require source < @size()
  claim every target in result { target < @size() }
  claim every target: u32 { result.has(target) == @has_edge(source, target) }

  @successors_of(source).reversed()
}

// Returns the source and the target of each edge.
pub fn Analysis.edges(self) -> Set<(Size, Size)> {
  claim every source: Size, target: Size {
    result.has((source, target)) == @has_edge(source, target)
  }

  var edges = Set<(Size, Size)>()
  for source in 0..@size() {
    invariant every a: Size, b: Size { edges.has((a, b)) == (a < source and @has_edge(a, b)) }

    targets = @successors_of(source)
    for done, target in targets {
      invariant every a: Size, b: Size {
        edges.has((a, b))
          == ((a < source and @has_edge(a, b))
            or (a == source and any i in 0..done { targets[i] == b }))
      }

      edges.add((source, target))
    }
  }

  edges
}

// Whether it has just those edges and their dominator tree, given a search that found them.
pub spec fn Analysis.is_of(self, search_parents: [u32], sources: [u32], targets: [u32]) -> Bool {
  @predecessors.holds(targets, sources)
    and is_search_tree(search_parents, @predecessors)
    and every node in 1..@size() {
      is_immediate_dominator(@predecessors, @size(), @tree.parents[node], node)
    }
}

pub spec fn Analysis.has_edge(self, source: Int, target: Int) -> Bool {
  @predecessors.has(target, source)
}

// Whether `top` is `node`, or one of its ancestors in the tree.
pub spec fn Analysis.dominates(self, top: Int, node: Int) -> Bool {
  is_under(@tree.parents, top, node)
}

pub spec fn Analysis.strictly_dominates(self, top: Int, node: Int) -> Bool {
  top != node and @dominates(top, node)
}

pub proof fn Analysis.dominance_is_transitive(self, a: Int, b: Int, c: Int) {
  decreases max(c, 0)
  claim if @dominates(a, b) and @dominates(b, c) { @dominates(a, c) }

  if @strictly_dominates(b, c) { @dominance_is_transitive(a, b, @tree.parents[c]) }
}

pub proof fn Analysis.dominators_are_in_line(self, a: Int, b: Int, node: Int) {
  decreases max(node, 0)
  claim if @dominates(a, node) and @dominates(b, node) and a <= b { @dominates(a, b) }

  if @strictly_dominates(b, node) { @dominators_are_in_line(a, b, @tree.parents[node]) }
}

// The only way into what a node dominates is through that node.
pub proof fn Analysis.dominates_source(self, top: Int, source: Int, target: Int) {
  require @has_edge(source, target)
  claim if @strictly_dominates(top, target) { @dominates(top, source) }

  @dominance_is_transitive(top, @tree.parents[target], source)
}

spec fn have_same_edges(successors: Successors, predecessors: Adjacency, tree: Tree) -> Bool {
  opaque

  every source in 0..tree.parents.size, target in 0..tree.parents.size {
    successors.has(tree, source, target) == predecessors.has(target, source)
  }
}

// Every edge into a node starts under that node's parent. And each node but the root has an edge
// from a lower number, so the root reaches them all.
spec fn is_entered_from_above(predecessors: Adjacency, parents: [u32]) -> Bool {
  opaque

  every node in 1..parents.size {
    (any source in 0..node { predecessors.has(node, source) }) and every source in 0..parents.size {
      if predecessors.has(node, source) { is_under(parents, parents[node], source) }
    }
  }
}

proof fn dominators_are_entered_from_above(
  predecessors: Adjacency,
  search_parents: [u32],
  parents: [u32],
) {
  require is_search_tree(search_parents, predecessors), search_parents.size == parents.size
  require every node in 1..parents.size {
    is_immediate_dominator(predecessors, parents.size, parents[node], node)
  }

  claim is_entered_from_above(predecessors, parents)

  prove every node in 1..parents.size, source in 0..parents.size {
    if predecessors.has(node, source) { is_under(parents, parents[node], source) }
  } by {
    ancestors_are_dominators(predecessors, parents, parents[node], node)
    dominates_predecessor(predecessors, parents[node], node, source)
  }
}
