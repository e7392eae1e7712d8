// Turns a search into the packed graph and its dominator tree.
//
// The steps have `proved require` lines, and so are internal to this folder. If they were public,
// each program that imports the package would have to prove those again for its own graphs.
import ./adjacency { Adjacency }
import ./dominance { is_immediate_dominator }
import ./lengauer_tarjan { immediate_dominators, is_search_tree }
import ./search { Search }
import ./tree { Tree }

pub data Analysis { successors: Adjacency, predecessors: Adjacency, tree: Tree }

pub fn analyze<Node: Key + Owned>(found: Search<Node>) -> Analysis {
  spec count = found.parents.size
  claim result.predecessors.holds(found.targets, found.sources)
  claim is_search_tree(found.parents, result.predecessors) and result.tree.parents.size == count
  claim every node in 1..count {
    is_immediate_dominator(result.predecessors, count, result.tree.parents[node], node)
  }

  predecessors = predecessors_of(found)
  tree = Tree.new(immediate_dominators(found.parents, predecessors))
  successors = Adjacency.new(found.parents.size, found.sources, found.targets)
  Analysis { successors, predecessors, tree }
}

pub fn predecessors_of<Node: Key + Owned>(found: Search<Node>) -> Adjacency {
  claim result.holds(found.targets, found.sources) and is_search_tree(found.parents, result)

  Adjacency.new(found.parents.size, found.targets, found.sources)
}
