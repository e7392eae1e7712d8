// Times building the trees, and the calls that cover a whole graph, such as `loops`.
import random
import ./shapes { nested_successors, post_tree_to_last, tree_of }
import ./timing { check, chosen_size, run_shape }

// Loops nested size / 2 deep. Their bodies and frontiers add up to a quadratic size.
fn nested_loops(size: Int) {
  last = size - 1
  edges = List.filled_by(size, node => nested_successors(size, node))
  tree = tree_of(edges)
  check("dominators", tree.dominators(last).size == size)
  check("frontier", tree.frontier(size / 2).size == size / 2)
  check("merge points", tree.iterated_frontier(tree.nodes()).size == size / 2)
  check("weights", tree.retained_weights(_ => 1).all((node, weight) => weight == size - node))

  loops = tree.loops()
  check("depth", loops.depth(size / 2) == size / 2)
  check("body", loops.body(0)?.size == size)

  post_tree = post_tree_to_last(edges)
  check("post-dominators", post_tree.post_dominators(0).size == size)
  check("controlling branches", post_tree.iterated_frontier([size / 2]).size == size / 2)
}

// A doubly linked list that the root points to both ends of. An iterative algorithm needs a pass
// for each node.
fn two_way_list(size: Int) {
  edges = List<List<Int>>.filled_by(size, node => {
    if node == 0 { [1, size - 1] } else { [node - 1, node + 1].filter(next => 0 < next < size) }
  })

  tree = tree_of(edges)
  check("children", tree.children(0).size == size - 1)
  check("frontiers", tree.frontiers()[2] == [1, 3])
  check("regions", tree.loops().irreducible_regions.map(region => region.size) == [size - 1])
}

// A chain whose end points to every node. The other half are leaves that the root points to as
// well. It's quadratic without path compression, or if dominators are found by climbing the tree.
fn broom(size: Int) {
  end = size / 2
  edges = List<List<Int>>.filled_by(size, node => {
    if node == 0 {
      return List.filled_by(size - end - 1, leaf => end + 1 + leaf) + [1]
    }

    if node < end { return [node + 1] }
    if node == end { List.filled_by(size, target => target) } else { [] }
  })

  tree = tree_of(edges)
  check("chain", tree.dominated_by(1).size == end)
  check("leaves", tree.children(0).size == size - end)
  check("loops", tree.loops().depth(end) == end + 1)
}

// A chain that has an edge from every node to one exit, whose frontier walks overlap.
fn early_returns(size: Int) {
  exit = size - 1
  edges = List<List<Int>>.filled_by(size, node => if node == exit { [] } else { [exit, node + 1] })
  tree = tree_of(edges)
  check("frontiers", tree.frontiers().count((_, frontier) => frontier == [exit]) == size - 2)

  post_tree = post_tree_to_last(edges)
  check("control dependence", post_tree.frontiers()[2] == [1])
  check("top nodes", post_tree.top_nodes() == [exit] and post_tree.children(exit).size == size - 1)
  check("no way out", post_tree.nodes_reaching_no_exit().is_empty())
}

// Like a heap: each object has an owner, and half of them point to some other object too.
fn random_heap(size: Int) {
  var rng = random.new(1), fields = List.filled(size, List<Int>())
  for object in 1..size {
    fields[rng.below(object)].push(object)
    if rng.chance(0.5) { fields[object].push(rng.below(size)) }
  }

  tree = tree_of(fields)
  check("weights", tree.retained_weights(_ => 16)[0] == 16 * size)
}

fn main() {
  size = chosen_size()
  run_shape("nested loops", size, nested_loops)
  run_shape("two-way list", size, two_way_list)
  run_shape("broom", size, broom)
  run_shape("early returns", size, early_returns)
  run_shape("random heap", size, random_heap)
}
