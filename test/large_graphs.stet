// Runs the package on graphs of a million nodes, or as many as its argument says, and prints the
// times. Most of the shapes would overflow a recursion's stack, or take a simpler algorithm hours.
import dominators { DominatorTree, PostDominatorTree }
import random

data WrongAnswer { what: Text }

fn check(what: Str, is_right: Bool) {
  if not is_right { fail WrongAnswer { what } }
}

// Loops nested size / 2 deep. Their bodies and frontiers add up to a quadratic size.
fn nested_loops(size: Int) {
  last = size - 1
  tree = DominatorTree.new(0, node => nested_successors(size, node))
  check("dominators", tree.dominators(last).size == size)
  check("frontier", tree.frontier(size / 2).size == size / 2)
  check("merge points", tree.iterated_frontier(tree.nodes()).size == size / 2)
  check("weights", tree.retained_weights(_ => 1).all((node, weight) => weight == size - node))

  loops = tree.loops()
  check("depth", loops.depth(size / 2) == size / 2)
  check("body", loops.body(0)?.size == size)

  post_tree = PostDominatorTree.new(0, [last], node => nested_successors(size, node))
  check("post-dominators", post_tree.post_dominators(0).size == size)
  check("controlling branches", post_tree.iterated_frontier([size / 2]).size == size / 2)
}

fn nested_successors(size: Int, node: Int) -> List<Int> {
  var targets = List<Int>()
  if node < size - 1 { targets.push(node + 1) }
  if node >= size / 2 { targets.push(size - 1 - node) }
  targets
}

// A doubly linked list that the root points to both ends of. An iterative algorithm needs a pass
// for each node.
fn two_way_list(size: Int) {
  tree = DominatorTree.new(0, node => {
    if node == 0 { [1, size - 1] } else { [node - 1, node + 1].filter(next => 0 < next < size) }
  })

  check("children", tree.children(0).size == size - 1)
  check("frontiers", tree.frontiers()[2] == [1, 3])
  check("regions", tree.loops().irreducible_regions.map(region => region.size) == [size - 1])
}

// A chain whose end points to every node. The other half are leaves that the root points to as
// well. It's quadratic without path compression, or if dominators are found by climbing the tree.
fn broom(size: Int) {
  end = size / 2
  tree = DominatorTree.new(0, node => {
    if node == 0 {
      return List.filled_by(size - end - 1, leaf => end + 1 + leaf) + [1]
    }

    if node < end { return [node + 1] }
    if node == end { List.filled_by(size, target => target) } else { [] }
  })

  check("chain", tree.dominated_by(1).size == end)
  check("leaves", tree.children(0).size == size - end)
  check("loops", tree.loops().depth(end) == end + 1)
}

// A chain that has an edge from every node to one exit, whose frontier walks overlap.
fn early_returns(size: Int) {
  exit = size - 1
  tree = DominatorTree.new(0, node => if node == exit { [] } else { [exit, node + 1] })
  check("frontiers", tree.frontiers().count((_, frontier) => frontier == [exit]) == size - 2)

  post_tree =
    PostDominatorTree.new(0, [exit], node => if node == exit { [] } else { [exit, node + 1] })
  check("control dependence", post_tree.frontiers()[2] == [1])
  check("top nodes", post_tree.top_nodes() == [exit] and post_tree.children(exit).size == size - 1)
  check("no way out", post_tree.nodes_reaching_no_exit().is_empty())
}

// Like a heap: each object has an owner, and half of them point to some other object too.
fn random_heap(size: Int) {
  var rng = random.new(1), fields = List.filled(size, List<Int>())
  for object in 1..size {
    fields[rng.below(object)].push(object)
    if rng.chance(0.5) { fields[object].push(rng.below(size)) }
  }

  tree = DominatorTree.new(0, object => fields[object])
  check("weights", tree.retained_weights(_ => 16)[0] == 16 * size)
}

fn timed<E>(name: Str, work: fn() fails E) fails E {
  start = Clock.monotonic()
  work()
  Console.print("{name}: {(Clock.monotonic() - start).ms()} ms")
}

fn main() {
  size = if Env.args() is [argument] { argument.to_int() else 0 } else { 1_000_000 }
  check("the size has to be an even number, and at least 6", size >= 6 and size % 2 == 0)

  timed("nested loops", () => nested_loops(size))
  timed("two-way list", () => two_way_list(size))
  timed("broom", () => broom(size))
  timed("early returns", () => early_returns(size))
  timed("random heap", () => random_heap(size))
}
