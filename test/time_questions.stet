// Times questions about particular nodes, by asking about every node of a large graph.
import dominators { DominatorTree, PostDominatorTree }
import random
import ./shapes { nested_successors, post_tree_to_last, tree_of }
import ./timing { WrongAnswer, check, chosen_size, run_shape }

// A chain, so that each tree is as deep as it can be. It's quadratic if a question climbs the tree
// or looks through a subtree, since most of these pairs are far apart.
fn questions_about_a_chain(size: Int) {
  last = size - 1
  edges = List<List<Int>>.filled_by(size, node => if node == last { [] } else { [node + 1] })
  tree = tree_of(edges)
  post_tree = post_tree_to_last(edges)
  for a in 0..size {
    for b in [0, a, last - a, last] {
      check("dominates", tree.dominates(a, b) == (a <= b))
      check("strictly dominates", tree.strictly_dominates(a, b) == (a < b))
      check("post-dominates", post_tree.post_dominates(a, b) == (a >= b))
      check("strictly post-dominates", post_tree.strictly_post_dominates(a, b) == (a > b))
    }
  }
}

// Two long arms that branch at the root and meet at the exit. Neither arm has a dominator of the
// other, and it's quadratic if that's found out by climbing to the top.
fn questions_about_two_arms(size: Int) {
  exit = size - 1
  edges = List.filled_by(size, node => arm_successors(exit, node))
  tree = tree_of(edges)
  post_tree = post_tree_to_last(edges)
  for odd in 1..exit by 2 {
    even = exit - odd
    check("dominates", not tree.dominates(odd, even) and not tree.dominates(even, odd))
    check("post-dominates", not post_tree.post_dominates(odd, even))
    check("post-dominates", not post_tree.post_dominates(even, odd))
  }
}

fn arm_successors(exit: Int, node: Int) -> List<Int> {
  if node == 0 { [1, 2] } else if node == exit { [] } else { [min(node + 2, exit)] }
}

// One long loop. Each of these answers is small, so it's quadratic if one looks through the graph,
// the loop or a whole chain of dominators.
fn questions_about_a_ring(size: Int) {
  edges = List<List<Int>>.filled_by(size, node => [(node + 1) % size])
  tree = tree_of(edges)
  post_tree = post_tree_to_last(edges)
  loops = tree.loops()
  for node in 1..size {
    before = node - 1
    check("parent", tree.immediate_dominator(node) == before and tree.children(before) == [node])
    check("nearest common", tree.nearest_common_dominator(node, before) == before)
    check("post parent", post_tree.immediate_post_dominator(before) == node)
    check("post children", post_tree.children(node) == [before])
    check("post nearest common", post_tree.nearest_common_post_dominator(before, node) == node)
    check("loop", loops.depth(node) == 1 and loops.innermost(node)?.header == 0)
  }
}

// A branch with many arms, each of which is a loop of one node. It's quadratic if a question about
// one arm looks at the others.
fn questions_about_a_switch(size: Int) {
  exit = size - 1
  edges = List<List<Int>>.filled_by(size, node => {
    if node == 0 { return List.filled_by(size - 2, arm => arm + 1) }
    if node == exit { [] } else { [node, exit] }
  })

  tree = tree_of(edges)
  post_tree = post_tree_to_last(edges)
  loops = tree.loops()
  for arm in 1..exit {
    check("above and below", tree.dominators(arm) == [arm, 0] and tree.dominated_by(arm) == [arm])
    check("frontier", tree.frontier(arm) == [arm, exit])
    check("merge points", tree.iterated_frontier([arm]) == [arm, exit])
    check("post-dominators", post_tree.post_dominators(arm) == [arm, exit])
    check("post-dominated", post_tree.post_dominated_by(arm) == [arm])
    check("control dependence", post_tree.frontier(arm) == [0, arm])
    check("controlling branches", post_tree.iterated_frontier([arm]) == [0, arm])
    check("body", loops.body(arm) == [arm])
  }
}

// Each even node branches around the odd one after it. The last node, `size`, has no successors.
fn sequence_of_ifs(size: Int) -> List<List<Int>> {
  List<List<Int>>.filled_by(size + 1, node => {
    if node == size { [] } else if node % 2 == 0 { [node + 1, node + 2] } else { [node + 1] }
  })
}

// The answer so far is at the top of the tree, and most arms are far below it. It's quadratic in
// one order or the other if a question only climbs from one of its nodes.
fn above_all_the_arms(size: Int) {
  edges = sequence_of_ifs(size)
  tree = tree_of(edges)
  post_tree = post_tree_to_last(edges)
  for is_arm_first in [false, true] {
    var top = 1, bottom = size - 1
    for arm in 1..size by 2 {
      (a, b) = if is_arm_first { (arm, top) } else { (top, arm) }
      top = tree.nearest_common_dominator(a, b)

      (c, d) = if is_arm_first { (arm, bottom) } else { (bottom, arm) }
      bottom = post_tree.nearest_common_post_dominator(c, d) else fail WrongAnswer { what: "exit" }
    }

    check("nearest common", top == 0 and bottom == size)
  }
}

// The same sequence in a loop, whose last node leads on to a new exit.
fn ifs_in_a_loop(size: Int) -> List<List<Int>> {
  var edges = sequence_of_ifs(size)
  edges[size] = [0, size + 1]
  edges.push([])
  edges
}

// Each branch has the rest of the graph below it. It's quadratic if its frontier is found there.
fn frontiers_of_ifs(size: Int) {
  for is_loop in [false, true] {
    edges = if is_loop { ifs_in_a_loop(size) } else { sequence_of_ifs(size) }
    tree = tree_of(edges)
    post_tree = post_tree_to_last(edges)
    for node in 0..edges.size {
      (frontier, post_frontier): (List<Int>, List<Int>) = if node < size and node % 2 == 1 {
        ([node + 1], [node - 1])
      } else if node <= size and is_loop {
        ([0], [size])
      } else {
        ([], [])
      }

      check("frontier", tree.frontier(node) == frontier)
      check("control dependence", post_tree.frontier(node) == post_frontier)
    }
  }
}

// The same for each iterated frontier, in the sequence alone or in its loop.
fn iterated_frontiers_of_ifs(size: Int, is_loop: Bool) {
  edges = if is_loop { ifs_in_a_loop(size) } else { sequence_of_ifs(size) }
  tree = tree_of(edges)
  post_tree = post_tree_to_last(edges)
  for node in 0..edges.size {
    var merges = List<Int>(), branches = List<Int>()
    if is_loop and node <= size { merges.push(0) }
    if node < size and node % 2 == 1 {
      merges.push(node + 1)
      branches.push(node - 1)
    }

    if is_loop and node <= size { branches.push(size) }
    check("merge points", tree.iterated_frontier([node]) == merges)
    check("controlling branches", post_tree.iterated_frontier([node]) == branches)
  }
}

// A chain with jumps a little way forward and back, and to its two ends. The seed decides how
// common each kind is. Its tree is deep and its frontiers are small, though many edges may share a
// target.
fn drawn_jumps(size: Int, seed: Int) -> List<List<Int>> {
  var rng = random.new(seed), edges = List.filled(size, List<Int>())
  last = size - 1
  shares = List.filled_by(4, _ => rng.float() / 8.0)
  for node in 0..last {
    edges[node].push(node + 1)
    targets = [min(node + rng.between(2, 5), last), max(node - rng.below(5), 0), 0, last]
    for kind, target in targets {
      if rng.chance(shares[kind]) { edges[node].push(target) }
    }

    rng.shuffle(edit edges[node])
  }

  edges
}

// The tree of a drawn graph, and the post-dominator tree of the reversed one. In that, node n is
// called last - n, and has the same dominators and frontiers.
data MirroredTrees { tree: DominatorTree<Int>, post_tree: PostDominatorTree<Int>, last: Int }

fn mirrored_trees(size: Int, seed: Int) -> MirroredTrees {
  edges = drawn_jumps(size, seed)
  last = size - 1
  var mirrored = List.filled(size, List<Int>())
  for source, targets in edges {
    for target in targets { mirrored[last - target].push(last - source) }
  }

  MirroredTrees { tree: tree_of(edges), post_tree: post_tree_to_last(mirrored), last }
}

// Every node is at most a few levels off the way down to the deepest ones, so one of each pair is
// near the answer, and the other is usually far below it.
fn common_dominators_of_drawn_jumps(size: Int) {
  for seed in 0..4 {
    MirroredTrees { tree, post_tree, last } = mirrored_trees(size / 4 + 2, seed)
    var rng = random.new(seed)
    for a in 0..=last {
      b = rng.below(last + 1)
      common = tree.nearest_common_dominator(a, b)
      check("above both", tree.dominates(common, a) and tree.dominates(common, b))
      check("either order", tree.nearest_common_dominator(b, a) == common)
      check(
        "mirrored",
        post_tree.nearest_common_post_dominator(last - a, last - b) == last - common,
      )
    }
  }
}

// Wherever the frontiers are small, asking for each should be about as quick as asking for all.
fn frontiers_of_drawn_jumps(size: Int) {
  for seed in 0..4 {
    MirroredTrees { tree, post_tree, last } = mirrored_trees(size / 4 + 2, seed)
    for node, frontier in tree.frontiers() {
      check("frontier", tree.frontier(node) == frontier)
      mirrored = frontier.reversed().map(each => last - each)
      check("control dependence", post_tree.frontier(last - node) == mirrored)
    }
  }
}

// The same goes for an iterated frontier, if the frontiers of its answer are small too.
fn iterated_frontiers_of_drawn_jumps(size: Int) {
  for seed in 0..4 {
    MirroredTrees { tree, post_tree, last } = mirrored_trees(size / 8 + 2, seed)
    frontiers = tree.frontiers()
    for node in 0..=last {
      starts: List<Int> = [node, node / 2]
      expected = closure_of(frontiers, starts)
      check("merge points", tree.iterated_frontier(starts) == expected)
      branches = post_tree.iterated_frontier(starts.map(each => last - each))
      check("controlling branches", branches == expected.reversed().map(each => last - each))
    }
  }
}

fn closure_of(frontiers: Map<Int, List<Int>>, starts: [Int]) -> List<Int> {
  var found = Set<Int>(), pending = copy starts
  while pending.pop() is some(top) {
    for node in frontiers[top] {
      if found.add(node) { pending.push(node) }
    }
  }

  found.keys().sorted()
}

// A switch whose arms are each loops nested thousands deep. An arm's frontiers add up to a
// quadratic size, so a question is only quick if it costs no more than a pass over that arm.
fn iterated_frontiers_of_nested_arms(size: Int) {
  arm_size = 2 * (size / 200 + 1)
  arm = List.filled_by(arm_size, node => nested_successors(arm_size, node))
  firsts = List.filled_by(100, k => 1 + k * arm_size)
  var edges: List<List<Int>> = [firsts]
  for first in firsts {
    edges.append(arm.map(targets => targets.map(node => first + node)))
  }

  tree = tree_of(edges)
  for first in firsts {
    for step in 0..10 {
      depth = arm_size / 2 - step * (arm_size / 40)
      check("merge points", tree.iterated_frontier([first + depth - 1]).size == depth)
    }
  }
}

// A sequence of `if`s whose arms repeat their edges, and whose two ends both jump to many cleanups.
// Those are in every join's frontier. It's quadratic if the search finds them again for each join,
// whether that comes before its arm in the tree's order or after it.
fn iterated_frontier_of_many_cleanups(size: Int) {
  depth = size / 10 + 1
  for is_arm_first in [false, true] {
    var edges = List<List<Int>>()
    for level in 0..depth {
      (arm, join) = (3 * level + 1, 3 * level + 2)
      edges.push(if is_arm_first { [arm, join] } else { [join, arm] })
      edges.push(List.filled(40, join))
      edges.push([join + 1])
    }

    cleanups = List.filled_by(depth, k => 3 * depth + 1 + k)
    edges[0].extend(cleanups)
    edges.push(cleanups)
    edges.grow_by(depth, [])
    arms = List.filled_by(depth, level => 3 * level + 1)
    check("merge points", tree_of(edges).iterated_frontier(arms).size == 2 * depth)
  }
}

fn main() {
  size = chosen_size()
  run_shape("questions about a chain", size, questions_about_a_chain)
  run_shape("questions about two arms", size, questions_about_two_arms)
  run_shape("questions about a ring", size, questions_about_a_ring)
  run_shape("questions about a switch", size, questions_about_a_switch)
  run_shape("above all the arms", size, above_all_the_arms)
  run_shape("common dominators of drawn jumps", size, common_dominators_of_drawn_jumps)
  run_shape("frontiers of ifs", size, frontiers_of_ifs)
  run_shape("frontiers of drawn jumps", size, frontiers_of_drawn_jumps)
  run_shape("iterated frontiers of ifs", size, n => iterated_frontiers_of_ifs(n, false))
  run_shape("iterated frontiers of ifs in a loop", size, n => iterated_frontiers_of_ifs(n, true))
  run_shape("iterated frontiers of drawn jumps", size, iterated_frontiers_of_drawn_jumps)
  run_shape("iterated frontiers of nested arms", size, iterated_frontiers_of_nested_arms)
  run_shape("iterated frontier of many cleanups", size, iterated_frontier_of_many_cleanups)
}
