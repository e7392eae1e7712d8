// Times `data_flow`.
import dominators { Access, DataFlow }
import random
import ./shapes { add_else_if_chain, looping_else_if_chain, nested_successors, tree_of }
import ./timing { check, chosen_size, run_shape }

// The accesses are a table too.
fn flow_of(edges: [List<Int>], accesses: [List<Access<Int>>]) -> DataFlow<Int, Int> {
  tree_of(edges).data_flow(node => accesses[node])
}

// A long function that returns early from each of a chain of tests, whose last node is the exit.
// One variable is written by every test, and read by every return. It's quadratic if a read's
// source is found by going back through the writes, or by climbing from the latest one.
fn one_variable_in_many_returns(size: Int) {
  exit = size
  edges = List<List<Int>>.filled_by(size + 1, node => {
    if node == exit { [] } else if node % 2 == 1 { [exit] } else { [node + 1, node + 2] }
  })

  accesses = List<List<Access<Int>>>.filled_by(size + 1, node => {
    if node % 2 == 1 or node == exit { [:read(0)] } else { [:write(0)] }
  })

  flow = flow_of(edges, accesses)
  for node in 1..exit by 2 { check("source", flow.source(node, 0) == :write(node - 1, 0)) }

  check("inputs", flow.inputs(exit, 0)?.size == size / 2 + 1)
}

// A chain whose root writes a variable that every node reads. It's quadratic if each read climbs
// the tree.
fn one_write_and_many_reads(size: Int) {
  edges = List<List<Int>>.filled_by(size, node => if node == size - 1 { [] } else { [node + 1] })
  accesses = List<List<Access<Int>>>.filled_by(size, node => {
    if node == 0 { [:write(0)] } else { [:read(0), :read(1)] }
  })

  flow = flow_of(edges, accesses)
  check("uses", flow.uses_of_write(0, 0)?.reads.size == size - 1)
  check("unset", flow.possibly_unset_reads().size == size - 1)
}

// Every hundredth node returns early, and each variable is read half the function away from its
// write. The exit is in the frontier of nearly every write, and has many predecessors.
fn far_reads_and_early_returns(size: Int) {
  half = size / 2
  edges = List<List<Int>>.filled_by(size + 1, node => {
    if node == size { [] } else if node % 100 == 0 { [node + 1, size] } else { [node + 1] }
  })

  accesses = List<List<Access<Int>>>.filled_by(size + 1, node => {
    if node < half { [:write(node)] } else if node < size { [:read(node - half)] } else { [] }
  })

  flow = flow_of(edges, accesses)
  for node in 0..=size { check("merge points", flow.merged_at(node).is_empty()) }

  for k in 0..half { check("source", flow.source(half + k, 0) == :write(k, 0)) }

  check("unset", flow.possibly_unset_reads().is_empty())
}

// Statements of ten nodes: two loops, one inside the other, around a branch and an early return.
// Each sets two variables in its branch, and reads two from the statement half the function back.
fn loops_and_branches(size: Int) {
  count = size / 10
  exit = 10 * count
  edges = List.filled_by(exit + 1, node => statement_successors(exit, node))
  accesses = List<List<Access<Int>>>.filled_by(exit + 1, node => {
    first = 5 * (node / 10)
    far = first - 5 * (count / 2)
    match node % 10 {
      0 => [:write(first), :write(first + 1), :write(first + 2)]
      4 => [:write(first), :write(first + 3), :write(first + 4)]
      5 => [:write(first + 1), :write(first + 3)]
      6 => [:read(first + 2), :read(first + 3)]
      9 if far >= 0 => [:read(far), :read(far + 1)]
      else => []
    }
  })

  flow = flow_of(edges, accesses)
  for statement in 0..count {
    top = 10 * statement
    first = 5 * statement
    is_read_later = statement + count / 2 < count
    carried: List<Int> = if is_read_later { [first, first + 1] } else { [] }
    check("headers", flow.merged_at(top + 1) == carried and flow.merged_at(top + 2) == carried)
    check("join", flow.merged_at(top + 6) == carried + [first + 3])
    if is_read_later {
      check("far read", flow.source(top + 10 * (count / 2) + 9, 0) == :merge(top + 1))
    }
  }

  check("unset", flow.possibly_unset_reads().is_empty())
}

fn statement_successors(exit: Int, node: Int) -> List<Int> {
  if node == exit { return [] }
  match node % 10 {
    1 => [node + 1, node + 8]
    2 => [node + 1, node + 6]
    3 => [node + 1, node + 2]
    4 => [node + 2]
    6 => [node + 1, exit]
    7 => [node - 5]
    8 => [node - 7]
    else => [node + 1]
  }
}

// Two arms that every variable is merged from, one of which repeats its edge many times.
fn repeated_edges(size: Int) {
  edges: List<List<Int>> = [[1, 2], List.filled(size, 3), [3], []]
  writes = List<Access<Int>>.filled_by(size / 2, variable => :write(variable))
  reads = List<Access<Int>>.filled_by(size / 2, variable => :read(variable))
  flow = flow_of(edges, [[], writes, [], reads])
  check("merge points", flow.merged_at(3).size == size / 2 and flow.inputs(3, 0)?.size == 2)
}

// One variable that merges at every header. It's quadratic if each of their frontiers is listed.
fn one_variable_in_nested_loops(size: Int) {
  edges = List.filled_by(size, node => nested_successors(size, node))
  accesses = List<List<Access<Int>>>.filled_by(size, node => {
    if node == size / 2 { [:read(0), :write(0)] } else { [] }
  })

  flow = flow_of(edges, accesses)
  for node in 0..size {
    check("merge points", flow.merged_at(node).size == Int(node < size / 2))
  }

  check("unset", flow.possibly_unset_reads().size == 1)
}

// A chain of `else if`, with four nodes for each link: a test, an arm of two nodes, and a join.
fn plain_else_if_chain(count: Int) -> List<List<Int>> {
  var edges = List<List<Int>>()
  add_else_if_chain(edit edges, count, [[1], [2]])
  edges
}

// The chain is in a loop, and each arm passes a variable from its first node to its second.
fn temporaries_in_nested_branches(size: Int) {
  count = size / 4
  var edges = plain_else_if_chain(count)
  edges[3].push(0)
  accesses = List<List<Access<Int>>>.filled_by(4 * count, node => {
    if node % 4 == 1 { [:write(node)] } else if node % 4 == 2 { [:read(node - 1)] } else { [] }
  })

  flow = flow_of(edges, accesses)
  for node in 2..4 * count by 4 { check("source", flow.source(node, 0) == :write(node - 1, 0)) }
}

// Each arm updates a variable from before the chain, and its own join reads that.
fn updates_in_nested_branches(size: Int) {
  count = size / 4
  edges = plain_else_if_chain(count)
  accesses = List<List<Access<Int>>>.filled_by(4 * count, node => {
    arm = node / 4
    if node % 4 == 1 {
      [:read(arm), :write(arm)]
    } else if node % 4 == 3 {
      [:read(arm)]
    } else {
      []
    }
  })

  flow = flow_of(edges, accesses)
  for arm in 0..count { check("merge points", flow.merged_at(4 * arm + 3) == [arm]) }

  check("unset", flow.possibly_unset_reads().size == 2 * count)
}

// The last arm has deeply nested loops, whose middle updates a variable that's read after the
// chain. It's quadratic to list the headers' frontiers, or to go over the live range again for each
// join.
fn one_variable_in_loops_in_branches(size: Int) {
  count = size / 6
  var edges = plain_else_if_chain(count)
  (last_arm, first) = (4 * count - 3, edges.size)
  for node in 0..2 * count {
    edges.push(nested_successors(2 * count, node).map(to => first + to))
  }

  edges[last_arm] = [first]
  edges[first + 2 * count - 1].push(last_arm + 1)

  var accesses = List.filled(edges.size, List<Access<Int>>())
  accesses[first + count] = [:read(0), :write(0)]
  accesses[3] = [:read(0)]

  flow = flow_of(edges, accesses)
  for node in 0..edges.size {
    merges = if node < first { node % 4 == 3 } else { node < first + count }
    check("merge points", flow.merged_at(node).size == Int(merges))
  }
}

// A chain of `else if` in a loop. Both sides of an `if` in each arm write the arm's own variable,
// which is read just after that. It's quadratic if each write climbs through the earlier joins.
fn merges_in_nested_branches(size: Int) {
  count = size / 10 + 1
  edges = looping_else_if_chain(count)
  var accesses = List.filled(edges.size, List<Access<Int>>())
  for arm in 0..count {
    for side in [6 * arm + 3, 6 * arm + 4] { accesses[side] = [:write(arm)] }

    accesses[6 * arm + 5] = [:read(arm)]
  }

  flow = flow_of(edges, accesses)
  for node in 0..edges.size {
    if node % 6 != 5 {
      check("merge points", flow.merged_at(node).is_empty())
      continue
    }

    check("merge points", flow.merged_at(node) == [node / 6])
    inputs = flow.inputs(node, node / 6) else []
    check("edges", inputs.map(input => input.predecessor) == [node - 2, node - 1])
    check("inputs", inputs.map(input => input.source) == [:write(node - 2, 0), :write(node - 1, 0)])
  }

  check("unset", flow.possibly_unset_reads().is_empty())
}

// How a stretch of code is joined to those around it.
type Surrounding = else_if | nested_loop | fall_through | jump_out | jump_anywhere

// Stretches of code, nested one inside another and all in a loop. Each has a test, an `if`, a few
// nodes and an end. Both sides of the `if` write a variable of the stretch's own, and one that all
// share, and the last of the few nodes reads them. The first of those writes a third for it to
// read.
fn short_ranges_among(size: Int, kinds: [Surrounding], seed: Int) {
  var rng = random.new(seed), edges: List<List<Int>> = [[1]]
  var accesses: List<List<Access<Int>>> = [[]], firsts = List<Int>(), outer_ends: List<Int> = [0]
  while edges.size < size {
    first = edges.size
    join = first + 4
    reader = join + rng.between(1, 8)
    (end, next) = (reader + 1, reader + 2)
    firsts.push(first)
    edges.append([[first + 1], [first + 2, first + 3], [join], [join]])
    for node in join..reader { edges.push([node + 1]) }

    edges.append([[next], [outer_ends[outer_ends.size - 1]]])
    match kinds[rng.below(kinds.size)] {
      :else_if => {
        edges[first].push(next)
        edges[reader] = [end]
      }

      :nested_loop => edges[end].push(first)
      :fall_through => edges[0].push(first)
      :jump_out => edges[reader].push(outer_ends[rng.below(outer_ends.size)])
      :jump_anywhere => edges[reader].push(firsts[rng.below(firsts.size)])
    }

    outer_ends.push(end)
    accesses.grow_to(edges.size, [])
    for side in [first + 2, first + 3] { accesses[side] = [:write(0), :write(first)] }

    accesses[join] = [:write(join)]
    accesses[reader] = [:read(0), :read(first), :read(join)]
  }

  edges.push([outer_ends[outer_ends.size - 1]])
  accesses.push([])
  flow = flow_of(edges, accesses)
  for first in firsts {
    check("merge points", flow.merged_at(first + 4) == [0, first])
  }

  var merge_count = 0
  for node in 0..edges.size { merge_count += flow.merged_at(node).size }

  check("no other merge points", merge_count == 2 * firsts.size)
  check("unset", flow.possibly_unset_reads().is_empty())
}

// A variable that's always written just before it's read should cost little, whatever is around it.
fn short_ranges_in_drawn_surroundings(size: Int) {
  for kind in Surrounding.all { short_ranges_among(size / 4, [kind], Int(kind)) }

  short_ranges_among(size / 4, Surrounding.all, 0)
}

// The middle of deeply nested loops has an `if` whose sides write every variable, and then a switch
// with many empty arms, after which they're all read. It's quadratic if each variable looks at
// either the loops or the arms.
fn short_ranges_across_a_switch(size: Int) {
  count = size / 10 + 1
  var edges = List.filled_by(2 * count, node => nested_successors(2 * count, node))
  left = edges.size
  (right, switch, join) = (left + 1, left + 2, left + 3)
  edges[count - 1] = [left, right]
  edges.append([[switch], [switch], List.filled_by(count, arm => join + 1 + arm), [count]])
  edges.grow_by(count, [join])

  var accesses = List.filled(edges.size, List<Access<Int>>())
  for variable in 0..count {
    for side in [left, right] { accesses[side].push(:write(variable)) }

    accesses[join].push(:read(variable))
  }

  flow = flow_of(edges, accesses)
  for variable in 0..count {
    check("source", flow.source(join, variable) == :merge(switch))
  }
}

fn main() {
  size = chosen_size()
  run_shape("one variable in many returns", size, one_variable_in_many_returns)
  run_shape("one write and many reads", size, one_write_and_many_reads)
  run_shape("far reads and early returns", size, far_reads_and_early_returns)
  run_shape("loops and branches", size, loops_and_branches)
  run_shape("repeated edges", size, repeated_edges)
  run_shape("one variable in nested loops", size, one_variable_in_nested_loops)
  run_shape("temporaries in nested branches", size, temporaries_in_nested_branches)
  run_shape("updates in nested branches", size, updates_in_nested_branches)
  run_shape("one variable in loops in branches", size, one_variable_in_loops_in_branches)
  run_shape("merges in nested branches", size, merges_in_nested_branches)
  run_shape("short ranges in drawn surroundings", size, short_ranges_in_drawn_surroundings)
  run_shape("short ranges across a switch", size, short_ranges_across_a_switch)
}
