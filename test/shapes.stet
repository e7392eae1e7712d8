// What the scripts that time large graphs share.
import dominators { DominatorTree, PostDominatorTree }
import tasks

pub data WrongAnswer { what: Text }
pub data Stopped { shape: Text, limit: Duration }

pub fn check(what: Str, is_right: Bool) {
  if not is_right { fail WrongAnswer { what } }
}

// Every shape is a table, since `stet prove` proves the package's claims again for each successor
// function that it's given.
pub fn tree_of(edges: [List<Int>]) -> DominatorTree<Int> {
  DominatorTree.new(0, node => edges[node])
}

// The last node is the only exit.
pub fn post_tree_of(edges: [List<Int>]) -> PostDominatorTree<Int> {
  PostDominatorTree.new(0, [edges.size - 1], node => edges[node])
}

pub fn nested_successors(size: Int, node: Int) -> List<Int> {
  var targets = List<Int>()
  if node < size - 1 { targets.push(node + 1) }
  if node >= size / 2 { targets.push(size - 1 - node) }
  targets
}

// The limit is 20 s for a million nodes, where the slowest shape takes about two. It's on CPU time,
// so other work on the machine doesn't count against it.
pub fn run_shape<E: Copy>(shape: Str, size: Int, work: fn(Int) fails E) fails Stopped | E {
  limit = 1s + 19us * size
  start = Clock.monotonic()
  tasks.isolated(
    limits: tasks.Limits { cpu: :total(limit) },
    () => work(size),
  ) catch tasks.StopReport(report) {
    Log.line("{shape} was stopped: {report}")
    fail Stopped { shape, limit }
  }

  Console.print("{shape}: {(Clock.monotonic() - start).ms()} ms")
}

// The script's argument, or else a million.
pub fn chosen_size() -> Int {
  size = if Env.args() is [argument] { argument.to_int() else 0 } else { 1_000_000 }
  check("the size has to be an even number, and at least 6", size >= 6 and size % 2 == 0)
  size
}
