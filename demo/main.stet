// Uses the package as a compiler would, and then as a memory profiler would.
import dominators { DominatorTree, PostDominatorTree }

// The blocks of a function that counts the positive items in a list.
table next_blocks(block: Str) -> List<Text> {
  "entry" => ["while"]
  "while" => ["if", "return"]
  "if"    => ["count", "step"]
  "count" => ["step"]
  "step"  => ["while"]
  else    => []
}

fn analyze_function() {
  tree = DominatorTree<Text>.new("entry", next_blocks)
  Console.print("Every path to step passes through: {tree.dominators("step").join(", ")}")

  merge_points = tree.iterated_frontier(["entry", "count"])
  Console.print("A variable that's set in entry and count merges at: {merge_points.join(", ")}")

  loops = tree.loops()
  for header, found in loops.by_header {
    Console.print("The loop at {header} goes round again from: {found.latches.join(", ")}")
  }

  for region in loops.irreducible_regions {
    Console.print("These blocks form a cycle with several ways in: {region.join(", ")}")
  }

  post_tree = PostDominatorTree<Text>.new("entry", ["return"], next_blocks)
  Console.print("Whether count runs is decided by: {post_tree.frontier("count").join(", ")}")
}

// Each object refers to others by their positions in the heap.
data Object { name: Text, bytes: Int, fields: List<Int> = [] }

const heap: List<Object> = [
  Object { name: "app", bytes: 64, fields: [1, 2] },
  Object { name: "cache", bytes: 128, fields: [3, 4] },
  Object { name: "window", bytes: 256, fields: [0, 4] },
  Object { name: "thumbnails", bytes: 90_000 },
  Object { name: "font", bytes: 20_000 },
  Object { name: "closed dialog", bytes: 512, fields: [3] },
]

fn profile_heap() {
  tree = DominatorTree.new(0, address => heap[address].fields)
  retained = tree.retained_weights(address => heap[address].bytes)
  for address in tree.nodes().sorted_by(each => -retained[each]) {
    Console.print("{heap[address].name} keeps {retained[address].with_commas()} bytes alive")
  }

  for address, object in heap {
    if not tree.is_reachable(address) { Console.print("{object.name} is garbage") }
  }
}

fn main() {
  analyze_function()
  Console.print("")
  profile_heap()
}
