// Uses the package as a compiler would, and then as a memory profiler would.
import dominators { Access, DominatorTree, PostDominatorTree, Source, Split }

// The blocks of a function that counts the positive items in a list.
table next_blocks(block: Str) -> List<Text> {
  "entry" => ["while"]
  "while" => ["if", "return"]
  "if"    => ["count", "step"]
  "count" => ["step"]
  "step"  => ["while"]
  else    => []
}

// `last` is the last positive item, which isn't set if there are none.
table accesses(block: Str) -> List<Access<Text>> {
  "entry"  => [:write("i"), :write("total")]
  "while"  => [:read("i")]
  "if"     => [:read("i"), :write("item"), :read("item")]
  "count"  => [:read("total"), :write("total"), :read("item"), :write("last")]
  "step"   => [:read("i"), :write("i")]
  "return" => [:read("total"), :read("last")]
  else     => []
}

fn analyze_function() {
  tree = DominatorTree<Text>.new("entry", next_blocks)
  Console.print("Every path to step passes through: {tree.dominators("step").join(", ")}")

  merge_points = tree.iterated_frontier(["entry", "count"])
  Console.print("A variable that's set in entry and count merges at: {merge_points.join(", ")}")

  loops = tree.loops()
  for header, found in loops.by_header {
    Console.print("The loop at {header} goes round again from: {found.latches.join(", ")}")
  }

  for region in loops.irreducible_regions {
    Console.print("These blocks form a cycle with several ways in: {region.join(", ")}")
  }

  post_tree = PostDominatorTree<Text>.new("entry", ["return"], next_blocks)
  Console.print("Whether count runs is decided by: {post_tree.frontier("count").join(", ")}")
}

fn analyze_variables() {
  tree = DominatorTree<Text>.new("entry", next_blocks)
  flow = tree.data_flow(accesses)
  for block in tree.nodes() {
    for variable in flow.merged_at(block) {
      inputs = (flow.inputs(block, variable) else []).map(input => describe(input.source))
      Console.print("At {block}, {variable} merges {inputs.join(" and ")}")
    }
  }

  if flow.source("count", 2) is some(source) {
    Console.print("The item that count reads is from {describe(source)}")
  }

  if flow.uses_of_write("if", 1) is some(found) {
    Console.print("That write is read in: {found.reads.map(place => place.node).join(", ")}")
  }

  for place in flow.possibly_unset_reads() {
    Console.print("The read at {place.node}.{place.position} may be unset")
  }
}

// A copy for the edge from `if` to `step` needs a new block, since both are on other paths too.
fn place_copies() {
  tree = DominatorTree<Text>.new("entry", next_blocks)
  split_tree = tree.split_edges([Split<Text> { source: "if", target: "step", node: "skip" }])
  children = split_tree.children("if")
  Console.print("With skip on the edge from if to step, if is just above: {children.join(", ")}")

  for input in split_tree.data_flow(accesses).inputs("step", "total") else [] {
    if input.predecessor is some(block) {
      Console.print("At its end, {block} copies total from {describe(input.source)}")
    }
  }
}

fn describe(source: Source<Text>) -> Text {
  match source {
    :entry => "the entry value"
    :write(block, position) => "the write at {block}.{position}"
    :merge(block) => "the merge point at {block}"
  }
}

// Each object refers to others by their positions in the heap.
data Object { name: Text, bytes: Int, fields: List<Int> = [] }

const heap: List<Object> = [
  Object { name: "app", bytes: 64, fields: [1, 2] },
  Object { name: "cache", bytes: 128, fields: [3, 4] },
  Object { name: "window", bytes: 256, fields: [0, 4] },
  Object { name: "thumbnails", bytes: 90_000 },
  Object { name: "font", bytes: 20_000 },
  Object { name: "closed dialog", bytes: 512, fields: [3] },
]

fn profile_heap() {
  tree = DominatorTree.new(0, address => heap[address].fields)
  retained = tree.retained_weights(address => heap[address].bytes)
  for address in tree.nodes().sorted_by(each => -retained[each]) {
    Console.print("{heap[address].name} keeps {retained[address].with_commas()} bytes alive")
  }

  for address, object in heap {
    if not tree.is_reachable(address) { Console.print("{object.name} is garbage") }
  }
}

fn main() {
  analyze_function()
  Console.print("")
  analyze_variables()
  Console.print("")
  place_copies()
  Console.print("")
  profile_heap()
}
