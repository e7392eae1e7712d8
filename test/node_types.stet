// Makes every call with nodes of several types. It's mostly here for `stet prove`, which proves
// generic code only for the types that it's given. An importer has to prove it again for its own,
// and a proof that's found for Int may not be found for these.
import arrays
import ./every_call { Names, WrongAnswer, check_with_tables }

data Block { function: Text, label: Int }
Block is Ordered

data Failed { node_type: Text, call: Text? }

// The package's failures hold a node, so `main` couldn't pass on those of several types.
fn check_type<Node: Ordered + Key + Copy + Owned>(node_type: Str, names: Names<Node>) {
  check_with_tables(names) catch e {
    fail Failed { node_type, call: if e is WrongAnswer { call } { call } else { none } }
  }
}

fn main() {
  // The package's own numbers are u32s, and the greatest of those is its virtual exit.
  check_type<u32>("u32", [0, 7, 8, 300, 70_000, u32.max_value(), 9])
  check_type<List<Int>>("list", [[], [-1, 5], [0], [0, 0], [2], [2, 0], [1]])

  parts = [("f", 2), ("f", 10), ("g", -1), ("g", 0), ("h", 0), ("main", -1), ("f", 3)]
  check_type("record", arrays.map(parts, ((function, label)) => Block { function, label }))
}
