#!/bin/sh
# Adds the package to a new program, as a user would, and releases that. Run it after any change to
# a loop or a generic function. It's slow because the release proves the package's guards.
#
# The claims don't cover functions that have side effects, so this program's do have them. Its
# release fails if a guard in the package's generic code can only be proved from a claim, or if
# it takes a claim to show that one of the package's loops ends.
#
# It's then released again with a claim of its own that rests on the package's. That has the
# package's preconditions and the claims on its types proved again, for the importer's nodes.
# A proof can be found for one type of node and not for another, so it does this for three.
set -eu

package=$(cd "$(dirname "$0")/.." && pwd)
work=$(mktemp -d)
trap 'rm -rf "$work"' EXIT

stet new "$work/user" tool empty > /dev/null
cd "$work/user"
stet add "$package" local/dominators > "$work/added" 2>&1 || { cat "$work/added"; exit 1; }
cat "$work/added"
if grep -q -e 'unproved guard' -e 'may not terminate' "$work/added"; then
  echo "FAILED: importers are warned of guards or loops that aren't proved."
  exit 1
fi

sed 's|^import dominators|import local/dominators|' "$package/test/every_call.stet" \
  > src/every_call.stet

cat > "$work/program" <<'STET'
must terminate

import arrays
import local/dominators { Access, DataFlow, DominatorTree, Split }
import ./every_call

type Id = Int where 0 <= it <= 6

data Dangling { id: Int }

fn names() -> [Block; 7] { arrays.map([0, 1, 2, 3, 4, 5, 6], block_of) }

fn next_blocks(block: Block) -> List<Block> {
  id = id_of(block)
  Log.line("reading block {id}")
  if Id.of(id) is none { fail Dangling { id } }
  every_call.successor_table(names()).get(block) else []
}

fn accesses(block: Block) -> List<Access<Block>> {
  Log.line("listing the accesses of block {id_of(block)}")
  every_call.access_table(names()).get(block) else []
}

fn meet_above_both(tree: DominatorTree<Block>, a: Block, b: Block) -> Bool {
  // later: claim if succeeds { result }

  common = tree.nearest_common_dominator(a, b)
  tree.dominates(common, a) and tree.dominates(common, b)
}

fn has_inputs_if_merged(flow: DataFlow<Block, Block>, block: Block, variable: Block) -> Bool {
  // later: claim if succeeds { result }

  flow.merged_at(block).has(variable) == (flow.inputs(block, variable) is not none)
}

fn has_new_nodes(tree: DominatorTree<Block>, splits: [Split<Block>]) -> Bool {
  // later: claim if succeeds { result }

  split_tree = tree.split_edges(splits)
  splits.all(split => split_tree.is_reachable(split.node))
}

fn main() {
  var weighed = 0
  every_call.check_with(
    names(),
    next_blocks,
    _ => {
      weighed += 1
      1
    },
    accesses,
  )

  [entry, header, _, _, latch, exit, spare] = names()
  tree = DominatorTree.new(entry, next_blocks)
  Console.print("{weighed} {meet_above_both(tree, header, exit)}")
  Console.print("{has_inputs_if_merged(tree.data_flow(accesses), header, spare)}")
  Console.print("{has_new_nodes(tree, [Split { source: latch, target: exit, node: spare }])}")
}
STET

# It's given a name for the type of node, and the code that declares it.
release_with() {
  printf '\n%s\n' "$2" | cat "$work/program" - > "$work/typed"
  cp "$work/typed" src/main.stet
  stet release
  out/main > /dev/null
  echo "The importer whose nodes are $1 was released, and ran."

  sed 's|// later: ||' "$work/typed" > src/main.stet
  stet release
  echo "The importer whose nodes are $1 was released with a claim of its own."
}

release_with records 'data Block { id: Int }
Block is Ordered

fn block_of(id: Id) -> Block { Block { id } }

fn id_of(block: Block) -> Int { block.id }'

release_with u32s 'type Block = u32

fn block_of(id: Id) -> Block { u32(id) }

fn id_of(block: Block) -> Int { block }'

release_with lists 'type Block = List<Int>

fn block_of(id: Id) -> Block { List.filled(id, 0) }

fn id_of(block: Block) -> Int { block.size }'
