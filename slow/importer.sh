#!/bin/sh
# Adds the package to a new program, as a user would, and releases that. Run it after any change to
# a loop or a generic function. It's slow because the release proves the package's guards.
#
# The claims don't cover functions that have side effects, so this program's do have them. Its
# release fails if a guard in the package's generic code can only be proved from a claim, or if
# it takes a claim to show that one of the package's loops ends.
#
# It's then released again with a claim of its own that rests on the package's. That has the
# package's preconditions and the claims on its types proved again, for the importer's nodes.
# A proof can be found for one type of node and not for another, so it does this for three.
set -eu

package=$(cd "$(dirname "$0")/.." && pwd)
work=$(mktemp -d)
trap 'rm -rf "$work"' EXIT

stet new "$work/user" tool empty > /dev/null
cd "$work/user"
stet add "$package" local/dominators > "$work/added" 2>&1 || { cat "$work/added"; exit 1; }
cat "$work/added"
if grep -q -e 'unproved guard' -e 'may not terminate' "$work/added"; then
  echo "FAILED: importers are warned of guards or loops that aren't proved."
  exit 1
fi

cat > "$work/program" <<'STET'
must terminate

import local/dominators { Access, DataFlow, DominatorTree, PostDominatorTree, Split }

type Id = Int where 0 <= it <= 4

data Dangling { id: Int }

// A loop of blocks 0 to 2, and then the exit, 3. Block 4 is only for splitting an edge.
fn next_blocks(block: Block) -> List<Block> {
  id = id_of(block)
  Log.line("reading block {id}")
  known = Id.of(id) else fail Dangling { id }
  ids: List<Id> = if known == 2 { [0, 3] } else if known >= 3 { [] } else { [known + 1] }
  ids.map(block_of)
}

fn meet_above_both(tree: DominatorTree<Block>, a: Block, b: Block) -> Bool {
  // later: claim if succeeds { result }

  common = tree.nearest_common_dominator(a, b)
  tree.dominates(common, a) and tree.dominates(common, b)
}

// Each block reads a variable that's named after it, and writes the one that's named after block 0.
fn accesses(block: Block) -> List<Access<Block>> {
  Log.line("listing the accesses of block {id_of(block)}")
  [:read(block), :write(block_of(0))]
}

fn has_inputs_if_merged(flow: DataFlow<Block, Block>, block: Block, variable: Block) -> Bool {
  // later: claim if succeeds { result }

  flow.merged_at(block).has(variable) == (flow.inputs(block, variable) is not none)
}

fn has_new_nodes(tree: DominatorTree<Block>, splits: [Split<Block>]) -> Bool {
  // later: claim if succeeds { result }

  split_tree = tree.split_edges(splits)
  splits.all(split => split_tree.is_reachable(split.node))
}

fn main() {
  first = block_of(0)
  last = block_of(3)

  tree = DominatorTree.new(first, next_blocks)
  Console.print("{tree.root()} {tree.nodes()} {tree.strictly_dominates(first, last)}")
  Console.print("{tree.immediate_dominator(last) is none} {tree.dominators(last)}")
  Console.print("{tree.children(first)} {tree.dominated_by(first)}")
  Console.print("{tree.nearest_common_dominator(first, last)} {tree.is_reachable(last)}")
  Console.print("{tree.frontier(first)} {tree.frontiers()} {tree.iterated_frontier([first])}")
  Console.print("{meet_above_both(tree, first, last)}")

  var weighed = 0
  weights = tree.retained_weights(block => {
    weighed += 1
    id_of(block)
  })

  Console.print("{weights} {weighed}")

  loops = tree.loops()
  Console.print("{loops.depth(first)} {loops.body(first) else []} {loops.irreducible_regions}")

  flow = tree.data_flow(accesses)
  Console.print("{has_inputs_if_merged(flow, first, first)} {flow.source(first, 0) is none}")
  Console.print("{flow.uses_of_write(first, 1) is none} {flow.uses_of_merge(first, first) is none}")
  Console.print("{flow.possibly_unset_reads().map(place => place.node)}")

  split = Split { source: block_of(2), target: last, node: block_of(4) }
  Console.print("{has_new_nodes(tree, [split])} {tree.split_edges([split]).dominators(last)}")

  post = PostDominatorTree.new(first, [last], next_blocks)
  Console.print("{post.nodes()} {post.nodes_reaching_no_exit()} {post.top_nodes()}")
  Console.print("{post.strictly_post_dominates(last, first)} {post.post_dominators(first)}")
  Console.print("{post.immediate_post_dominator(first) is none} {post.children(last)}")
  Console.print("{post.nearest_common_post_dominator(first, last) is none}")
  Console.print("{post.post_dominated_by(last)} {post.frontier(first)} {post.frontiers()}")
  Console.print("{post.iterated_frontier([first])}")
}
STET

# It's given a name for the type of node, and the code that declares it.
release_with() {
  printf '\n%s\n' "$2" | cat "$work/program" - > "$work/typed"
  cp "$work/typed" src/main.stet
  stet release
  out/main > /dev/null
  echo "The importer whose nodes are $1 was released, and ran."

  sed 's|// later: ||' "$work/typed" > src/main.stet
  stet release
  echo "The importer whose nodes are $1 was released with a claim of its own."
}

release_with records 'data Block { id: Int }
Block is Ordered

fn block_of(id: Id) -> Block { Block { id } }

fn id_of(block: Block) -> Int { block.id }'

release_with u32s 'type Block = u32

fn block_of(id: Id) -> Block { u32(id) }

fn id_of(block: Block) -> Int { block }'

release_with lists 'type Block = List<Int>

fn block_of(id: Id) -> Block { List.filled(id, 0) }

fn id_of(block: Block) -> Int { block.size }'
