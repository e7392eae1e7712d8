#!/bin/sh
# Releases programs that import the package and make no claim of their own, with many types of node.
# The package mustn't stop any of them. A proof can be found for one type and not for another, so
# the only way to be sure of every type is that such a release has none of the package's to find.
set -eu

package=$(cd "$(dirname "$0")/.." && pwd)
work=$(mktemp -d)
trap 'rm -rf "$work"' EXIT

stet new "$work/user" tool empty > /dev/null
cd "$work/user"
stet add "$package" local/dominators > "$work/added" 2>&1 || { cat "$work/added"; exit 1; }

cat > "$work/one_node" <<'STET'
import local/dominators { DominatorTree }

fn main() {
  tree = DominatorTree<Node>.new(node_of(0), node => [node])
  Console.print("{tree.loops().by_header.size}")
}
STET

cat > "$work/every_call" <<'STET'
import local/dominators { Access, DominatorTree, PostDominatorTree, Split }

data WrongAnswer { call: Text }

fn check(call: Str, is_right: Bool) {
  if not is_right { fail WrongAnswer { call } }
}

fn nodes_of(ids: [u8]) -> List<Node> { ids.map(node_of) }

// 1 branches to 2 and 3, which meet at 4. That goes back to 1, or on to the exit, 5.
fn successors(node: Node) -> List<Node> {
  edges: List<(u8, u8)> = [(0, 1), (1, 2), (1, 3), (2, 4), (3, 4), (4, 1), (4, 5)]
  edges.filter(edge => node_of(edge.0) == node).map(edge => node_of(edge.1))
}

// One variable, which 2 writes and 4 reads.
fn accesses(node: Node) -> List<Access<Node>> {
  if node == node_of(2) { return [:write(node_of(9))] }
  if node == node_of(4) { [:read(node_of(9))] } else { [] }
}

fn main() {
  [entry, header, left, right, latch, exit, spare, variable] =
    nodes_of([0, 1, 2, 3, 4, 5, 6, 9]) else panic("there are eight")

  tree = DominatorTree.new(entry, successors)
  check("root", tree.root() == entry)
  check("nodes", tree.nodes() == nodes_of([0, 1, 2, 3, 4, 5]) and not tree.is_reachable(spare))
  check("dominates", tree.dominates(header, latch) and not tree.strictly_dominates(left, left))
  check("immediate_dominator", tree.immediate_dominator(latch) == header)
  check("dominators", tree.dominators(exit) == nodes_of([5, 4, 1, 0]))
  check("children", tree.children(header) == nodes_of([2, 3, 4]))
  check("dominated_by", tree.dominated_by(latch) == nodes_of([4, 5]))
  check("nearest_common_dominator", tree.nearest_common_dominator(left, exit) == header)
  check("frontier", tree.frontier(left) == [latch] and tree.frontiers()[latch] == [header])
  check("iterated_frontier", tree.iterated_frontier([left]) == nodes_of([1, 4]))
  check("retained_weights", tree.retained_weights(_ => 1)[header] == 5)

  loops = tree.loops()
  check("by_header", loops.by_header.keys() == [header] and loops.irreducible_regions.is_empty())
  check("body", loops.body(header) == nodes_of([1, 2, 3, 4]))
  check("depth", loops.depth(latch) == 1 and loops.depth(exit) == 0)
  check("innermost", loops.innermost(right)?.header == header)

  flow = tree.data_flow(accesses)
  check("merged_at", flow.merged_at(latch) == [variable])
  check("inputs", flow.inputs(latch, variable)?.size == 2)
  check("source", flow.source(latch, 0) == :merge(latch))
  check("uses_of_write", flow.uses_of_write(left, 0)?.inputs.size == 1)
  check("uses_of_merge", flow.uses_of_merge(latch, variable)?.reads.size == 1)
  check("possibly_unset_reads", flow.possibly_unset_reads().map(place => place.node) == [latch])

  split_tree = tree.split_edges([Split { source: latch, target: exit, node: spare }])
  check("split_edges", split_tree.immediate_dominator(exit) == spare)

  post = PostDominatorTree.new(entry, [exit], successors)
  check("post nodes", post.nodes() == tree.nodes() and not post.has(spare))
  check("top_nodes", post.top_nodes() == [exit] and post.nodes_reaching_no_exit().is_empty())
  check("post_dominates", post.post_dominates(latch, header))
  check("strictly_post_dominates", not post.strictly_post_dominates(left, header))
  check("immediate_post_dominator", post.immediate_post_dominator(header) == latch)
  check("post_dominators", post.post_dominators(left) == nodes_of([2, 4, 5]))
  check("post children", post.children(latch) == nodes_of([1, 2, 3]))
  check("post_dominated_by", post.post_dominated_by(header) == nodes_of([0, 1]))
  check("nearest_common_post_dominator", post.nearest_common_post_dominator(left, right) == latch)
  check("post frontier", post.frontier(left) == [header] and post.frontiers()[header] == [latch])
  check("post iterated_frontier", post.iterated_frontier([left]) == nodes_of([1, 4]))

  Console.print("{loops.by_header.size}")
}
STET

# It's given a program, the lines that declare Node, and the node for a u8 called `id`. Each program
# prints how many loops it has.
release() {
  printf '\n%s\n\nfn node_of(id: u8) -> Node { %s }\n' "$2" "$3" | cat "$work/$1" - > src/main.stet
  stet release > "$work/released" 2>&1 || { cat "$work/released"; exit 1; }
  if grep '^Proved' "$work/released"; then
    echo "FAILED: $1 had to prove the package's claims, with $2"
    exit 1
  fi

  [ "$(out/main)" = 1 ] || { echo "FAILED: $1 gave a wrong answer, with $2"; exit 1; }
  echo "Released $1, with $2" | head -n 1
}

record='data Node { parts: [Int; 2] }
Node is Ordered'

release one_node 'type Node = Int' 'id'
release one_node 'type Node = u8' 'id'
release one_node 'type Node = distinct u8' 'Node(id)'
release one_node 'type Node = [Int; 2]' '[id, 0]'
release one_node 'type Node = [Int; 3]' '[id, 0, 0]'
release one_node 'type Node = [u8; 4]' '[id, 0, 0, 0]'
release one_node 'type Node = [u32; 2]' '[id, 0]'
release one_node "$record" 'Node { parts: [id, 0] }'

release every_call 'type Node = u8' 'id'
release every_call 'type Node = [Int; 2]' '[id, 0]'
release every_call 'type Node = [u8; 4]' '[id, 0, 0, 0]'
release every_call "$record" 'Node { parts: [id, 0] }'
release every_call 'type Node = Text' '"block {id}"'
release every_call 'type Node = (Bool, List<u8>)' '(true, [id])'
