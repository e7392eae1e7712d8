#!/bin/sh
# Releases programs that import the package and make no claim of their own, with many types of node.
# The package mustn't stop any of them. A proof can be found for one type and not for another, so
# the only way to be sure of every type is that such a release has none of the package's to find.
set -eu

package=$(cd "$(dirname "$0")/.." && pwd)
work=$(mktemp -d)
trap 'rm -rf "$work"' EXIT

stet new "$work/user" tool empty > /dev/null
cd "$work/user"
stet add "$package" local/dominators > "$work/added" 2>&1 || { cat "$work/added"; exit 1; }

cat > "$work/one_node" <<'STET'
import local/dominators { DominatorTree }

fn main() {
  tree = DominatorTree<Node>.new(node_of(0), node => [node])
  Console.print("{tree.loops().by_header.size}")
}
STET

sed 's|^import dominators|import local/dominators|' "$package/test/every_call.stet" \
  > src/every_call.stet

cat > "$work/every_call" <<'STET'
import arrays
import ./every_call

fn main() {
  every_call.check_with_tables(arrays.map([0, 1, 2, 3, 4, 5, 6], node_of))
  Console.print("1")
}
STET

# It's given a program, the lines that declare Node, and the node for a u8 called `id`. Each program
# prints 1 if its answers are right.
release() {
  printf '\n%s\n\nfn node_of(id: u8) -> Node { %s }\n' "$2" "$3" | cat "$work/$1" - > src/main.stet
  stet release > "$work/released" 2>&1 || { cat "$work/released"; exit 1; }
  if grep '^Proved' "$work/released"; then
    echo "FAILED: $1 had to prove the package's claims, with $2"
    exit 1
  fi

  [ "$(out/main)" = 1 ] || { echo "FAILED: $1 gave a wrong answer, with $2"; exit 1; }
  echo "Released $1, with $2" | head -n 1
}

record='data Node { parts: [Int; 2] }
Node is Ordered'

release one_node 'type Node = Int' 'id'
release one_node 'type Node = u8' 'id'
release one_node 'type Node = distinct u8' 'Node(id)'
release one_node 'type Node = [Int; 2]' '[id, 0]'
release one_node 'type Node = [Int; 3]' '[id, 0, 0]'
release one_node 'type Node = [u8; 4]' '[id, 0, 0, 0]'
release one_node 'type Node = [u32; 2]' '[id, 0]'
release one_node "$record" 'Node { parts: [id, 0] }'

release every_call 'type Node = u8' 'id'
release every_call 'type Node = [Int; 2]' '[id, 0]'
release every_call 'type Node = [u8; 4]' '[id, 0, 0, 0]'
release every_call "$record" 'Node { parts: [id, 0] }'
release every_call 'type Node = Text' '"block {id}"'
release every_call 'type Node = (Bool, List<u8>)' '(true, [id])'
