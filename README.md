# dominators
Which nodes must every route to a given node pass through? This Stet package answers that for any rooted directed graph, with dominator and post-dominator trees. From those it derives dominance frontiers, merge points, natural loops, and the weight that each node keeps reachable.

Add it with `stet add DIR local/dominators`, where DIR is this folder. Then give it a root, and a function that lists a node's successors:

```stet
import local/dominators { DominatorTree, PostDominatorTree }

test "a branch inside a loop" {
  // 1 branches to 2 and 3, which meet at 4. That goes back to 1, or on to the exit, 5.
  edges: List<List<Int>> = [[1], [2, 3], [4], [4], [1, 5], []]

  tree = DominatorTree.new(0, node => edges[node])
  expect tree.dominates(1, 4) and not tree.dominates(2, 4)
  expect tree.immediate_dominator(4) == 1
  expect tree.frontier(2) == [4] and tree.iterated_frontier([2]) == [1, 4]
  expect tree.loops().body(1) == [1, 2, 3, 4]
  expect tree.retained_weights(_ => 10)[4] == 20

  post_tree = PostDominatorTree.new(0, [5], node => edges[node])
  expect post_tree.immediate_post_dominator(1) == 4
  expect post_tree.frontier(2) == [1]
}
```

A node can be any ordered type that can be a Map's key, such as a number, a Text, a tuple, or a record that says `is Ordered`. Lists and maps of nodes come back in ascending order, apart from a chain of dominators, which is nearest first. demo/main.stet uses the package as a compiler and a memory profiler would.

## Calls
| `DominatorTree` | `PostDominatorTree` | What it gives |
|-|-|-|
| `new(root, successors)` | `new(root, exits, successors)` | The tree. A failure of `successors` is passed on. |
| `root()` | `top_nodes()` | The top of the tree, or what's just under the virtual exit |
| `nodes()`, `is_reachable(n)` | `nodes()`, `has(n)` | The nodes in the tree |
| `dominates(a, b)` | `post_dominates(a, b)` | The answer in constant time. Each has a `strictly_` form. |
| `immediate_dominator(n)` | `immediate_post_dominator(n)` | The parent in the tree. It's none for the root, or if the parent is the virtual exit. |
| `children(n)` | `children(n)` | The children in the tree |
| `dominators(n)` | `post_dominators(n)` | The node, and all that are above it |
| `dominated_by(n)` | `post_dominated_by(n)` | The node, and all that are below it |
| `nearest_common_dominator(a, b)` | `nearest_common_post_dominator(a, b)` | The lowest node that's at or above both |
| `frontier(n)`, `frontiers()` | `frontier(n)`, `frontiers()` | Where a node's dominance ends, or the branches that it's control dependent on |
| `iterated_frontier(nodes)` | `iterated_frontier(nodes)` | The merge points of a variable that's set in `nodes`, or all the branches that they depend on |
| `retained_weights(weight)` | | Each node's weight, plus that of all that would be unreachable without it. It fails if one doesn't fit in an Int. |
| `loops()` | | A `Loops`, with `by_header`, `innermost(n)`, `depth(n)`, `body(header)` and `irreducible_regions` |

## Awkward graphs
- **An unreachable node** isn't in either tree. A yes-or-no question about one is false, `body` is none, and any other question fails with `Unreachable`.
- **A node that reaches no exit** isn't in the post-dominator tree. `nodes_reaching_no_exit()` lists them. A yes-or-no question about one is false, and any other fails with `ReachesNoExit`.
- **A cycle that forms no natural loop,** because none of its nodes dominates the rest, is listed in `irreducible_regions`.

## Speed
Trees are built by the Lengauer-Tarjan algorithm in O(edges × log nodes) time, and nothing recurses. Only `frontiers()` can be quadratic, since its answer can be. On a random graph of a million nodes, the tree and all the retained weights take under a second. test/large_graphs.stet times that and other shapes.

## What's proved, and what's tested
These are proved for every graph, all the way from the successor function to the answer:
- `is_reachable(n)` is true exactly when there's a path from the root to `n`.
- `dominates(a, b)` is true exactly when `b` is reachable, and every path from the root to it passes through `a`.
- The post-dominator tree's `has(n)` is true exactly when `n` is reachable and reaches an exit. `post_dominates(a, b)` is true exactly when it has `b`, and every path from `b` to an exit passes through `a`.
- The `strictly_` forms say the same of two different nodes.
- `immediate_dominator(n)` and `immediate_post_dominator(n)` give the node whose dominators, or post-dominators, are those of `n` without `n` itself. They give none only if `n` has no others, and fail only if it isn't in the tree.
- `retained_weights` has an entry for each reachable node and no other, which is the exact total weight of the nodes that it dominates. It only reports an overflow for a total that doesn't fit.

The proofs cover the calls that return, with functions that have no side effects. They're checked for any table of Int nodes and weights (proved.stet), and for the demo's graphs. That a call doesn't panic, and how long it takes, are only tested.

Frontiers, merge points, loops, irreducible regions, the other walks of a tree and the order of lists are only tested. Every answer is compared with a slow model that's written from the definitions, on all graphs of three nodes, all of four that have no edge from a node to itself, and random ones of up to 30. A script runs graphs of a million nodes, in the shapes that are worst for simpler algorithms.
