# dominators
Which nodes must every route to a given node pass through? This Stet package answers that for any rooted directed graph, with dominator and post-dominator trees. From those it derives dominance frontiers, merge points, natural loops, and the weight that each node keeps reachable.

Add it with `stet add DIR local/dominators`, where DIR is this folder. Then give it a root, and a function that lists a node's successors:

```stet
import local/dominators { DominatorTree, PostDominatorTree }

test "a branch inside a loop" {
  // 1 branches to 2 and 3, which meet at 4. That goes back to 1, or on to the exit, 5.
  edges: List<List<Int>> = [[1], [2, 3], [4], [4], [1, 5], []]

  tree = DominatorTree.new(0, node => edges[node])
  expect tree.dominates(1, 4) and not tree.dominates(2, 4)
  expect tree.immediate_dominator(4) == 1
  expect tree.frontier(2) == [4] and tree.iterated_frontier([2]) == [1, 4]
  expect tree.loops().body(1) == [1, 2, 3, 4]
  expect tree.retained_weights(_ => 10)[4] == 20

  post_tree = PostDominatorTree.new(0, [5], node => edges[node])
  expect post_tree.immediate_post_dominator(1) == 4
  expect post_tree.frontier(2) == [1]
}
```

A node can be any ordered type that can be a Map's key, such as a number, a Text, a tuple, or a record that says `is Ordered`. Lists and maps of nodes come back in ascending order, apart from a chain of dominators, which is nearest first. demo/main.stet uses the package as a compiler and a memory profiler would.

## Calls
| `DominatorTree` | `PostDominatorTree` | What it gives |
|-|-|-|
| `new(root, successors)` | `new(root, exits, successors)` | The tree. A failure of `successors` is passed on. |
| `root()` | `top_nodes()` | The top of the tree, or what's just under the virtual exit |
| `nodes()`, `is_reachable(n)` | `nodes()`, `has(n)` | The nodes in the tree |
| `dominates(a, b)` | `post_dominates(a, b)` | The answer in constant time. Each has a `strictly_` form. |
| `immediate_dominator(n)` | `immediate_post_dominator(n)` | The parent in the tree. It's none for the root, or if the parent is the virtual exit. |
| `children(n)` | `children(n)` | The children in the tree |
| `dominators(n)` | `post_dominators(n)` | The node, and all that are above it |
| `dominated_by(n)` | `post_dominated_by(n)` | The node, and all that are below it |
| `nearest_common_dominator(a, b)` | `nearest_common_post_dominator(a, b)` | The lowest node that's at or above both |
| `frontier(n)`, `frontiers()` | `frontier(n)`, `frontiers()` | Where a node's dominance ends, or the branches that it's control dependent on |
| `iterated_frontier(nodes)` | `iterated_frontier(nodes)` | The merge points of a variable that's set in `nodes`, or all the branches that they depend on |
| `retained_weights(weight)` | | Each node's weight, plus that of all that would be unreachable without it. It fails if one doesn't fit in an Int. |
| `loops()` | | A `Loops`, with `by_header`, `innermost(n)`, `depth(n)`, `body(header)` and `irreducible_regions` |

## Awkward graphs
- **An unreachable node** isn't in either tree. A yes-or-no question about one is false, `body` is none, and any other question fails with `Unreachable`.
- **A node that reaches no exit** isn't in the post-dominator tree. `nodes_reaching_no_exit()` lists them. A yes-or-no question about one is false, and any other fails with `ReachesNoExit`.
- **A cycle that forms no natural loop,** because none of its nodes dominates the rest, is listed in `irreducible_regions`.

## Speed
Trees are built by the Lengauer-Tarjan algorithm in O(edges × log nodes) time, and nothing recurses. Only `frontiers()` can be quadratic, since its answer can be. On a random graph of a million nodes, the tree and all the retained weights take under a second. test/large_graphs.stet times that and other shapes.

A question about one node takes about as long as its answer is, with three exceptions. `frontier(n)` looks at the edges of all that's below `n`, so call `frontiers()` to get many. `iterated_frontier` does so for its nodes and its answer, which can be the whole graph on each call. And a nearest common dominator takes as long as its distance from the first node.

## What's proved, and what's tested
### Proved
These are proved for every graph, all the way from the successor function to the answer. proved.stet spells out the main ones in terms of paths alone.

**Dominance**
- `is_reachable(n)` is true exactly when there's a path from the root to `n`.
- `dominates(a, b)` is true exactly when `b` is reachable, and every path from the root to it passes through `a`.
- The post-dominator tree's `has(n)` is true exactly when `n` is reachable and reaches an exit. `post_dominates(a, b)` is true exactly when it has `b`, and every path from `b` to an exit passes through `a`.
- The `strictly_` forms say the same of two different nodes.
- `immediate_dominator(n)` and `immediate_post_dominator(n)` give the node whose dominators, or post-dominators, are those of `n` without `n` itself. They give none only if `n` has no others.
- The lists of a tree's nodes, of its top nodes, of those that reach no exit, and of a node's children and what's above and below it, each have just the right nodes. What's at or above a nearest common dominator, or post-dominator, is just what's at or above both nodes.
- A question about particular nodes, if it can fail, does so exactly when one of them isn't in the tree. The failure names such a node, and is `Unreachable` or `ReachesNoExit` according to which is true of it.

**Frontiers,** in both trees
- `frontier(n)` has just the nodes where the dominance, or post-dominance, of `n` ends. `frontiers()` has that for each node in the tree, and for no other.
- `iterated_frontier(nodes)` has just the nodes that are got to by going from one of `nodes` to its frontier, once or more. So no merge point is missed, and none is added.

**Loops**
- A node is a header exactly when it can get back to itself through only nodes that it dominates. Its `body` has just the nodes that can get to it in that way, and its latches are just the nodes that it dominates and that have an edge to it.
- The header is the only way into a loop's body.
- The loops that have a node are just `innermost(n)` and its parents, and `depth(n)` counts them. Each loop's `children`, `own_nodes` and `depth` agree with that.
- An irreducible region has just the nodes that can get to each other without a back edge, and every such cycle is in one.
- A reachable node is on a cycle exactly when it's in a loop or an irreducible region.

**Retained weights**
- `retained_weights` has an entry for each reachable node and no other. That's exactly the node's weight, plus that of each other node that would be unreachable without it. It only reports an overflow for a total that doesn't fit, and names the least such node.

**Order and repeats**
- Each list or map of nodes is in its stated order, and has no node twice, apart from three cases that are only tested, below. No node is in two irreducible regions.

**Ending, and not panicking**
- Every call ends, if the functions that it's given do. But building a tree only ends on an endless graph because memory runs out, or by a panic at 2^32 nodes, so bound a graph that you generate. A program that imports the package can say `must terminate`.
- No index, sum, conversion or `require` in the package's own code can fail. `stet add` reports five calls of `panic`. Four are in lookups whose keys are proved to be there, and the other is for a graph of 2^32 nodes or more.

### Where the proofs stop
- They cover successor and weight functions that have no side effects, and they take std's lists, maps and sorts to work as documented.
- Generic code is proved for the types that it's given here. That's any table of Int nodes and weights, and in test/node_types.stet, nodes that are u32s, lists or records. A program whose own claims rest on the package's proves what it needs again, for its own nodes, which takes a minute or two the first time.
- The claims about order take `<` on nodes to be a total order. That's proved of Int, and the prover can't show it of lists.
- A claim about an answer is about the calls that return, so it says nothing if your function panics or memory runs out.

### Only tested
- **Order and repeats:** that a loop's `body` has no node twice, that the irreducible regions are in order among themselves, and that the keys of the post-dominator tree's `frontiers()` are in order.
- **Failures:** that a failure of your function is passed on.
- **Calls of your functions:** that each tree calls `successors` once for each reachable node and no other, and that `retained_weights` does the same with `weight`.
- **Time and depth:** test/large_graphs.stet runs graphs of a million nodes, in the shapes that are worst for simpler algorithms, and asks each tree millions of `dominates` or `post_dominates` questions about nodes that are far apart. It also asks each of the other questions about a million nodes whose answers are small. A shape takes about a second, and fails at 20 s of CPU time. That catches quadratic work, but not a small slowdown.
- **Importing:** slow/importer.sh adds the package to a program whose functions have side effects, and releases that with `must terminate`, for three types of node, with and without a claim of its own. It fails if `stet add` warns of a guard or a loop. The gate doesn't run it.

Every answer is also compared with a slow model that's written from the definitions, on all graphs of three nodes, all of four that have no edge from a node to itself, and random ones of up to 30. Frontiers, merge points, loops and regions are compared on graphs of 260 to 400 nodes as well. The order of the answers is also checked on graphs whose nodes have shuffled names.
