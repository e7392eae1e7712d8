# dominators
Which nodes must every route to a given node pass through? This Stet package answers that for any directed graph that has a root. One node *dominates* another if every path from the root to the second passes through it. It *post-dominates* the other if every path from that one to an exit does.

A memory profiler can use the package to show which objects keep the most data alive. A compiler can use it to find loops, the branches that decide whether a block runs, and which write each read of a variable sees.

## A first program
This program finds how much memory each object of a small heap keeps alive, which is called its *retained weight*. In an empty folder, run these commands, where DIR is the folder that has this README. The second can take a minute or more, since it checks the package.

```sh
stet new . tool empty
stet add DIR local/dominators
```

Then replace src/main.stet with this:

```stet
import local/dominators { DominatorTree }

// An object refers to others by their positions in the heap. The root is 0.
data Object { name: Text, bytes: Int, fields: List<Int> = [] }

const heap: List<Object> = [
  Object { name: "app", bytes: 64, fields: [1, 2] },
  Object { name: "cache", bytes: 128, fields: [3, 4] },
  Object { name: "window", bytes: 256, fields: [4] },
  Object { name: "thumbnails", bytes: 90_000 },
  Object { name: "font", bytes: 20_000 },
]

fn main() {
  tree = DominatorTree.new(0, address => heap[address].fields)
  retained = tree.retained_weights(address => heap[address].bytes)
  for address, bytes in retained {
    holders = tree.dominators(address).reversed().map(each => heap[each].name)
    Console.print("{holders.join(" > ")} keeps {bytes} bytes alive")
  }
}
```

Run it:

```sh
stet run src/main.stet
```

It prints:

```text
app keeps 110448 bytes alive
app > cache keeps 90128 bytes alive
app > window keeps 256 bytes alive
app > cache > thumbnails keeps 90000 bytes alive
app > font keeps 20000 bytes alive
```

The cache and the window both refer to the font, so neither dominates it, and it only counts toward the app. demo/main.stet is a longer program, which also uses the package as a compiler would.

## Graphs and nodes
You give the package a root, and a function that lists a node's successors. Each tree calls that once for each reachable node, and for no other. The same goes for the functions that give a node's weight and its accesses. If one of your functions fails, the call passes its failure on.

A node can be any ordered type that can be a Map's key, such as a number, a Text, a tuple, an array, or a record that says `is Ordered`. Whichever it is, a program that makes no claim of its own has none of the package's to prove when it's released. Lists and maps of nodes come back in ascending order, apart from a chain of dominators, which is nearest first.

## Calls
| `DominatorTree` | `PostDominatorTree` | What it gives |
|-|-|-|
| `new(root, successors)` | `new(root, exits, successors)` | The tree |
| `root()` | `top_nodes()` | The top of the tree, or what's just under the virtual exit |
| `nodes()`, `is_reachable(n)` | `nodes()`, `has(n)` | The nodes in the tree |
| `dominates(a, b)` | `post_dominates(a, b)` | The answer in constant time. Each has a `strictly_` form. |
| `immediate_dominator(n)` | `immediate_post_dominator(n)` | The parent in the tree. It's none for the root, or if the parent is the virtual exit. |
| `children(n)` | `children(n)` | The children in the tree |
| `dominators(n)` | `post_dominators(n)` | The node, and all that are above it |
| `dominated_by(n)` | `post_dominated_by(n)` | The node, and all that are below it |
| `nearest_common_dominator(a, b)` | `nearest_common_post_dominator(a, b)` | The lowest node that's at or above both |
| `frontier(n)`, `frontiers()` | `frontier(n)`, `frontiers()` | Where a node's dominance ends, or the branches that it's control dependent on |
| `iterated_frontier(nodes)` | `iterated_frontier(nodes)` | The frontiers of `nodes`, the frontiers of what's in those, and so on |
| `retained_weights(weight)` | | Each node's weight, plus that of all that would be unreachable without it. It fails if one doesn't fit in an Int. |
| `loops()` | | A `Loops`, with `by_header`, `innermost(n)`, `depth(n)`, `body(header)` and `irreducible_regions` |
| `data_flow(accesses)` | | A `DataFlow`, below |
| `split_edges(splits)` | | The tree of the graph with a new node on each of those edges, below |

A *natural loop* has a header, which is the only way into it, and latches, which are the nodes in it that have an edge back to the header. All the edges back to one header make one loop. The examples from here on are tests, in which each `expect` shows an answer.

```stet
import local/dominators { DominatorTree, PostDominatorTree }

test "a branch inside a loop" {
  // 1 branches to 2 and 3, which meet at 4. That goes back to 1, or on to the exit, 5.
  edges: List<List<Int>> = [[1], [2, 3], [4], [4], [1, 5], []]

  tree = DominatorTree.new(0, node => edges[node])
  expect tree.dominates(1, 4) and not tree.dominates(2, 4)
  expect tree.frontier(2) == [4] and tree.iterated_frontier([2]) == [1, 4]
  expect tree.loops().body(1) == [1, 2, 3, 4]

  post_tree = PostDominatorTree.new(0, [5], node => edges[node])
  expect post_tree.immediate_post_dominator(1) == 4
  expect post_tree.frontier(2) == [1]
}
```

## Data flow
`data_flow` places the merge points of all the variables at once, and says which write each read sees. That's pruned SSA form. Give it a function that lists a node's reads and writes in order. A variable can be of any type that a node can.

**An iterated frontier and a variable's merge points aren't the same.** The iterated frontier of the nodes that write a variable has every node where different values of it can meet. A *merge point* is one of those nodes that a read needs: some path from its start reads the variable before writing it. `iterated_frontier` gives all of the nodes, and `data_flow` gives only the merge points.

```stet
import local/dominators { Access, DominatorTree }

test "a write in one arm of a branch" {
  edges: List<List<Int>> = [[1, 2], [3], [3], []]
  accesses: List<List<Access<Text>>> = [[], [:write("x"), :write("t")], [], [:read("x")]]

  flow = DominatorTree.new(0, node => edges[node]).data_flow(node => accesses[node])
  expect flow.merged_at(3) == ["x"]  // Nothing reads t, so it doesn't merge.
  expect flow.source(3, 0) == :merge(3)
  expect (flow.inputs(3, "x") else []).map(input => input.source) == [:write(1, 0), :entry]
  expect flow.possibly_unset_reads().map(place => place.node) == [3]
}
```

An access is known by its node and its position, from 0. A source is `:write(node, position)`, `:merge(node)`, or `:entry`, which is the variable's value just before the root first runs. A merge point comes before its node's accesses.

| `DataFlow` | What it gives |
|-|-|
| `merged_at(n)` | The variables that merge at the node |
| `inputs(n, variable)` | The merge point's inputs, each a `predecessor` and the `source` that holds at its end. At the root, the first is for the entry, and its `predecessor` is none. |
| `source(n, position)` | The read's source |
| `uses_of_write(n, position)`, `uses_of_merge(n, variable)` | The `reads` whose source it is, each a `node` and a `position`, and the `inputs`, each a merge point's `node` and a `predecessor` |
| `possibly_unset_reads()` | The reads that some path from the root gets to with no write of their variable |

Lists are in ascending order, by node and then by position, variable or predecessor. A question about a read, a write or a merge point that isn't there gives none, even at a negative position. One about an unreachable node fails with `Unreachable`.

## Splitting edges
`split_edges` puts a new node on each of some edges, as a compiler does to make a place for a merge point's copies. It returns a new tree, which has every call that the original has. The original doesn't change, and the successor function isn't called again.

```stet
import local/dominators { DominatorTree, Split }

test "a branch that skips a block" {
  edges: List<List<Int>> = [[1, 2], [2], []]
  tree = DominatorTree.new(0, node => edges[node])

  skipping = tree.split_edges([Split { source: 0, target: 2, node: 9 }])
  expect skipping.children(0) == [1, 2, 9] and skipping.frontier(9) == [2]

  // This edge is the only way into 1, so its new node dominates 1.
  entering = tree.split_edges([Split { source: 0, target: 1, node: 9 }])
  expect entering.dominators(1) == [1, 9, 0]
}
```

The edge, however often it was repeated, is replaced by one from `source` to `node` and one from there to `target`. The new node is a child of the source, and each old node stays under the nodes that it was under. **If the edge was the only way into its target, the target becomes the new node's child.** That's when the target isn't the root, and dominates each of its other predecessors. No other old node gets a new parent.

The first bad split fails the whole call, with the first of these that's true of it:

| Failure | When |
|-|-|
| `Unreachable { node }` | The original tree lacks its source, or else its target. |
| `NoSuchEdge { source, target }` | There's no such edge, or the list has split it already. |
| `NodeTaken { node }` | Its new node is in the tree, or the list has used it already. An unreachable node's name is free. |

## Awkward graphs
- **An unreachable node** isn't in either tree. A yes-or-no question about one is false, `body` is none, and any other question fails with `Unreachable`.
- **A node that reaches no exit** isn't in the post-dominator tree. `nodes_reaching_no_exit()` lists them. A yes-or-no question about one is false, and any other fails with `ReachesNoExit`.
- **A cycle that forms no natural loop,** because none of its nodes dominates the rest, is listed in `irreducible_regions`.

## Speed
Trees are built by the Lengauer-Tarjan algorithm in O(edges × log nodes) time, and nothing recurses. Only `frontiers()` can be quadratic, since its answer can be. On a random graph of a million nodes, the tree and all the retained weights take under a second.

A question about one node takes about as long as its answer is. In both trees:
- **`frontier(n)`** takes a logarithm for each node in its answer. For that, a tree keeps an index of under two bytes for each edge.
- **`iterated_frontier`** costs about as much as the frontiers of its nodes and of its answer, and never much more than one pass over the graph.
- **A nearest common dominator** takes as long as its distance from whichever node is nearer to it. So it's only slow if both are far below it.

`split_edges` builds its tree afresh from the edges that the original keeps, in time near-linear in the graph and the list. Even one split costs about as much as `new`, so give one call all of them. Building a tree of a million nodes and splitting 500,000 of its edges takes about a second.

On ordinary code, `data_flow` takes time near-linear in the graph, the accesses and the answer. That's sequences, with branches and loops that are both nested only a few deep, and early returns to a shared exit. It doesn't matter how far a read is from its write, or how many edges lead to a node where nothing merges. A million nodes with 500,000 variables take one to four seconds. A question to the `DataFlow` then takes about as long as its answer is.

Besides its accesses and its answer, a variable costs about as much as the cheaper of two searches, and never much more than one pass over the graph. One goes through the frontiers of its writes and of the nodes in their iterated frontier. The other goes back from its reads to its writes.

So a variable costs little if every path to each of its reads writes it just a few nodes earlier, whatever branches and loops surround those nodes. A chain of 100,000 `else if` in a loop, with such a variable in each arm, takes half a second. There's one exception. A branch with very many arms doesn't count as a few nodes if the variable is also written somewhere that the branch strictly dominates. Such a variable costs the arms or its frontiers, whichever is less.

Two more limits apply to `data_flow`:
- **A merge point can have very many inputs.** It has one for every predecessor, and an input takes about 60 bytes, even if you only want `possibly_unset_reads`. If 8,000 variables all merge at the header of a loop that has 8,000 `continue`s, that's 3.8 GB and three seconds. Nothing limits that but the machine's memory.
- **Variables are slow if they're read far from their writes, and have large frontiers too.** The time can then be variables × edges. One that's written d loops deep costs d² at worst. In deeply nested branches that each have a join of their own, such as thousands of `else if` in a loop, a write can cost a step for every join that it leads to. Tangles of jumps, such as a random graph, can cost a pass for each variable.

## What's proved, and what's tested
The package's answers are proved right for every graph of Ints, apart from the few things that are listed under "Only tested". Its speed is only tested.

### Proved
These are proved for every graph, all the way from the successor function to the answer. "Where the proofs stop", below, says for which functions and types of node. proved.stet spells out the main ones in terms of paths alone.

**Dominance**
- `is_reachable(n)` is true exactly when there's a path from the root to `n`.
- `dominates(a, b)` is true exactly when `b` is reachable, and every path from the root to it passes through `a`.
- The post-dominator tree's `has(n)` is true exactly when `n` is reachable and reaches an exit. `post_dominates(a, b)` is true exactly when it has `b`, and every path from `b` to an exit passes through `a`.
- The `strictly_` forms say the same of two different nodes.
- `immediate_dominator(n)` is the nearest node that strictly dominates `n`, and is none only if no node does. The same goes for `immediate_post_dominator(n)`.
- `nearest_common_dominator(a, b)` is the lowest node that dominates both. The same goes for `nearest_common_post_dominator(a, b)`, which is none only if no node post-dominates both.
- These lists have just the right nodes: a tree's nodes, its top nodes, those that reach no exit, a node's children, and what's above or below a node.
- A question about particular nodes, if it can fail, does so exactly when one of them isn't in the tree. The failure names such a node, and is `Unreachable` or `ReachesNoExit` according to which is true of it.

**Frontiers,** in both trees
- `frontier(n)` has just the nodes where the dominance, or post-dominance, of `n` ends. `frontiers()` has that for each node in the tree, and for no other.
- `iterated_frontier(nodes)` has just the frontiers of `nodes`, the frontiers of what's in those, and so on.

**Loops**
- A node is a header exactly when it can get back to itself through only nodes that it dominates. Its `body` has just the nodes that can get to it in that way, and its latches are just the nodes that it dominates and that have an edge to it.
- The header is the only way into a loop's body.
- The loops that have a node are just `innermost(n)` and its parents, and `depth(n)` counts them. Each loop's `children`, `own_nodes` and `depth` agree with that.
- An irreducible region has just the nodes that can get to each other without a back edge, which is an edge from a latch to its header. Every cycle that has no back edge is in a region.
- A reachable node is on a cycle exactly when it's in a loop or an irreducible region.

**Retained weights**
- `retained_weights` has an entry for each reachable node and no other. That's exactly the node's weight, plus that of each other node that would be unreachable without it. It only reports an overflow for a total that doesn't fit, and names the least such node.

**Data flow**
- A variable merges at a node exactly when that's in the iterated frontier of the reachable nodes that write it, and some path from the node's start gets to a read of it before any write. `merged_at` and `inputs` both agree with that.
- `source` is none exactly when there's no read at that position. On every path from the root to a read, the last write or merge point of its variable is that read's source, or the entry value if there's neither.
- A merge point has an input from just the reachable nodes with an edge to it, and from the entry if it's at the root. On every path to the end of such a node, the last write or merge point is that input's source, in the same way.
- `possibly_unset_reads` has just the reads that some path from the root gets to with no write of their variable.
- A question fails exactly when its node is unreachable, and names that node.

**Splitting edges**
- The result has the same root, and just the old nodes and the new ones. Its edges are the old ones, with each that's split replaced by its two halves.
- In the result, one node dominates another exactly when every path along those edges from the root to the second passes through it. That still holds if the result is split again.
- A new node's immediate dominator is its edge's source. One old node dominates another exactly when it did before.
- The call fails exactly when a split is bad, and the failure is the one that the table above gives for the first of those.
- The original tree can't change, since the call only reads it.

**Order and repeats**
- Each list or map of nodes is in its stated order, and has no node twice, apart from data flow's lists and two cases that are only tested, below. No node is in two irreducible regions.

**Ending, and not panicking**
- Every call ends, if the functions that it's given do. But building a tree only ends on an endless graph because memory runs out, or by a panic at 2^32 nodes, so bound a graph that you generate. A program that imports the package can say `must terminate`.
- No index, sum, conversion or `require` in the package's own code can fail. `stet add` reports five calls of `panic`. Four are in lookups whose keys are proved to be there, and the other is for a graph of 2^32 nodes or more.

### Where the proofs stop
- They cover successor, weight and access functions that have no side effects, and they take std's lists, maps and sorts to work as documented.
- All of the above is proved for any graph whose nodes and variables are Ints. test/node_types.stet has each call's own claims proved for u32s, lists of Ints and one type of record too, but those leave out some results, such as what data flow's answers say about paths.
- Other types, such as Text or a record of your own, run the same code, but aren't proved here for every graph. If your program's claims rest on the package's, it proves what it needs again for its own types, which takes a minute or two the first time.
- A split tree has no successor function, so its frontiers, loops, weights and data flow are proved in terms of its own edges and dominance.
- The claims about order take `<` on nodes to be a total order. That's proved of Int, and the prover can't show it of lists.
- A claim about an answer is about the calls that return, so it says nothing if your function panics or memory runs out.

### Only tested
- **A few facts about order** aren't proved: a loop's `body` has no node twice, the irreducible regions are in order among themselves, and data flow's lists are in order, with nothing in them twice.
- **What `uses_of_write` and `uses_of_merge` give** isn't proved.
- **Two rules about splits** aren't proved: the one that says when a target moves under its new node, and that an empty list changes nothing.
- **How your functions are called** isn't proved. That's how often and in what order they're called, and that their failures are passed on.
- **Time and depth** are tested by the scripts test/time_*.stet, on graphs of a million nodes in the shapes that are worst for simpler algorithms. A shape takes up to three seconds, and fails at 20 s of CPU time. That catches quadratic work, but not a small slowdown.
- **Importing** is tested by the scripts in slow/, which release programs that use the package, with many types of node, and run the first program above. The gate doesn't run them.

The tests also compare every answer with a slow model that's written from the definitions. They use all graphs of three nodes, all of four that have no edge from a node to itself, and random ones of up to 30. Frontiers, loops, data flow and splits are compared on graphs of 260 to 400 nodes as well. For a split tree, only dominance and failures are compared with the model, and the other answers with those of a tree that's built from the new graph.

To check the package yourself, run `stet prove --thorough` and then `stet test --thorough --scripts` in its folder. Those are the gate that every change has to pass.
