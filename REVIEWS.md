# Reviews

## 2027-01-07, of 7d4c17d
**No bug found.** Everything was tried from programs that import the package.

- **Answers:** 2,000 random graphs of up to 70 nodes, with shuffled and negative names, repeated edges, edges to the root and unreachable nodes, were compared with a new model that was written from the definitions. That covered both trees, frontiers, loops, regions, weights and data flow, with its uses and the order of its lists. Each tree was then given three lists of splits in a row, some of them bad, and compared again after each. Nothing differed, and the short rule for when a split's target moves always held.
- **Odd values:** 16 types of node, among them Text, tuples, Decimals, i128, Bool and `()`; weights at both ends of Int, with totals that only just fit or don't; positions far out of range; and functions that fail with the package's own `Unreachable`.
- **Time:** 11 shapes at 100,000 and a million nodes, edges or variables, with every edge split, and again with names that are multiples of 2^40 and with the successors reversed. They included a switch in a loop, a ladder of `goto` cleanups, one handler for every node, one huge block, a grid and a complete graph. All grew near-linearly.
- **Importing:** the demo was released as an importer under `must terminate`, with README.md's examples as its tests. So were importers with Text and tuple nodes, whose claims rest on the package's.

### For the owner to decide
README.md or NOTES.md names each of these, so none is counted as a bug.

1. **May a split move its target?** It's still open in NOTES.md. Splitting 0→1 by 9 in the graph 0→1 gives `dominators(1) == [1, 9, 0]`. That's right by SPEC.md, but a caller who relies on the ticket's "nothing else should need to move" would keep a stale parent for 1.
2. **Should splitting one edge at a time be quick?** Each call rebuilds the tree. In a sequence of 10,000 `if`s (30,000 nodes), splitting each skipping edge by its own call took 62 s. One call for them all took 22 ms, and gave the same frontiers. It would hurt a compiler that splits edges as it finds them.
3. **Should `data_flow` be quick on a long chain of `else if` in a loop?** Give each arm its own join, and its own variable, which both sides of an inner `if` write and which is read just after that. 8,000 arms took 5 s and 16,000 took 21 s, though each variable merges only once. Without the loop, 32,000 arms took under 0.1 s. It would hurt on a generated interpreter or parser.
4. **Should `iterated_frontier` be quick for each of many variables?** In a sequence of `if`s, one call for each arm took 1 s for 10,000 and 5 s for 20,000, though each answer is one node. A caller who wants pruned SSA form can use `data_flow` instead.

A branch into an endless loop, and an exit that the root can't reach, behave as the owner has already settled.

## 2027-01-07, of f4e2fa8
**One bug found.** This review looked where the last one didn't, again from programs that import the package. It found no wrong answer.

### Bug: a program that calls `loops()` can't be released if its nodes are u8s or short arrays
**Input.** Run `stet new user tool empty`, and in that folder `stet add DIR local/dominators`. Make this its src/main.stet, and run `stet release --fresh`:

```stet
import local/dominators { DominatorTree }

fn main() {
  tree = DominatorTree<u8>.new(0, node => [node])
  Console.print("{tree.loops().by_header.size}")
}
```

Then do the same with `DominatorTree<[Int; 2]>.new([0, 0], node => [node])`.

**The right answer.** Both are released, and print 1. README.md says that a node can be any ordered type that can be a Map's key, such as a number. It only mentions proving things again for a program whose claims rest on the package's, and these have no claim and no `must` line.

**What happened.** Both run and print 1, but after about a minute their releases fail, on a claim in the package's own code. So a user only finds out when they come to ship.

| Nodes | What the release says |
|-|-|
| `u8`, `distinct u8`, `[u8; 4]` | `the claim at deps/local.dominators/core/adjacency.stet:11 isn't proved`, because of a step in `DominatorTree.loops`. That was loops.stet:81 for `u8`, and loops.stet:69 for `[u8; 4]`. |
| `[Int; 2]`, `[Int; 3]`, `[u32; 2]`, `[u32; 5]`, `[u64; 4]`, a record whose only field is an `[Int; 2]` | `the claim at deps/local.dominators/loops.stet:147 isn't proved`, which is `is_ascending(result)` in `DominatorTree.latches` |

With `u8`, `[u8; 4]` and `[Int; 2]`, a program that leaves out `loops()` is released, though it uses both trees, frontiers, weights, data flow and splits. With `loops()`, over 20 other types are released, including `i8`, `u16`, `(Int, Int)`, `List<u8>`, `[u16; 8]` and `[u8; 32]`.

### What else was tried
- **Types:** 15 types of node and variable gave the same lists and maps as Ints, in the same order, on random graphs of up to 1,000 nodes, before and after splits. They included index, distinct and refined types, u64s above 2^63, arrays, Frozen, Box, a recursive record and texts of NULs.
- **Ordinary code:** generated functions of 100,000 and a million nodes mixed branches, loops, switches, `try`, short circuits, `break`, `continue` and `return`. Each was tried alone, in a loop, under one handler and as the arms of a switch. `data_flow` grew linearly, to 2.6 s and 1.4 GB for 1.2 million variables.
- **Size:** a heap of 30 million objects took 39 s and 4 GB, with its weights. A binomial search tree of 8 million nodes took 17 s. A million names of 200 bytes, all of them exits, took 5 s, and one huge irreducible region beside 500,000 small ones took under a second.
- **Tasks:** eight tasks split one tree at once, and got the same answers as they did alone. A limit on CPU time stopped the search of an endless graph.
- **Shipping:** the package's own `stet release` passed, as did an importer's `stet prove deps`. Importers with Text, index and u64 nodes were released with claims about both trees, frontiers, loops and weights.
- **Not tried:** builds for JavaScript or Wasm.

### For the owner to decide
These follow from what README.md says, so none is counted as a bug. The last review's four still stand.

1. **Should the order of `nearest_common_dominator`'s arguments matter so much?** In a sequence of 100,000 `if`s, finding the common dominator of all the arms took 37 ms as `(so_far, arm)`, and 10 s as `(arm, so_far)`. It would hurt a compiler that places a value above all its uses.
2. **Should `frontier(n)` be quick for each of many nodes?** In a sequence of 40,000 `if`s, asking about every node took 6 s in either tree, and `frontiers()` took 11 ms for both. It would hurt a pass that asks about each block as it comes to it.
3. **Should a caller be able to get the unset reads without every merge point's inputs?** Take one loop of 8,000 steps, each with a `continue`, and a variable of its own that's written in an `if` and read just after it. Each variable rightly merges at the header, with 8,002 inputs, so `data_flow` took 3.6 GB to report 8,000 unset reads. A generated loop of a million nodes with such reads used up all 24 GB. It would hurt a linter that only wants `possibly_unset_reads`.
