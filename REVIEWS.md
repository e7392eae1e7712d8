# Reviews

## 2027-01-07, of 7d4c17d
**No bug found.** Everything was tried from programs that import the package.

- **Answers:** 2,000 random graphs of up to 70 nodes, with shuffled and negative names, repeated edges, edges to the root and unreachable nodes, were compared with a new model that was written from the definitions. That covered both trees, frontiers, loops, regions, weights and data flow, with its uses and the order of its lists. Each tree was then given three lists of splits in a row, some of them bad, and compared again after each. Nothing differed, and the short rule for when a split's target moves always held.
- **Odd values:** 16 types of node, among them Text, tuples, Decimals, i128, Bool and `()`; weights at both ends of Int, with totals that only just fit or don't; positions far out of range; and functions that fail with the package's own `Unreachable`.
- **Time:** 11 shapes at 100,000 and a million nodes, edges or variables, with every edge split, and again with names that are multiples of 2^40 and with the successors reversed. They included a switch in a loop, a ladder of `goto` cleanups, one handler for every node, one huge block, a grid and a complete graph. All grew near-linearly.
- **Importing:** the demo was released as an importer under `must terminate`, with README.md's examples as its tests. So were importers with Text and tuple nodes, whose claims rest on the package's.

### For the owner to decide
README.md or NOTES.md names each of these, so none is counted as a bug.

1. **May a split move its target?** It's still open in NOTES.md. Splitting 0→1 by 9 in the graph 0→1 gives `dominators(1) == [1, 9, 0]`. That's right by SPEC.md, but a caller who relies on the ticket's "nothing else should need to move" would keep a stale parent for 1.
2. **Should splitting one edge at a time be quick?** Each call rebuilds the tree. In a sequence of 10,000 `if`s (30,000 nodes), splitting each skipping edge by its own call took 62 s. One call for them all took 22 ms, and gave the same frontiers. It would hurt a compiler that splits edges as it finds them.
3. **Should `data_flow` be quick on a long chain of `else if` in a loop?** Give each arm its own join, and its own variable, which both sides of an inner `if` write and which is read just after that. 8,000 arms took 5 s and 16,000 took 21 s, though each variable merges only once. Without the loop, 32,000 arms took under 0.1 s. It would hurt on a generated interpreter or parser.
4. **Should `iterated_frontier` be quick for each of many variables?** In a sequence of `if`s, one call for each arm took 1 s for 10,000 and 5 s for 20,000, though each answer is one node. A caller who wants pruned SSA form can use `data_flow` instead.

A branch into an endless loop, and an exit that the root can't reach, behave as the owner has already settled.
