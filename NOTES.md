# Notes

## Rules that must always hold
1. One node dominates another exactly when every path from the root to the second passes through it.
   It post-dominates the other exactly when every path from that one to an exit does.
2. A frontier has just the nodes where a node's dominance ends, so an iterated frontier misses no
   node and adds none.
3. A node's retained weight is its own plus that of everything that its removal would make
   unreachable. It's never rounded, wrapped or clamped.
4. Every cycle is reported, as part of a natural loop or of an irreducible region, and nothing is
   called a loop unless its header is the only way in.
5. A node that's unreachable, or that reaches no exit, is never given a made-up answer.
6. No graph is too deep, and building a tree takes near-linear time whatever the graph's shape.
7. A variable merges at a node exactly when that's in the iterated frontier of the reachable nodes
   that write it, and some path from the node's start gets to a read of it before any write of it.
   So no merge point that a read needs is missing, and none is placed that no read needs.
8. On every path from the root to a read, the last write or merge point of its variable is that
   read's source. If there's neither, its source is the entry value. The same goes for each input of
   a merge point.
9. A read is reported as possibly unset exactly when some path from the root gets to it with no
   write of its variable.
10. Splitting edges gives a tree with just the old nodes and the new ones, in which a new node's
    immediate dominator is its edge's source. The original tree never changes, even if the call
    fails.
11. If a program builds and makes no claim of its own, the package doesn't stop its release, whatever
    its types of node and variable, and whichever calls it makes.

## Other rules
- A repeated edge or exit counts once, as does a node that's given to `iterated_frontier` twice.
- An edge may lead to the root, or to its own node, which makes that node a loop.
- The exits are just the reachable nodes that are given as exits, whether or not they have
  successors. One that the root can't reach is ignored.
- A branch into an endless loop doesn't count against post-dominance, so it controls nothing. A
  caller who wants it to count adds a node of that loop to the exits.
- A weight may be zero or negative.
- Your functions are asked about the nodes in the order of a depth-first search that takes a node's
  last successor first. If one would fail for several nodes, the first such failure is passed on,
  and a failed weight comes before any overflow.
- If a question has several nodes that aren't in the tree, its failure names the first of them.
