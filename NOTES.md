# Notes

## Open questions about the spec
- **Should a branch into an endless loop count against post-dominance?** The spec's definition only
  has paths that end at an exit, so here it doesn't, and such a branch controls nothing. A caller
  who wants it to count adds a node of that loop to the exits.
- **Is an exit that the root can't reach a mistake?** It's ignored, since a compiler's list of
  returning blocks may well have dead ones, and they can't change any answer.

## Rules that must always hold
1. One node dominates another exactly when every path from the root to the second passes through it.
2. One node post-dominates another exactly when every path from the second to an exit passes
   through it.
3. A frontier has just the nodes where a node's dominance ends, so no merge point is missed and
   none is added.
4. A node's retained weight is its own plus that of everything that its removal would make
   unreachable. It's never rounded, wrapped or clamped.
5. Every cycle is reported, as part of a natural loop or of an irreducible region, and nothing is
   called a loop unless its header is the only way in.
6. A node that's unreachable, or that reaches no exit, is never given a made-up answer.
7. No graph is too deep, and building a tree takes near-linear time whatever the graph's shape.

## Other rules
- The successor function is called once for each reachable node, and for no other node.
- Repeated edges, exits and definitions count once. An edge may lead to its own node, or to the root.
- An exit may have successors of its own.
- A weight may be zero or negative. If several totals don't fit in an Int, the failure names the
  least of their nodes.
- Back edges to the same header make one loop. A node with an edge to itself is a loop.
- Only the nodes that are given as exits are exits. A node with no successors isn't one by itself.
