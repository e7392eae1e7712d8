# Notes

## Open questions about the spec
- **Does a branch with very many arms count as "a few nodes"?** A variable that's written just
  before one and read just after it is cheap, unless it's also written somewhere that the branch
  strictly dominates. It then costs the arms or its frontiers, whichever is less. That only matters
  if the variables, the arms and the nesting around them all run to thousands. README.md lists it as
  a limit.

## Rules that must always hold
1. One node dominates another exactly when every path from the root to the second passes through it.
2. One node post-dominates another exactly when every path from the second to an exit passes
   through it.
3. A frontier has just the nodes where a node's dominance ends, so no merge point is missed and
   none is added.
4. A node's retained weight is its own plus that of everything that its removal would make
   unreachable. It's never rounded, wrapped or clamped.
5. Every cycle is reported, as part of a natural loop or of an irreducible region, and nothing is
   called a loop unless its header is the only way in.
6. A node that's unreachable, or that reaches no exit, is never given a made-up answer.
7. No graph is too deep, and building a tree takes near-linear time whatever the graph's shape.
8. On every path from the root to a read, the last write or merge point of its variable is that
   read's source. If there's neither, its source is the entry value. The same goes for each input of
   a merge point.
9. A variable merges at a node exactly when that's in the iterated frontier of the reachable nodes
   that write it, and some path from the node's start gets to a read of it before any write of it.
   So no merge point that a read needs is missing, and none is placed that no read needs.
10. A read is reported as possibly unset exactly when some path from the root gets to it with no
    write of its variable.
11. After edges are split, the tree has just the old nodes and the new ones, and a new node's
    immediate dominator is its edge's source.
12. The original tree answers as before, whether a call to split its edges succeeds or fails.
13. If a program builds and makes no claim of its own, the package doesn't stop its release, whatever
    its types of node and variable, and whichever calls it makes.

## Other rules
- The successor function is called once for each reachable node, and for no other node.
- Repeated edges, exits and definitions count once. An edge may lead to its own node, or to the root.
- An exit may have successors of its own.
- A weight may be zero or negative. If several totals don't fit in an Int, the failure names the
  least of their nodes.
- Back edges to the same header make one loop. A node with an edge to itself is a loop.
- Only the nodes that are given as exits are exits. A node with no successors isn't one by itself.
- A branch into an endless loop doesn't count against post-dominance, so it controls nothing. A
  caller who wants it to count adds a node of that loop to the exits.
- An exit that the root can't reach is ignored.
- The function that lists accesses is called once for each reachable node, and for no other node.
- A merge point comes before its node's accesses. It has one input for each reachable node with an
  edge to it, however often that edge is repeated. At the root it has one more, first, for the entry.
- The uses of a write or a merge point are two lists, one of reads and one of inputs. An input is
  ordered by its merge point's node, and then by the node that it comes from.
- Asking about a read, a write or a merge point that isn't there gives none, even at a negative
  position. If the node is unreachable, the question fails instead.
- On ordinary code, `data_flow` takes time near-linear in the graph, the accesses and the answer.
  Ordinary code has its branches, as well as its loops, nested only a few deep.
- A split replaces an edge, however often it was repeated, with one from its source to the new node
  and one from there to its target. The successor function isn't called again.
- A split's target moves under the new node exactly when it isn't the root, and it dominates each
  of its other predecessors. No other old node gets a new immediate dominator.
- The first bad split in a list fails the whole call. Its source is checked first, then its target,
  then its edge and then its new node, each against the original tree and the splits before it.
- An edge that the list has split already fails in the same way as one that was never there.
- A new node may have the name of an unreachable one, and doesn't get that node's edges.
- Splitting edges takes time near-linear in the graph and the list.
- A nearest common dominator or post-dominator takes about as long as its distance from whichever
  node is nearer to it.
- In both trees, a node's frontier takes about as long as its answer is, give or take a logarithm.
- In both trees, an iterated frontier costs about as much as the frontiers of the given nodes and of
  its answer, and never much more than one pass over the graph.
- In `data_flow`, a variable costs little if every path to each of its reads writes it just a few
  nodes earlier, whatever branches and loops surround those nodes.
