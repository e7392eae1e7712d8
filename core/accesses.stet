// The reads and writes of variables, and where their values come from. The types serve for the
// caller's own nodes and variables, and for numbered ones.

pub type Access<Variable: Owned> = read(Variable) | write(Variable)

// Where an access is. Its position is among those of its node, from 0.
pub data Place<Node: Owned> { node: Node, position: Size }

// Where a variable got its value: before the root first ran, from the write at a node and a
// position, or from the merge point at a node.
pub type Source<Node: Owned> = entry | write(Node, Size) | merge(Node)

// The source that holds at the end of a node with an edge to a merge point. `predecessor` is none
// for the input that a merge point at the root has for the entry.
pub data Input<Node: Owned> { predecessor: Node?, source: Source<Node> }

// Where an input is: the node of its merge point, and the node that it comes from.
pub data Edge<Node: Owned> { node: Node, predecessor: Node }

// The reads and the inputs that have one source.
pub data Uses<Node: Owned> { reads: List<Place<Node>> = [], inputs: List<Edge<Node>> = [] }

// What each node does with one variable.
pub data Usage {
  // For each node that writes it, the position of the last write.
  last_writes: Map<u32, Size> = Map(),
  // For each read, the position of the last write before it in the same node, if there is one.
  reads: Map<Place<u32>, Size?> = Map(),
}

// Sorts each numbered node's accesses by their variables, whose numbers are less than `count`.
internal fn usages(accesses: [List<Access<Size>>], count: Size) -> List<Usage> {
  var all = List.filled(count, Usage {})
  for number, list in accesses {
    node = u32(number)
    for position, access in list {
      match access {
        :write(variable) => all[variable].last_writes[node] = position
        :read(variable) => {
          edit usage = all[variable]
          usage.reads[Place { node, position }] = usage.last_writes.get(node)
        }
      }
    }
  }

  all
}

// Returns the nodes that read the variable before they write it.
pub fn Usage.early_readers(self) -> List<u32> {
  @reads.filter_map((place, last_write) => if last_write is none { place.node } else { none })
}
