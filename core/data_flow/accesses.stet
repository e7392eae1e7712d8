// The reads and writes of variables, and where their values come from. The types serve for the
// caller's own nodes and variables, and for numbered ones.

pub type Access<Variable: Owned> = read(Variable) | write(Variable)

// Where an access is. Its position is among those of its node, from 0.
pub data Place<Node: Owned> { node: Node, position: Size }

// Where a variable got its value: before the root first ran, from the write at a node and a
// position, or from the merge point at a node.
pub type Source<Node: Owned> = entry | write(Node, Size) | merge(Node)

// The source that holds at the end of a node with an edge to a merge point. `predecessor` is none
// for the input that a merge point at the root has for the entry.
pub data Input<Node: Owned> { predecessor: Node?, source: Source<Node> }

// An edge into `node`. For an input, that's the node of its merge point.
pub data Edge<Node: Owned> { node: Node, predecessor: Node }

// The reads and the inputs that have one source.
pub data Uses<Node: Owned> { reads: List<Place<Node>> = [], inputs: List<Edge<Node>> = [] }

// The position of the variable's last write among the first `count` accesses.
pub spec fn last_write<Variable: Equal + Owned>(
  accesses: [Access<Variable>],
  variable: Variable,
  count: Int,
) -> Size? {
  decreases max(count, 0)
  claim if result is some(at) { at < count and is_write(accesses, variable, at) }
  claim every position in 0..count {
    if count <= Size.largest() and is_write(accesses, variable, position) {
      result is some(at) and position <= at
    }
  }

  last = Size.of(min(count, accesses.size) - 1) else return none
  if is_write(accesses, variable, last) { last } else { last_write(accesses, variable, last) }
}

pub spec fn is_write<Variable: Equal + Owned>(
  accesses: [Access<Variable>],
  variable: Variable,
  position: Int,
) -> Bool {
  accesses.get(position) is some(:write(each)) and each == variable
}

pub spec fn writes<Variable: Equal + Owned>(
  accesses: [Access<Variable>],
  variable: Variable,
) -> Bool {
  any access in accesses { access is :write(written) and written == variable }
}

pub spec fn is_read<Variable: Equal + Owned>(
  accesses: [Access<Variable>],
  variable: Variable,
  position: Int,
) -> Bool {
  accesses.get(position) is some(:read(each)) and each == variable
}

// Whether there's a read of the variable at that position, with no write of it before.
pub spec fn is_early_read<Variable: Equal + Owned>(
  accesses: [Access<Variable>],
  variable: Variable,
  position: Int,
) -> Bool {
  is_read(accesses, variable, position) and last_write(accesses, variable, position) is none
}

// The variable's last write or merge point on a path, up to a position of `nodes[last]`, or the
// entry if there's neither.
pub spec fn last_source<Node: Copy + Owned, Variable: Equal + Owned>(
  accesses: fn(Node) -> List<Access<Variable>>,
  merges: fn(Node) -> Bool,
  variable: Variable,
  nodes: [Node],
  last: Int,
  position: Int,
) -> Source<Node> {
  node = nodes.get(last) else return :entry
  if last_write(accesses(node), variable, position) is some(at) { return :write(node, at) }
  source_before(accesses, merges, variable, nodes, last)
}

// The same, up to the first access of `nodes[last]`. Its merge point comes before that.
pub spec fn source_before<Node: Copy + Owned, Variable: Equal + Owned>(
  accesses: fn(Node) -> List<Access<Variable>>,
  merges: fn(Node) -> Bool,
  variable: Variable,
  nodes: [Node],
  last: Int,
) -> Source<Node> {
  decreases max(last, 0)

  node = nodes.get(last) else return :entry
  if merges(node) { return :merge(node) }
  earlier = nodes.get(last - 1) else return :entry
  list = accesses(earlier)
  if last_write(list, variable, list.size) is some(at) { return :write(earlier, at) }
  source_before(accesses, merges, variable, nodes, last - 1)
}
