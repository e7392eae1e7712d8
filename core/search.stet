// Explores a caller's graph depth first, and gives each node a number, so that the algorithms can
// work on plain lists.

import ./adjacency { is_listed }
import ./routes { leads_to }

// Nodes are numbered in the order that they're found, so the root is 0.
pub type Search<Node: Key + Owned> {
  // A node's number is its position in this map.
  pub readonly numbers: Map<Node, ()>,
  // The node that each one was first reached from. The root's entry is 0.
  pub readonly parents: List<u32>,
  // Edge i goes from sources[i] to targets[i].
  pub readonly sources: List<u32>,
  pub readonly targets: List<u32>,
} where numbers.size == parents.size <= u32.max_value(), sources.size == targets.size
  claim is_depth_first(@parents, @sources, @targets)

// An edge that hasn't been followed yet.
type Pending<Node: Owned> { source: u32, target: Node }

// Calls `successors` once for each node that the root reaches.
pub fn explore<Node: Key + Copy + Owned, E>(
  root: Node,
  successors: fn(Node) -> List<Node> fails E,
) -> Search<Node> fails E {
  claim if succeeds { result.numbers.key_at(0) == root }
  claim if succeeds { result.has_edges_of(successors) }

  var numbers = Map<Node, ()>(), parents: List<u32> = [0]
  var sources = List<u32>(), targets = List<u32>()
  numbers[root] = ()

  // A node is numbered when an edge to it is popped, and not when one is pushed. That's what makes
  // the search depth first, which the Lengauer-Tarjan algorithm relies on.
  var pending = edges_from(0, successors(root))
  while pending.pop() is some(edge) {
    invariant numbers.size == parents.size <= u32.max_value() and sources.size == targets.size
    invariant is_depth_first(parents, sources, targets)

    // The edges that are waiting start on the way from the root to the newest node, in that order.
    invariant every waiting in pending { is_ancestor(parents, waiting.source, parents.size - 1) }
    invariant every j in 0..pending.size {
      every i in 0..j { pending[i].source <= pending[j].source }
    }

    invariant numbers.key_at(0) == root
    invariant every i, source in sources {
      leads_to(successors, numbers.key_at(source), numbers.key_at(targets[i]))
    }

    invariant every waiting in pending {
      leads_to(successors, numbers.key_at(waiting.source), waiting.target)
    }

    invariant every source in 0..numbers.size {
      every target: Node {
        if leads_to(successors, numbers.key_at(source), target) {
          (numbers.position(target) is some(found) and is_listed(sources, targets, source, found))
            or any waiting in pending { waiting.source == source and waiting.target == target }
        }
      }
    }

    // Even the search of an endless graph ends, since the map fills up.
    decreases (u32.max_value() - numbers.size, pending.size)

    position = numbers.position_or_insert(edge.target, ())
    if numbers.size > u32.max_value() { panic("a Map has fewer than 2^32 entries") }
    number = u32(position)
    sources.push(edge.source)
    targets.push(number)
    if numbers.size == parents.size { continue }  // The target had been found already.

    parents.push(edge.source)
    pending.append(edges_from(number, successors(edge.target)))
  }

  Search { numbers, parents, sources, targets }
}

fn edges_from<Node: Copy + Owned>(source: u32, targets: [Node]) -> List<Pending<Node>> {
  targets.map(target => Pending { source, target })
}

// Whether `a` is `b`, or is above it in the search tree. With nodes numbered depth first, that's so
// if the search didn't go back above `a` before it found `b`.
pub spec fn is_ancestor(parents: [u32], a: Int, b: Int) -> Bool {
  0 <= a <= b < parents.size and every node in a + 1..=b { parents[node] >= a }
}

// The parents form a tree out of the graph's edges, and an edge to a higher number only leads down
// that tree.
pub spec fn is_depth_first(parents: [u32], sources: [u32], targets: [u32]) -> Bool {
  parents.size >= 1
    and parents[0] == 0
    and sources.size == targets.size
    and (every node in 1..parents.size {
      parents[node] < node and is_listed(sources, targets, parents[node], node)
    })
    and every edge, source in sources {
      source < parents.size
        and targets[edge] < parents.size
        and (source >= targets[edge] or is_ancestor(parents, source, targets[edge]))
    }
}

// The edges that were found are just those that `successors` gives the nodes that were found.
pub spec fn Search.has_edges_of<Node: Key + Copy + Owned, E>(
  self,
  successors: fn(Node) -> List<Node> fails E,
) -> Bool {
  opaque

  @sources.size == @targets.size
    and (every edge, source in @sources {
      source < @numbers.size
        and @targets[edge] < @numbers.size
        and leads_to(successors, @numbers.key_at(source), @numbers.key_at(@targets[edge]))
    })
    and every source in 0..@numbers.size {
      every target: Node {
        if leads_to(successors, @numbers.key_at(source), target) {
          @numbers.position(target) is some(number)
            and is_listed(@sources, @targets, source, number)
        }
      }
    }
}
