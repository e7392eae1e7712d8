// Where one variable is written and read. That's all that its searches know about it.
import ./accesses { Access, Place, last_write }
import ./numbered_accesses { are_numbered }

pub data Sites {
  // For each node that writes it, the position of the last write.
  last_writes: Map<u32, Size> = Map(),
  // For each read, the position of the last write before it in the same node, if there is one.
  reads: Map<Place<u32>, Size?> = Map(),
}

// `count` is the number of variables.
internal fn sites_by_variable(accesses: [List<Access<Size>>], count: Size) -> List<Sites> {
  proved require accesses.size <= u32.max_value(), are_numbered(accesses, count)
  claim result.size == count
  claim every variable, sites in result { sites.is_of(accesses, variable) }

  var all = List.filled(count, Sites {})
  for number, list in accesses {
    invariant every variable, sites in all { sites.is_up_to(accesses, variable, number, 0) }

    node = u32(number)
    for position, access in list {
      invariant every variable, sites in all {
        sites.is_up_to(accesses, variable, number, position)
      }

      match access {
        :write(variable) => all[variable].last_writes[node] = position
        :read(variable) => {
          edit sites = all[variable]
          sites.reads[Place { node, position }] = sites.last_writes.get(node)
        }
      }
    }
  }

  all
}

// Returns the nodes that read the variable before they write it.
pub fn Sites.early_readers(self) -> List<u32> {
  claim every node: u32 { result.has(node) == @reads_early(node) }

  @reads.filter_map((place, last_write) => if last_write is none { place.node } else { none })
}

pub spec fn Sites.reads_early(self, node: u32) -> Bool {
  opaque

  any place, last_write in @reads { place.node == node and last_write is none }
}

// Whether all its nodes are less than `count`.
pub spec fn Sites.fits(self, count: Int) -> Bool {
  (every node, _ in @last_writes { node < count })
    and every place, _ in @reads { place.node < count }
}

// Whether it has just what `accesses` do with that variable.
pub spec fn Sites.is_of(self, accesses: [List<Access<Size>>], variable: Size) -> Bool {
  @is_up_to(accesses, variable, accesses.size, 0)
}

// The same, but only for the accesses that come before a position of a node.
spec fn Sites.is_up_to(
  self,
  accesses: [List<Access<Size>>],
  variable: Size,
  end_node: Int,
  end_position: Int,
) -> Bool {
  (every node: u32 {
    @last_writes.get(node)
      == if node <= end_node and node < accesses.size {
        count = if node < end_node { accesses[node].size } else { end_position }
        last_write(accesses[node], variable, count)
      } else {
        none
      }
  })
    and (every place: Place<u32> {
      @reads.has(place)
        == ((place.node < end_node or (place.node == end_node and place.position < end_position))
          and place.node < accesses.size
          and accesses[place.node].get(place.position) is some(:read(read_variable))
          and read_variable == variable)
    })
    and every place, earlier in @reads {
      earlier == last_write(accesses[place.node], variable, place.position)
    }
}
