// Gives the caller's variables numbers, so that the rest of data flow needn't be generic.
import ./accesses { Access }

// Each node's accesses, to variables whose numbers are less than `variable_count`.
pub type NumberedAccesses {
  pub readonly by_node: List<List<Access<Size>>>,
  pub readonly variable_count: Size,
}
  claim are_numbered(@by_node, @variable_count)

// `lists` has the accesses of each node. A variable's number is its position in the map.
pub fn number_variables<Variable: Key + Copy + Owned>(
  lists: [List<Access<Variable>>],
) -> (Map<Variable, ()>, NumberedAccesses) {
  claim result.1.by_node.size == lists.size and result.1.variable_count == result.0.size
  claim every node, list in lists { are_numbered_by(result.0, list, result.1.by_node[node]) }

  var variables = Map<Variable, ()>(), by_node = List<List<Access<Size>>>()
  for done, list in lists {
    // These spare an importer's prover from finding them again for its own type of variable.
    invariant by_node.size == done and are_numbered(by_node, variables.size)
    invariant every i in 0..done { are_numbered_by(variables, lists[i], by_node[i]) }

    by_node.push(number_list(list, edit variables))
  }

  variable_count = variables.size
  (variables, NumberedAccesses { by_node, variable_count })
}

fn number_list<Variable: Key + Copy + Owned>(
  accesses: [Access<Variable>],
  edit variables: Map<Variable, ()>,
) -> List<Access<Size>> {
  claim are_numbered_by(variables, accesses, result) and keeps_numbers(old variables, variables)

  var numbered = List<Access<Size>>()
  for done, access in accesses {
    // A new variable goes at the end of the map, so the numbers that were given out stay right.
    invariant numbered.size == done
      and keeps_numbers(old variables, variables)
      and every i in 0..done { is_numbered_by(variables, accesses[i], numbered[i]) }

    numbered.push(match access {
      :read(variable) => :read(variables.position_or_insert(variable, ()))
      :write(variable) => :write(variables.position_or_insert(variable, ()))
    })
  }

  numbered
}

pub spec fn are_numbered(accesses: [List<Access<Size>>], count: Int) -> Bool {
  every list in accesses {
    every access in list {
      match access {
        :read(variable) | :write(variable) => variable < count
      }
    }
  }
}

spec fn is_numbered_by<Variable: Key + Owned>(
  variables: Map<Variable, ()>,
  access: Access<Variable>,
  numbered: Access<Size>,
) -> Bool {
  match numbered {
    :read(number) =>
      number < variables.size and access is :read(variable) and variables.key_at(number) == variable
    :write(number) => number < variables.size
      and access is :write(variable)
      and variables.key_at(number) == variable
  }
}

pub spec fn are_numbered_by<Variable: Key + Owned>(
  variables: Map<Variable, ()>,
  accesses: [Access<Variable>],
  numbered: [Access<Size>],
) -> Bool {
  numbered.size == accesses.size
    and every i, access in accesses { is_numbered_by(variables, access, numbered[i]) }
}

spec fn keeps_numbers<Variable: Key + Owned>(
  before: Map<Variable, ()>,
  after: Map<Variable, ()>,
) -> Bool {
  before.size <= after.size
    and every number in 0..before.size { after.key_at(number) == before.key_at(number) }
}
