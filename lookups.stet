// Lookups by the number of a node or a variable, for every part. They panic explicitly, for the
// reason that dominators.stet gives.
part of dominators

// Returns the node or the variable whose number is its position in the map.
fn numbered_key<T: Key + Owned>(numbers: Map<T, ()>, number: Size) -> read T {
  proved require number < numbers.size

  if number >= numbers.size { panic("a number comes from its map") }
  numbers.key_at(number)
}

// Returns a node's entry in a list that has one for each number.
fn entry_at<T>(entries: [T], number: Size) -> read T {
  proved require number < entries.size

  entries.get(number) else panic("the list has an entry for each node")
}
