// A list of keys, in which it takes logarithmic time to find the next one that's below a limit.

// The cells are complete binary trees, laid out in preorder. A cell's subtree is the `span` cells
// that start with it, and `least` is the least of their keys.
data Cell { key: Int, least: Int, span: Span }

type Span = Size where it >= 1

pub type Minima { cells: List<Cell> }
  claim every at in 0..@cells.size { is_summed_up(@cells, at) }

pub fn Minima.new(keys: [Int]) -> Minima {
  claim result.keys() == keys

  var cells = keys.map(key => Cell { key, least: key, span: 1 })
  for at in reverse 0..cells.size {
    invariant every i in 0..cells.size { cells[i].key == keys[i] and is_summed_up(cells, i) }

    // If the next two trees are the same size, they become this cell's children.
    left = cells.get(at + 1) else continue
    right = cells.get(at + 1 + left.span) else continue
    if left.span != right.span { continue }
    least = min(keys[at], min(left.least, right.least))
    cells[at] = Cell { key: keys[at], least, span: 1 + left.span + right.span }
  }

  Minima { cells }
}

// Returns the first position from `start` on whose key is less than `limit`.
pub fn Minima.next_below(self, start: Size, limit: Int) -> Size? {
  claim if result is some(at) { start <= at < @keys().size and @keys()[at] < limit }
  claim every i in start..(result else @keys().size) { @keys()[i] >= limit }

  var at = start
  while @cells.get(at) is some(cell) {
    // A subtree is only skipped if none of its keys is below the limit.
    invariant at >= start and every i in start..min(at, @cells.size) { @cells[i].key >= limit }
    decreases @cells.size - at

    if cell.key < limit { return at }
    at += if cell.least < limit { 1 } else { cell.span }
  }

  none
}

pub spec fn Minima.keys(self) -> [Int] { @cells.map(cell => cell.key) }

spec fn is_summed_up(cells: [Cell], at: Int) -> Bool {
  0 <= at < cells.size
    and at + cells[at].span <= cells.size
    and every i in at..at + cells[at].span { cells[at].least <= cells[i].key }
}
