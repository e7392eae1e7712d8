// A list of keys, in which it takes logarithmic time to find the next one that's below a limit.

// The cells are complete binary trees, laid out in preorder. A cell's subtree is the `span` cells
// that start with it, and `least` is the least of their keys.
data Cell { key: Int, least: Int, span: Span }

type Span = Size where it >= 1

pub type Minima { cells: List<Cell> }

pub fn Minima.new(keys: [Int]) -> Minima {
  var cells = keys.map(key => Cell { key, least: key, span: 1 })
  for at in reverse 0..cells.size {
    // If the next two trees are the same size, they become this cell's children.
    left = cells.get(at + 1) else continue
    right = cells.get(at + 1 + left.span) else continue
    if left.span != right.span { continue }
    least = min(keys[at], min(left.least, right.least))
    cells[at] = Cell { key: keys[at], least, span: 1 + left.span + right.span }
  }

  Minima { cells }
}

// Returns the first position from `start` on whose key is less than `limit`.
pub fn Minima.next_below(self, start: Size, limit: Int) -> Size? {
  var at = start
  while @cells.get(at) is some(cell) {
    decreases @cells.size - at

    if cell.key < limit { return at }
    at += if cell.least < limit { 1 } else { cell.span }
  }

  none
}
