// Sorts sources into nested squares.
//
// Each square is fitted to its own sources, and not cut from a fixed grid. So every split separates
// some sources, and there's no need for a limit on depth.
import ./space { Position, Square }
import ./weights { Source, Totals }

// Adding up this many sources one by one is quicker than splitting their square again.
pub const leaf_size = 8

// A node of the tree. Its sources are those in order[start..end]. Its descendants come straight
// after it in the list of cells, and `next` is the first cell past them.
pub data Cell<P: Position> {
  square: Square<P>,
  start: Size,
  end: Size,
  next: Size,
  totals: Totals<P>,
}

pub type Layout<P: Position> {
  pub readonly sources: List<Source<P>>,
  pub readonly order: List<Int>,  // Indexes into sources, with each cell's side by side.
  pub readonly cells: List<Cell<P>>,
}

pub fn Layout.new(take sources: List<Source<P>>) -> Layout<P> {
  require every source in sources { space.is_finite(source.position) }

  var order = List.filled_by(sources.size, index => index), cells = List<Cell<P>>()
  if not sources.is_empty() {
    _ = add_cell(sources, edit order, edit cells, 0, sources.size)
  }

  Layout { sources, order, cells }
}

// Returns the indexes of a cell's sources.
pub fn Layout.members(self, at: Int) -> [Int] { @order[@cells[at].start..@cells[at].end] }

pub fn Layout.is_leaf(self, at: Int) -> Bool { @cells[at].next == at + 1 }

// Adds a cell for the sources in order[start..end], and then its descendants. Returns its totals.
fn add_cell<P: Position>(
  sources: [Source<P>],
  edit order: [Int],
  edit cells: List<Cell<P>>,
  start: Size,
  end: Size,
) -> Totals<P> {
  at = cells.size
  square = space.square_around(order[start..end], index => sources[index].position)
  cells.push(Cell { square, start, end, next: at + 1, totals: Totals {} })

  var totals = Totals<P> {}, done = start
  while end - start > leaf_size and done < end {
    child_end = gather_quadrant(sources, edit order, done, end, square)

    // Only sources that coincide can all share a quadrant, and no split could separate those.
    if child_end - done == end - start { break }

    totals = weights.combine(totals, add_cell(sources, edit order, edit cells, done, child_end))
    done = child_end
  }

  // This is all of a leaf's sources, and none of any other cell's.
  for index in order[done..end] {
    totals = weights.combine(totals, weights.totals_of(sources[index]))
  }

  cells[at].next = cells.size
  cells[at].totals = totals
  totals
}

// Moves the sources that share a quadrant with the first of order[start..end] up beside it, and
// returns where they end.
fn gather_quadrant<P: Position>(
  sources: [Source<P>],
  edit order: [Int],
  start: Size,
  end: Size,
  square: Square<P>,
) -> Size {
  quadrant = square.quadrant_of(sources[order[start]].position)
  var gathered = start + 1
  for slot in start + 1..end {
    // A swap is harmless if the source doesn't match, and cheaper than an unpredictable branch.
    is_match = square.quadrant_of(sources[order[slot]].position) == quadrant
    order.swap(gathered, slot)
    gathered += Int(is_match)
  }

  gathered
}
