// Sorts sources into nested squares.
//
// Each square is fitted to its own sources, and not cut from a fixed grid. So every split separates
// some sources, and there's no need for a limit on depth.
import ../../src/space { Position, Square }
import ../../src/weights { Source, Totals }

// A square with this many sources or fewer isn't split, since testing a square costs about as much
// as applying a law.
const leaf_size = 8

// A node of the tree. Its sources are those in order[start..end]. Its descendants come straight
// after it in the list of cells, and `next` is the first cell past them.
pub data Cell<P: Position> {
  square: Square<P>,
  start: Size,
  end: Size,
  next: Size,
  totals: Totals<P>,
}

pub type Layout<P: Position> {
  pub readonly sources: List<Source<P>>,
  pub readonly order: List<Int>,  // Indexes into sources, with each cell's side by side.
  pub readonly cells: List<Cell<P>>,
}
  claim @order.size == @sources.size and is_permutation(@order, range_list(0, @sources.size))
  claim every index in @order { 0 <= index < @sources.size }
  claim start_of(@cells, 0, @order.size) == 0
  claim every at in 0..@cells.size { is_linked(@cells, at, @order.size) }
  claim every cell in @cells { contains_members(cell, @sources, @order) }

pub fn Layout.new(take sources: List<Source<P>>) -> Layout<P> {
  proved require every source in sources { space.is_finite(source.position) }
  claim terminates
  claim identical(result.sources, old sources)
  claim result.cells.size <= 2 * result.sources.size

  var order = List.filled_by(sources.size, index => index), cells = List<Cell<P>>()
  if not sources.is_empty() {
    _ = add_cell(sources, edit order, edit cells, 0, sources.size)
  }

  Layout { sources, order, cells }
}

// Returns the indexes of a cell's sources.
pub fn Layout.members(self, at: Int) -> [Int] { @order[@cells[at].start..@cells[at].end] }

pub fn Layout.is_leaf(self, at: Int) -> Bool { @cells[at].next == at + 1 }

// Adds a cell for the sources in order[start..end], and then its descendants. Returns its totals.
fn add_cell<P: Position>(
  sources: [Source<P>],
  edit order: [Int],
  edit cells: List<Cell<P>>,
  start: Size,
  end: Size,
) -> Totals<P> {
  proved require start < end <= order.size
  proved require every index in order { 0 <= index < sources.size }
  proved require every source in sources { space.is_finite(source.position) }
  decreases end - start
  claim terminates
  claim is_reordered(order, old order, start, end)
  claim every index in order { 0 <= index < sources.size }
  claim old cells.size < cells.size < old cells.size + 2 * (end - start)
  claim every i in 0..old cells.size { identical(cells[i], (old cells)[i]) }
  claim cells[old cells.size].start == start
  claim every i in old cells.size..cells.size { is_linked(cells, i, end) }
  claim every i in old cells.size..cells.size { contains_members(cells[i], sources, order) }

  at = cells.size
  square = space.square_around(order[start..end], index => sources[index].position)
  cells.push(Cell { square, start, end, next: at + 1, totals: Totals {} })

  var totals = Totals<P> {}, done = start
  while end - start > leaf_size and done < end {
    decreases end - done
    invariant start_of(cells, at + 1, done) == start
    invariant (done == start) == (cells.size == at + 1)

    // A split has two children or more, so there are fewer than two cells for each source.
    invariant done == start
      or (end - start > leaf_size and cells.size - at <= 2 * (done - start) - Int(done == end))
    invariant every i in at + 1..cells.size { is_linked(cells, i, done) }
    invariant every i in at + 1..cells.size { contains_members(cells[i], sources, order) }

    spec before_gather = order
    child_end = gather_quadrant(sources, edit order, done, end, square)
    proof reordered_again(old order, before_gather, order, start, done, end, end)

    // Only sources that coincide can all share a quadrant, and no split could separate those.
    if child_end - done == end - start { break }

    spec before_child = order

    // allow(deep-input): Each level halves the side, and a float can only be halved 2,100 times.
    totals = weights.combine(totals, add_cell(sources, edit order, edit cells, done, child_end))
    proof reordered_again(old order, before_child, order, start, done, child_end, end)
    done = child_end
  }

  // This is all of a leaf's sources, and none of any other cell's.
  for index in order[done..end] {
    totals = weights.combine(totals, weights.totals_of(sources[index]))
  }

  cells[at].next = cells.size
  cells[at].totals = totals
  totals
}

// Moves the sources that share a quadrant with the first of order[start..end] up beside it, and
// returns where they end.
fn gather_quadrant<P: Position>(
  sources: [Source<P>],
  edit order: [Int],
  start: Size,
  end: Size,
  square: Square<P>,
) -> Size {
  proved require start < end <= order.size
  proved require every index in order { 0 <= index < sources.size }
  claim start < result <= end
  claim every index in order { 0 <= index < sources.size }
  claim is_reordered(order, old order, start, end)

  quadrant = quadrant_of(square, sources[order[start]].position)
  var gathered = start + 1
  for slot in start + 1..end {
    // A swap is harmless if the source doesn't match, and cheaper than an unpredictable branch.
    is_match = quadrant_of(square, sources[order[slot]].position) == quadrant
    order.swap(gathered, slot)
    gathered += Int(is_match)
  }

  gathered
}

// Numbers the quarters of a square, or the eighths of a cube, with one bit for each axis.
fn quadrant_of<P: Position>(square: Square<P>, position: P) -> Int {
  var quadrant = 0
  for axis in 0..P.axes {
    past = position.along(axis) - square.corner.along(axis)
    quadrant |= Int(2.0 * past >= square.side) << axis
  }

  quadrant
}

// The rest of this file is only for claims and their proofs.

// Where a cell's sources start. Past the last cell, that's `end`.
pub spec fn start_of<P: Position>(cells: [Cell<P>], at: Int, end: Int) -> Int {
  if 0 <= at < cells.size { cells[at].start } else { end }
}

// A walk loses no source if it skips this cell, or steps into its first child.
pub spec fn is_linked<P: Position>(cells: [Cell<P>], at: Int, end: Int) -> Bool {
  cell = cells.get(at) else return false
  cell.start < cell.end <= end
    and at < cell.next <= cells.size
    and start_of(cells, cell.next, end) == cell.end
    and (cell.next == at + 1 or cells[at + 1].start == cell.start)
}

pub spec fn contains_members<P: Position>(
  cell: Cell<P>,
  sources: [Source<P>],
  order: [Int],
) -> Bool {
  every slot, index in order {
    if cell.start <= slot < cell.end and 0 <= index < sources.size {
      cell.square.contains(sources[index].position)
    }
  }
}

// Only the items from start to end have moved, and only among themselves.
spec fn is_reordered(after: [Int], before: [Int], start: Int, end: Int) -> Bool {
  0 <= start <= end <= before.size
    and after.size == before.size
    and is_permutation(after[start..end], before[start..end])
    and every slot, index in before { start <= slot < end or after[slot] == index }
}

// Reordering a range, and then a part of it, still only reorders the range.
proof fn reordered_again(
  first: [Int],
  second: [Int],
  third: [Int],
  start: Int,
  inner_start: Int,
  inner_end: Int,
  end: Int,
) {
  require is_reordered(second, first, start, end),
    is_reordered(third, second, inner_start, inner_end)
  require start <= inner_start, inner_end <= end
  claim is_reordered(third, first, start, end)

  prove third[start..end]
    == second[start..inner_start] + third[inner_start..inner_end] + second[inner_end..end]
}
