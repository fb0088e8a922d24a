// Decides which squares a query takes as one, and which sources it takes singly.
import ./layout { Layout }
import ../../src/space { Position, Square, Theta }

// If the query is for one of the sources, `own` is its index. In a trial, `position` needn't be
// that source's.
pub data Query<P: Position> { position: P, theta: Theta, own: Int? = none, cutoff: F64? = none }

// `groups` has indexes of cells, and `singles` has indexes of sources. It has those outside the
// cutoff too, since this walk skips nothing.
pub data Plan { groups: List<Int>, singles: List<Int> }

pub fn plan<P: Position>(tree: Layout<P>, query: Query<P>) -> Plan {
  claim terminates
  claim every index in result.singles { 0 <= index < tree.sources.size }
  claim every at in result.groups {
    0 <= at < tree.cells.size and not tree.cells[at].square.contains(query.position)
  }

  claim if query.theta == 0.0 { result.groups.is_empty() }
  claim every index in 0..tree.sources.size {
    times_counted(tree, result.groups, result.singles, index) == Int(index != query.own)
  }

  var groups = List<Int>(), singles = List<Int>(), at = 0
  while at < tree.cells.size {
    decreases tree.cells.size - at
    invariant 0 <= at <= tree.cells.size

    // The walk goes through `order` from left to right, and has counted just what it has passed.
    invariant every index in 0..tree.sources.size {
      times_counted(tree, groups, singles, index) == times_due(
        tree.order[..layout.start_of(tree.cells, at, tree.order.size)],
        query.own,
        index,
      )
    }

    cell = tree.cells[at]
    prove layout.is_linked(tree.cells, at, tree.order.size)
    prove tree.order[..cell.end] == tree.order[..cell.start] + tree.members(at)

    // A lone source is always exact, so it isn't recorded as a group.
    if cell.end - cell.start > 1
        and looks_small(cell.square, query.position, query.theta)
        and is_all_inside(tree, at, query)
        and not (query.own is some(own) and tree.members(at).has(own)) {
      groups.push(at)
      at = cell.next
      continue
    }

    if tree.is_leaf(at) {
      for done, index in tree.members(at) {
        invariant every other in 0..tree.sources.size {
          times_counted(tree, groups, singles, other)
            == times_due(tree.order[..cell.start + done], query.own, other)
        }

        if index != query.own { singles.push(index) }
      }
    }

    at += 1
  }

  Plan { groups, singles }
}

// Whether the side is less than theta times the distance to the square's nearest point. From inside
// the square that distance is 0, so it never looks small from there.
pub fn looks_small<P: Position>(square: Square<P>, query: P, theta: Theta) -> Bool {
  claim if theta == 0.0 or square.contains(query) { not result }

  var limit_squared = 0.0
  for axis in 0..P.axes {
    past = query.along(axis) - square.corner.along(axis)
    scaled_gap = theta * (past - past.clamp(0.0, square.side))
    limit_squared += scaled_gap * scaled_gap
  }

  square.side * square.side < limit_squared
}

// The test of a source, as README.md gives it.
pub fn Query.reaches(self, position: P) -> Bool {
  cutoff = @cutoff_in_f32() else return @reaches_point(axis => position.along(axis))
  var total: F32 = 0.0
  for axis in 0..P.axes {
    gap = F32(position.along(axis)) - F32(@position.along(axis))
    total += gap * gap
  }

  total <= cutoff * cutoff
}

// This is none if sources are tested in F64.
fn Query.cutoff_in_f32(self) -> F32? {
  cutoff = try @cutoff
  if P.Coordinate.float_bits() == 64 or cutoff < 1e-15 or cutoff > 1e15 { return none }
  F32(cutoff)
}

fn Query.reaches_point(self, coordinate: fn(Int) -> F64) -> Bool {
  cutoff = @cutoff else return true
  power = if cutoff < 1e-120 { 600 } else if cutoff > 1e120 { -600 } else { 0 }
  scale = 1.0.ldexp(power)
  var total = 0.0
  for axis in 0..P.axes {
    gap = (coordinate(axis) - @position.along(axis)) * scale
    total += gap * gap
  }

  total <= (cutoff * scale) * (cutoff * scale)
}

fn is_all_inside<P: Position>(tree: Layout<P>, at: Int, query: Query<P>) -> Bool {
  if query.cutoff is none { return true }
  square = tree.cells[at].square
  reaches_farthest = query.reaches_point(axis => {
    (from, low) = (query.position.along(axis), square.corner.along(axis))
    high = low + square.side
    if (low - from).abs() > (high - from).abs() { low } else { high }
  })

  totals = tree.cells[at].totals
  reaches_centers = query.cutoff_in_f32() is none
    or [totals.positive, totals.negative].all(
      side => query.reaches(side?.position else query.position)
    )
  (square.side == 0.0 or reaches_farthest)
    and reaches_centers
    and tree.members(at).all(index => query.reaches(tree.sources[index].position))
}

pub spec fn times_counted<P: Position>(
  tree: Layout<P>,
  groups: [Int],
  singles: [Int],
  index: Int,
) -> Int {
  singles.count_of(index) + groups.sum(at => times_in_cell(tree, at, index))
}

pub spec fn times_in_cell<P: Position>(tree: Layout<P>, at: Int, index: Int) -> Int {
  cell = tree.cells.get(at) else return 0
  if cell.start <= cell.end <= tree.order.size {
    tree.order[cell.start..cell.end].count_of(index)
  } else {
    0
  }
}

// How often a source should have been counted, once the walk has passed these sources.
spec fn times_due(passed: [Int], own: Int?, index: Int) -> Int {
  if index == own { 0 } else { passed.count_of(index) }
}
