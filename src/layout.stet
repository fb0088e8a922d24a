// Sorts sources into nested squares.
//
// Each square is fitted to its own sources, and not cut from a fixed grid. So every split separates
// some sources, and there's no need for a limit on depth.
import ./space { Position, Square, Theta }
import ./weights { Source, Totals }

// A square with this many sources or fewer isn't split, since testing a square costs about as much
// as applying a law.
const leaf_size = 8

// How many squares a node holds.
pub const lanes = 4

pub type Lane = Int where 0 <= it < lanes

// Where a square is: its node's index times `lanes`, plus its lane.
pub type Place = Int where 0 <= it < 1 << 60

// Squares that have the same parent, laid out so that one vector instruction can work on them all.
// If a parent has more children than that, as a cube may, the rest are in the next node.
pub data Node<P: Position> {
  corners: [P; lanes],

  // This is infinite for a lone source, which is always exact, so that it never looks small.
  sides: [F64; lanes],

  // How far ahead the node with a square's children is, or 0 for a leaf.
  children: [Size; lanes],

  // A square's sources are those in order[bounds[lane]..bounds[lane + 1]].
  bounds: [Size; lanes + 1],

  // These have a bit for each lane. In `split`, the bit after those is set if the next node has
  // more squares of the same parent.
  leaves: u8,
  split: u8,

  totals: [Totals<P>; lanes],
}

pub type Layout<P: Position> {
  pub readonly sources: List<Source<P>>,
  pub readonly order: List<Int>,      // Indexes into sources, with each square's side by side.
  pub readonly nodes: List<Node<P>>,  // The first has just the square around all of the sources.
}
  tested claim @order.size == @sources.size and is_permutation(@order, range_list(0, @sources.size))
  tested claim every node in @nodes {
    every lane in 0..lanes {
      every index in node.members(lane, @order) {
        node.square(lane).contains(@sources[index].position)
      }
    }
  }

pub fn Layout.new(take sources: List<Source<P>>) -> Layout<P> {
  proved require every source in sources { space.is_finite(source.position) }
  tested claim identical(result.sources, old sources)
  tested claim result.nodes.sum(node => node.count()) <= 2 * result.sources.size

  var order = List.filled_by(sources.size, index => index), nodes = List<Node<P>>()
  if not sources.is_empty() {
    nodes.push(Node.empty(sources[0].position))
    nodes[0].bounds = [0, sources.size, sources.size, sources.size, sources.size]
    _ = fill_lane(sources, edit order, 0, edit nodes, 0, 0)
  }

  Layout { sources, order, nodes }
}

pub inline fn Layout.square(self, place: Place) -> Square<P> {
  @nodes[place / lanes].square(place % lanes)
}

pub inline fn Layout.totals(self, place: Place) -> Totals<P> {
  @nodes[place / lanes].totals[place % lanes]
}

pub inline fn Layout.members(self, place: Place) -> [Int] {
  @nodes[place / lanes].members(place % lanes, @order)
}

// The number of lanes that hold a square.
pub fn Node.count(self) -> Int { ((@leaves | @split) & 0b1111).count_ones() }

pub fn Node.has_more(self) -> Bool { @split >> lanes != 0 }

pub fn Node.square(self, lane: Lane) -> Square<P> {
  Square { corner: @corners[lane], side: @sides[lane] }
}

// Returns the indexes of a square's sources.
pub fn Node.members(self, lane: Lane, order: [Int]) -> [Int] {
  from order

  order[@bounds[lane]..@bounds[lane + 1]]
}

// Returns a mask of the squares that look small from a position, as Square.looks_small says.
pub inline fn Node.small_from(self, position: P, theta: Theta) -> u8 {
  var limits = [0.0; lanes], small: u8 = 0
  for axis in 0..P.axes {
    coordinate = position.along(axis)
    for lane in 0..lanes {
      gap = theta * space.gap(coordinate - @corners[lane].along(axis), @sides[lane])
      limits[lane] += gap * gap
    }
  }

  for lane in 0..lanes {
    small |= if @sides[lane] * @sides[lane] < limits[lane] { u8(1) << lane } else { 0 }
  }

  small
}

// Returns masks of the squares that look small from all of a box, and of those that may from some
// of it. Rounding never reverses the order of two results, so no position in the box can look
// farther than its farthest corner, or nearer than its nearest point.
pub inline fn Node.small_from_box(self, box: [Extent], theta: Theta) -> (u8, u8) {
  var limits = [0.0; 2 * lanes], sides = [0.0; 2 * lanes], small: u8 = 0
  for k in 0..2 * lanes { sides[k] = @sides[k % lanes] }
  for axis in 0..P.axes {
    extent = box[axis]
    var corners = [0.0; lanes]
    for lane in 0..lanes { corners[lane] = @corners[lane].along(axis) }
    for k in 0..2 * lanes {
      corner = corners[k % lanes]
      gap = theta
        * larger(larger(corner - extent.before[k], extent.after[k] - corner - sides[k]), 0.0)
      limits[k] = if axis == 0 { gap * gap } else { limits[k] + gap * gap }
    }
  }

  for k in 0..2 * lanes {
    small |= if sides[k] * sides[k] < limits[k] { u8(1) << k } else { 0 }
  }

  (small & 0b1111, small >> lanes)
}

// Where a box is on one axis. Each array has the end that's nearest to a square, once for each
// lane, and then the farthest, so that one vector tests both. They're for a box that's before the
// square, and for one that's after it.
pub type Extent { before: [F64; 2 * lanes], after: [F64; 2 * lanes] }

pub fn Extent.new(low: F64, high: F64) -> Extent {
  Extent {
    before: [high, high, high, high, low, low, low, low],
    after: [low, low, low, low, high, high, high, high],
  }
}

inline fn larger(a: F64, b: F64) -> F64 {
  if a > b { a } else { b }
}

fn Node.empty(anywhere: P) -> Node<P> {
  Node {
    corners: [anywhere; lanes],
    sides: [F64.infinity(); lanes],
    children: [0; lanes],
    bounds: [0; lanes + 1],
    leaves: 0,
    split: 0,
    totals: [Totals<P> {}; lanes],
  }
}

// Fits a lane's square to its members, adds its descendants, and returns its totals. `start` is
// where the members are in the whole order.
fn fill_lane<P: Position>(
  sources: [Source<P>],
  edit members: [Int],
  start: Int,
  edit nodes: List<Node<P>>,
  at: Int,
  lane: Lane,
) -> Totals<P> {
  square = space.square_around(members, index => sources[index].position)
  var totals = Totals<P> {}

  // Sources that coincide have a side of 0, and no split could separate them.
  if members.size > leaf_size and square.side > 0.0 {
    nodes[at].children[lane] = nodes.size - at
    nodes[at].split |= 1 << lane
    totals = add_children(sources, edit members, start, square, edit nodes)
  } else {
    nodes[at].leaves |= 1 << lane
    for index in members {
      totals = weights.combine(totals, weights.totals_of(sources[index]))
    }
  }

  edit node = nodes[at]
  node.corners[lane] = square.corner
  if members.size > 1 { node.sides[lane] = square.side }
  node.totals[lane] = totals
  totals
}

// Adds the nodes for a square's children, and then their descendants. Returns the square's totals.
fn add_children<P: Position>(
  sources: [Source<P>],
  edit members: [Int],
  start: Int,
  square: Square<P>,
  edit nodes: List<Node<P>>,
) -> Totals<P> {
  first = nodes.size
  count = split(sources, edit members, start, square, edit nodes)
  var totals = Totals<P> {}
  for child in 0..count {
    (at, lane) = (first + child / lanes, child % lanes)
    (from, to) = (nodes[at].bounds[lane], nodes[at].bounds[lane + 1])

    // allow(deep-input): Each level halves the side, and a float can only be halved 2,100 times.
    found = fill_lane(sources, edit members[from - start..to - start], from, edit nodes, at, lane)
    totals = weights.combine(totals, found)
  }

  totals
}

// Sorts a square's members by quadrant, and adds nodes that have just the bounds of each quadrant.
// Returns the number of quadrants that have any members.
fn split<P: Position>(
  sources: [Source<P>],
  edit members: [Int],
  start: Int,
  square: Square<P>,
  edit nodes: List<Node<P>>,
) -> Int {
  var count = 0, done = 0
  while done < members.size {
    nodes.push(Node.empty(square.corner))
    edit node = nodes[nodes.size - 1]
    node.bounds[0] = start + done
    for lane in 0..lanes {
      if done < members.size {
        done += gather_quadrant(sources, edit members[done..], square)
        count += 1
      }

      node.bounds[lane + 1] = start + done
    }

    node.split = u8(done < members.size) << lanes
  }

  count
}

// Moves the members that share a quadrant with the first one up beside it, and counts them all.
fn gather_quadrant<P: Position>(
  sources: [Source<P>],
  edit members: [Int],
  square: Square<P>,
) -> Int {
  quadrant = square.quadrant_of(sources[members[0]].position)
  var gathered = 1
  for slot in 1..members.size {
    // A swap is harmless if the source doesn't match, and cheaper than an unpredictable branch.
    is_match = square.quadrant_of(sources[members[slot]].position) == quadrant
    members.swap(gathered, slot)
    gathered += Int(is_match)
  }

  gathered
}
