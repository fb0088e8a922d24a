// Sorts sources into nested squares.
//
// Each square is fitted to its own sources, and not cut from a fixed grid. So every split separates
// some sources, and there's no need for a limit on depth.
import parallel
import ./space { Position, Square, Theta }
import ./weights { Source, Totals }

// A square with this many sources or fewer isn't split, since testing a square costs about as much
// as applying a law.
const leaf_size = 8

// While the tree is built, an index in the order has a quadrant in its top bits, which no list's
// size can reach.
const index_bits = 56
const index_mask = (1 << index_bits) - 1
const tag_bits = 7

// A parallel loop takes far more stack than a call, so below this many levels one core goes on
// alone.
const parallel_levels = 16

// How many squares a node holds.
pub const lanes = 4

pub type Lane = Int where 0 <= it < lanes

// Where a square is: its node's index times `lanes`, plus its lane.
pub type Place = Int where 0 <= it < 1 << 60

// Squares that have the same parent, laid out so that one vector instruction can work on them all.
// If a parent has more children than that, as a cube may, the rest are in the next node.
pub data Node<P: Position> {
  corners: [P; lanes],

  // This is infinite for a lone source, which is always exact, so that it never looks small.
  sides: [F64; lanes],

  // How far ahead the node with a square's children is, or 0 for a leaf.
  children: [Size; lanes],

  // A square's sources are those in order[bounds[lane]..bounds[lane + 1]].
  bounds: [Size; lanes + 1],

  // These have a bit for each lane. In `split`, the bit after those is set if the next node has
  // more squares of the same parent.
  leaves: u8,
  split: u8,

  totals: [Totals<P>; lanes],
}

pub type Layout<P: Position> {
  pub readonly sources: List<Source<P>>,
  pub readonly order: List<Int>,      // Indexes into sources, with each square's side by side.
  pub readonly nodes: List<Node<P>>,  // The first has just the square around all of the sources.
}
  tested claim @order.size == @sources.size and is_permutation(@order, range_list(0, @sources.size))
  tested claim every node in @nodes {
    every lane in 0..lanes {
      every index in node.members(lane, @order) {
        node.square(lane).contains(@sources[index].position)
      }
    }
  }

// A square of more sources than `most_on_one_core` has its children built on several cores. That
// doesn't change the tree.
pub fn Layout.new(take sources: List<Source<P>>, most_on_one_core: Int = 4096) -> Layout<P> {
  proved require every source in sources { space.is_finite(source.position) }
  claim identical(result.sources, old sources)
  tested claim result.nodes.sum(node => node.count()) <= 2 * result.sources.size

  var order = List.filled_by(sources.size, index => index), nodes = List<Node<P>>()
  if not sources.is_empty() {
    nodes.push(Node.empty(sources[0].position))
    nodes[0].bounds = [0, sources.size, sources.size, sources.size, sources.size]
    subtree = fit_in_parallel(sources, edit order, 0, most_on_one_core)
    nodes[0].set(0, subtree.root, min(subtree.size(), 1))
    nodes.reserve_exact(subtree.size())
    for piece in take subtree.pieces { nodes.append(piece) }
  }

  Layout { sources, order, nodes }
}

pub inline fn Layout.square(self, place: Place) -> Square<P> {
  @nodes[place / lanes].square(place % lanes)
}

pub inline fn Layout.totals(self, place: Place) -> Totals<P> {
  @nodes[place / lanes].totals[place % lanes]
}

pub inline fn Layout.members(self, place: Place) -> [Int] {
  @nodes[place / lanes].members(place % lanes, @order)
}

// The number of lanes that hold a square.
pub fn Node.count(self) -> Int { ((@leaves | @split) & 0b1111).count_ones() }

pub fn Node.has_more(self) -> Bool { @split >> lanes != 0 }

pub fn Node.square(self, lane: Lane) -> Square<P> {
  Square { corner: @corners[lane], side: @sides[lane] }
}

// Returns the indexes of a square's sources.
pub fn Node.members(self, lane: Lane, order: [Int]) -> [Int] {
  from order

  order[@bounds[lane]..@bounds[lane + 1]]
}

// A square is only ever taken as one if this holds.
pub spec fn Node.may_group(self, lane: Lane, position: P, theta: Theta) -> Bool {
  theta != 0.0 and not @square(lane).contains(position)
}

// Returns a mask of the squares that look small from a position, as Square.looks_small says.
pub inline fn Node.small_from(self, position: P, theta: Theta) -> u8 {
  claim result < 1 << lanes
  claim every lane in 0..lanes {
    if (result >> lane) & 1 != 0 { @may_group(lane, position, theta) }
  }

  var limits = [0.0; lanes], small: u8 = 0
  for axis in 0..P.axes {
    coordinate = position.along(axis)
    for lane in 0..lanes {
      gap = theta * space.gap(coordinate - @corners[lane].along(axis), @sides[lane])
      limits[lane] = if axis == 0 { gap * gap } else { limits[lane] + gap * gap }
    }
  }

  for lane in 0..lanes {
    small |= if @sides[lane] * @sides[lane] < limits[lane] { u8(1) << lane } else { 0 }
  }

  small
}

// Returns masks of the squares that look small from all of a box, and of those that may from some
// of it. Rounding never reverses the order of two results, so no position in the box can look
// farther than its farthest corner, or nearer than its nearest point.
pub inline fn Node.small_from_box(self, box: [Extent], theta: Theta) -> (u8, u8) {
  var limits = [0.0; 2 * lanes], sides = [0.0; 2 * lanes], small: u8 = 0
  for k in 0..2 * lanes { sides[k] = @sides[k % lanes] }
  for axis in 0..P.axes {
    extent = box[axis]
    var corners = [0.0; lanes]
    for lane in 0..lanes { corners[lane] = @corners[lane].along(axis) }
    for k in 0..2 * lanes {
      corner = corners[k % lanes]
      gap = theta
        * larger(larger(corner - extent.before[k], extent.after[k] - corner - sides[k]), 0.0)
      limits[k] = if axis == 0 { gap * gap } else { limits[k] + gap * gap }
    }
  }

  for k in 0..2 * lanes {
    small |= if sides[k] * sides[k] < limits[k] { u8(1) << k } else { 0 }
  }

  (small & 0b1111, small >> lanes)
}

// Where a box is on one axis. Each array has the end that's nearest to a square, once for each
// lane, and then the farthest, so that one vector tests both. They're for a box that's before the
// square, and for one that's after it.
pub type Extent { before: [F64; 2 * lanes], after: [F64; 2 * lanes] }

pub fn Extent.new(low: F64, high: F64) -> Extent {
  Extent {
    before: [high, high, high, high, low, low, low, low],
    after: [low, low, low, low, high, high, high, high],
  }
}

inline fn larger(a: F64, b: F64) -> F64 {
  if a > b { a } else { b }
}

fn Node.empty(anywhere: P) -> Node<P> {
  Node {
    corners: [anywhere; lanes],
    sides: [F64.infinity(); lanes],
    children: [0; lanes],
    bounds: [0; lanes + 1],
    leaves: 0,
    split: 0,
    totals: [Totals<P> {}; lanes],
  }
}

// What a parent needs to know of a child.
data Fitted<P: Position> { square: Square<P>, totals: Totals<P> }

// `distance` is how far ahead the child's own children are, or 0 if it's a leaf.
inline fn Node.set(edit self, lane: Lane, child: Fitted<P>, distance: Size) {
  @corners[lane] = child.square.corner
  if @bounds[lane + 1] - @bounds[lane] > 1 { @sides[lane] = child.square.side }
  @children[lane] = distance
  @leaves |= u8(distance == 0) << lane
  @split |= u8(distance != 0) << lane
  @totals[lane] = child.totals
}

// Fits a square to its members, and adds the nodes of its descendants. `start` is where the members
// are in the whole order.
simd fn fit<P: Position>(
  sources: [Source<P>],
  edit members: [Int],
  start: Int,
  edit nodes: List<Node<P>>,
) -> Fitted<P> {
  decreases members.size
  claim terminates

  square = square_of(sources, members)
  var totals = Totals<P> {}
  if is_leaf(members.size, square) {
    for edit member in members {
      member &= index_mask
      totals = weights.combine(totals, weights.totals_of(sources[member]))
    }

    return Fitted { square, totals }
  }

  first = nodes.size
  for child in 0..split(sources, edit members, start, square, edit nodes) {
    (at, lane, next) = (first + child / lanes, child % lanes, nodes.size)
    (from, to) = (nodes[at].bounds[lane], nodes[at].bounds[lane + 1])
    if to - from == members.size { panic("a square's opposite edges share a quadrant") }

    // allow(deep-input): Each level halves the side, and a float can only be halved 2,100 times.
    fitted = fit(sources, edit members[from - start..to - start], from, edit nodes)
    distance = if nodes.size > next { next - at } else { 0 }
    nodes[at].set(lane, fitted, distance)
    totals = weights.combine(totals, fitted.totals)
  }

  Fitted { square, totals }
}

// A square and its descendants' nodes, which are in pieces so that they're only joined once.
data Subtree<P: Position> { root: Fitted<P>, pieces: List<List<Node<P>>> }

fn Subtree.size(self) -> Size { @pieces.sum(piece => piece.size) }

// Does what `fit` does, and gives the children of a large square to other cores.
fn fit_in_parallel<P: Position>(
  sources: [Source<P>],
  edit members: [Int],
  start: Int,
  most_on_one_core: Int,
  depth: Size = 0,
) -> Subtree<P> {
  var nodes = List<Node<P>>()
  if members.size > most_on_one_core and depth < parallel_levels {
    square = square_of(sources, members)
    if not is_leaf(members.size, square) {
      count = split(sources, edit members, start, square, edit nodes)
      bounds = List.filled_by(count + 1, child => if child < count {
        nodes[child / lanes].bounds[child % lanes] - start
      } else {
        members.size
      })

      // allow(may-not-terminate): It stops at parallel_levels.
      children = parallel.map_parts(
        edit members,
        bounds,
        (child, edit part) => fit_in_parallel(
          sources,
          edit part,
          start + bounds[child],
          most_on_one_core,
          depth + 1,
        ),
      )

      var totals = Totals<P> {}, next = nodes.size
      for child, subtree in children {
        at = child / lanes
        nodes[at].set(child % lanes, subtree.root, if subtree.size() > 0 { next - at } else { 0 })
        next += subtree.size()
        totals = weights.combine(totals, subtree.root.totals)
      }

      var pieces: List<List<Node<P>>> = [nodes]
      for subtree in take children { pieces.append(subtree.pieces) }
      return Subtree { root: Fitted { square, totals }, pieces }
    }
  }

  nodes.reserve(members.size / 8)
  root = fit(sources, edit members, start, edit nodes)
  Subtree { root, pieces: [nodes] }
}

inline fn square_of<P: Position>(sources: [Source<P>], members: [Int]) -> Square<P> {
  space.square_around(members, member => sources[member & index_mask].position)
}

// Sources that coincide have a side of 0, and no split could separate them.
fn is_leaf<P: Position>(size: Size, square: Square<P>) -> Bool {
  size <= leaf_size or square.side == 0.0
}

// Sorts a square's members by quadrant, and adds nodes that have just the bounds of each quadrant.
// Returns the number of quadrants that have any members.
simd fn split<P: Position>(
  sources: [Source<P>],
  edit members: [Int],
  start: Int,
  square: Square<P>,
  edit nodes: List<Node<P>>,
) -> Int {
  // It takes a pass for each quadrant, so each member's is worked out once and kept beside its
  // index.
  if P.axes <= tag_bits {
    for edit member in members {
      index = member & index_mask
      member = index | square.quadrant_of(sources[index].position) << index_bits
    }
  }

  var count = 0, done = 0
  while done < members.size {
    decreases members.size - done

    nodes.push(Node.empty(square.corner))
    edit node = nodes[nodes.size - 1]
    node.bounds[0] = start + done
    for lane in 0..lanes {
      if done < members.size {
        // If every other quadrant has been gathered, the rest are all in the last one.
        done += if count == (1 << P.axes) - 1 {
          members.size - done
        } else {
          gather(edit members[done..], member => {
            if P.axes <= tag_bits {
              member >> index_bits
            } else {
              square.quadrant_of(sources[member].position)
            }
          })
        }

        count += 1
      }

      node.bounds[lane + 1] = start + done
    }

    node.split = u8(done < members.size) << lanes
  }

  count
}

// Moves the members that share a quadrant with the first one up beside it, and counts them all.
inline fn gather(edit members: [Int], quadrant_of: fn(Int) -> Int) -> Int {
  quadrant = quadrant_of(members[0])
  var gathered = 1
  for slot in 1..members.size {
    // A swap is harmless if the source doesn't match, and cheaper than an unpredictable branch.
    is_match = quadrant_of(members[slot]) == quadrant
    members.swap(gathered, slot)
    gathered += Int(is_match)
  }

  gathered
}
