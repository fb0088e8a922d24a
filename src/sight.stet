// Tells which of a node's squares look small at some theta, from one position or from a box of
// them. Each test is vector code that works on all of the node's lanes at once.
part proofs/sight

import ./layout { Node, all_lanes, lanes }
import ./proofs/rounding
import ./space { Position, Square, Theta }

// Returns a mask of the squares that look small from a position.
pub inline fn small_from<P: Position>(node: Node<P>, position: P, theta: Theta) -> u8 {
  spec is_valid = node.is_proper() and space.is_finite(position)

  claim result < 1 << lanes
  claim if is_valid {
    every lane in 0..lanes {
      has_bit(result, lane) == node.square(lane).is_small_from(position, theta)
    }
  }

  var limits = [0.0; lanes], small: u8 = 0
  for axis in 0..P.axes {
    invariant axis == 0 or every lane in 0..lanes {
      identical(limits[lane], node.square(lane).limit(position, theta, axis))
    }

    coordinate = position.along(axis)
    for lane in 0..lanes {
      gap = theta * space.gap(coordinate - node.corners[lane].along(axis), node.sides[lane])
      limits[lane] = if axis == 0 { gap * gap } else { limits[lane] + gap * gap }
    }
  }

  proof if is_valid {
    prove every lane in 0..lanes {
      node.square(lane).is_small_from(position, theta)
        == (node.sides[lane] * node.sides[lane] < limits[lane])
    } by {
      space.limit_tells(node.square(lane), position, theta)
    }
  }

  for lane in 0..lanes {
    small |= if node.sides[lane] * node.sides[lane] < limits[lane] { u8(1) << lane } else { 0 }
  }

  small
}

// Returns masks of the squares that look small from all of a box, and of those that may from some
// of it. Rounding never reverses the order of two results, so no position in the box can look
// farther than its farthest corner, or nearer than its nearest point.
pub inline fn small_from_box<P: Position>(node: Node<P>, box: [Extent], theta: Theta) -> (u8, u8) {
  require box.size == P.axes
  claim every lane in 0..lanes {
    decides(node.square(lane), box, theta, has_bit(result.0, lane), has_bit(result.1, lane))
  }

  var limits = [0.0; 2 * lanes], sides = [0.0; 2 * lanes], small: u8 = 0
  for k in 0..2 * lanes { sides[k] = node.sides[k % lanes] }
  for axis in 0..P.axes {
    extent = box[axis]
    var corners = [0.0; lanes]
    for lane in 0..lanes { corners[lane] = node.corners[lane].along(axis) }
    for k in 0..2 * lanes {
      corner = corners[k % lanes]
      gap = theta * box_gap(extent.before[k] - corner, extent.after[k] - corner, sides[k])
      limits[k] = if axis == 0 { gap * gap } else { limits[k] + gap * gap }
    }
  }

  for k in 0..2 * lanes {
    small |= if sides[k] * sides[k] < limits[k] { u8(1) << k } else { 0 }
  }

  prove every k in 0..2 * lanes {
    has_bit(small, k) == passes(node.square(k % lanes), box, k, theta)
  }

  prove every lane in 0..lanes {
    decides(node.square(lane), box, theta, has_bit(small, lane), has_bit(small, lanes + lane))
  } by {
    box_decides(node.square(lane), box, lane, theta)
  }

  (small & all_lanes, small >> lanes)
}

// A square looks small from each position in the box if `to_all`, and from none unless `to_some`.
pub spec fn decides<P: Position>(
  square: Square<P>,
  box: [Extent],
  theta: Theta,
  to_all: Bool,
  to_some: Bool,
) -> Bool {
  opaque
  every position: P {
    if square.is_proper() and is_in_box(position, box) {
      if square.is_small_from(position, theta) { to_some } else { not to_all }
    }
  }
}

pub spec fn is_in_box<P: Position>(position: P, box: [Extent]) -> Bool {
  opaque
  box.size == P.axes and every axis in 0..P.axes { box[axis].has(position.along(axis)) }
}

// Where a box is on one axis. Each array has the end that's nearest to a square, once for each
// lane, and then the farthest, so that one vector tests both. They're for a box that's before the
// square, and for one that's after it.
pub type Extent { before: [F64; 2 * lanes], after: [F64; 2 * lanes] }

pub fn Extent.new(low: F64, high: F64) -> Extent {
  claim every x: F64 { result.has(x) == is_within(x, low, high) }

  Extent {
    before: [high, high, high, high, low, low, low, low],
    after: [low, low, low, low, high, high, high, high],
  }
}

pub spec fn Extent.has(self, x: F64) -> Bool {
  opaque
  every lane in 0..lanes {
    is_within(x, @after[lane], @before[lane])
      and is_within(x, @before[lanes + lane], @after[lanes + lane])
  }
}

pub spec fn is_within(x: F64, low: F64, high: F64) -> Bool {
  low.is_finite() and high.is_finite() and low <= x <= high
}

// How far a box is from a square on one axis, given how far its two ends are past the corner.
inline fn box_gap(before: F64, after: F64, side: F64) -> F64 {
  larger(larger(-before, after - side), 0.0)
}

// This is one vector instruction. `max` takes several, for its rules about NaNs and signed zeros.
inline fn larger(a: F64, b: F64) -> F64 {
  if a > b { a } else { b }
}
