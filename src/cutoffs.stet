// Says which sources are inside a query's cutoff, and what can be told of a whole square of them.
import ./space { Position, Square }

// The greatest distance from a query at which a source still counts.
pub type Cutoff = F64 where it >= 0.0 and it.is_finite()

// Beyond these cutoffs, the square of a length near the cutoff could underflow or overflow.
const least_unscaled = 1e-120
const most_unscaled = 1e120

// 2 to the power of 600. Multiplying or dividing by it changes no digits.
const rescaling = 4.149515568880993e180

// The one test of a source. The others in this file never disagree with it.
pub inline fn is_inside<P: Position>(source: P, query: P, cutoff: Cutoff) -> Bool {
  is_within<P>(cutoff, axis => (source.along(axis) - query.along(axis)).abs())
}

// If this is true, nothing that the square contains is inside.
pub inline fn is_surely_outside<P: Position>(square: Square<P>, query: P, cutoff: Cutoff) -> Bool {
  not is_within<P>(cutoff, axis => {
    start = square.corner.along(axis)
    nearest_gap(start, outer_edge(start, square.side), query.along(axis))
  })
}

// If this is true, all that the square contains is inside.
pub inline fn is_surely_inside<P: Position>(square: Square<P>, query: P, cutoff: Cutoff) -> Bool {
  is_within<P>(cutoff, axis => {
    start = square.corner.along(axis)
    farthest_gap(start, outer_edge(start, square.side), query.along(axis))
  })
}

// The side is rounded, so a member may be just past a corner, and be outside even if this is true.
pub inline fn has_corners_inside<P: Position>(square: Square<P>, query: P, cutoff: Cutoff) -> Bool {
  is_within<P>(cutoff, axis => {
    start = square.corner.along(axis)
    farthest_gap(start, start + square.side, query.along(axis))
  })
}

// Whether a line that goes this far along each axis is no longer than the cutoff.
inline fn is_within<P: Position>(cutoff: Cutoff, gap: pure fn(Int) -> F64) -> Bool {
  scale = scale_for(cutoff)
  var total = 0.0
  for axis in 0..P.axes { total += scaled_square(gap(axis), scale) }
  total <= scaled_square(cutoff, scale)
}

inline fn scale_for(cutoff: Cutoff) -> F64 {
  if cutoff < least_unscaled {
    rescaling
  } else if cutoff > most_unscaled {
    1.0 / rescaling
  } else {
    1.0
  }
}

inline fn scaled_square(length: F64, scale: F64) -> F64 { (length * scale) * (length * scale) }

// A coordinate that nothing in a square is past. It's a few floats beyond `start + side`, since
// `contains` rounds. Coincident sources are never split, so their edge has to be exact.
inline fn outer_edge(start: F64, side: F64) -> F64 {
  edge = start + side + ((start.abs() + side) * (2.0 * F64.epsilon()) + 5e-324)
  if side == 0.0 { start } else if edge - start > side { edge } else { F64.infinity() }
}

inline fn nearest_gap(low: F64, high: F64, from: F64) -> F64 {
  if low - from > 0.0 { low - from } else if high - from < 0.0 { -(high - from) } else { 0.0 }
}

inline fn farthest_gap(low: F64, high: F64, from: F64) -> F64 {
  if -(low - from) > high - from { -(low - from) } else { high - from }
}
