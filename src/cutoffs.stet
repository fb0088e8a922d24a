// Says which sources are inside a query's cutoff, and what can be told of a whole square of them.
part proofs/cutoffs

import ./proofs/rounding
import ./space { Position, Square }

// The greatest distance from a query at which a source still counts. It may be infinite.
pub type Cutoff = F64 where it >= 0.0

// Beyond these cutoffs, the square of a length near the cutoff could underflow or overflow.
const least_unscaled = 1e-120
const most_unscaled = 1e120

// 2 to the power of 600. Multiplying or dividing by it changes no digits.
const rescaling = 4.149515568880993e180

// The one test of a source. The others in this file never disagree with it.
pub inline fn is_inside<P: Position>(source: P, query: P, cutoff: Cutoff) -> Bool {
  claim result == (total_to(source, query, scale_for(cutoff), P.axes) <= limit_of(cutoff))

  scale = scale_for(cutoff)
  var total = 0.0
  for axis in 0..P.axes {
    invariant identical(total, total_to(source, query, scale, axis))

    total += scaled_square((source.along(axis) - query.along(axis)).abs(), scale)
  }

  total <= limit_of(cutoff)
}

// If this is true, nothing that the square contains is inside.
pub inline fn is_surely_outside<P: Position>(square: Square<P>, query: P, cutoff: Cutoff) -> Bool {
  not reaches(square, :nearest, query, cutoff)
}

// If this is true, all that the square contains is inside.
pub inline fn is_surely_inside<P: Position>(square: Square<P>, query: P, cutoff: Cutoff) -> Bool {
  reaches(square, :farthest, query, cutoff)
}

// The side is rounded, so a member may be just past a corner, and be outside even if this is true.
pub inline fn has_corners_inside<P: Position>(square: Square<P>, query: P, cutoff: Cutoff) -> Bool {
  reaches(square, :far_corner, query, cutoff)
}

// The nearest and the farthest that anything in a square could be, and its farthest corner.
type Spot = nearest | farthest | far_corner

// Does for a spot of a square what `is_inside` does for a source.
inline fn reaches<P: Position>(square: Square<P>, spot: Spot, query: P, cutoff: Cutoff) -> Bool {
  claim result
    == (total_to_spot(square, spot, query, scale_for(cutoff), P.axes) <= limit_of(cutoff))

  scale = scale_for(cutoff)
  var total = 0.0
  for axis in 0..P.axes {
    invariant identical(total, total_to_spot(square, spot, query, scale, axis))

    total += scaled_square(
      gap_to(spot, square.corner.along(axis), square.side, query.along(axis)),
      scale,
    )
  }

  total <= limit_of(cutoff)
}

// How far a spot is from a coordinate, along an axis on which its square starts at `start`.
inline fn gap_to(spot: Spot, start: F64, side: F64, from: F64) -> F64 {
  end = if spot is :far_corner { start + side } else { outer_edge(start, side) }
  (before, after) = (start - from, end - from)
  if spot is :nearest {
    if before > 0.0 { before } else if after < 0.0 { -after } else { 0.0 }
  } else {
    if -before > after { -before } else { after }
  }
}

inline fn limit_of(cutoff: Cutoff) -> F64 { scaled_square(cutoff, scale_for(cutoff)) }

inline fn scale_for(cutoff: Cutoff) -> F64 {
  if cutoff < least_unscaled {
    rescaling
  } else if cutoff > most_unscaled {
    1.0 / rescaling
  } else {
    1.0
  }
}

inline fn scaled_square(length: F64, scale: F64) -> F64 { (scale * length) * (scale * length) }

// A coordinate that nothing in a square is past. It's a few floats beyond `start + side`, since
// `contains` rounds. Coincident sources are never split, so their edge has to be exact.
inline fn outer_edge(start: F64, side: F64) -> F64 {
  edge = start + side + ((start.abs() + side) * (2.0 * F64.epsilon()) + 5e-324)
  if side == 0.0 { start } else if edge - start > side { edge } else { F64.infinity() }
}
