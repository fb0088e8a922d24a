// Says which sources are inside a query's cutoff, and what can be told of a whole square of them.
part proofs/cutoffs

import ./proofs/rounding
import ./space { Position, Square }
import ./weights { Source, Totals }

// The greatest distance from a query at which a source still counts.
pub type Cutoff = F64 where it >= 0.0

// A query with this cutoff counts every source, and makes none of the tests below.
pub const no_cutoff: Cutoff = F64.infinity()

// Beyond these cutoffs, the square of a length near the cutoff could underflow or overflow.
const least_unscaled = 1e-120
const most_unscaled = 1e120

// 2 to the power of 600. Multiplying or dividing by it changes no digits.
const rescaling = 4.149515568880993e180

// Whether sources are tested in F32, as a law would measure their offsets. Beyond these cutoffs,
// the square of a length near the cutoff could underflow or overflow there.
pub inline fn is_narrow<P: Position>(cutoff: Cutoff) -> Bool {
  // As one test and not two, this is lifted out of a single query's loops, which saves 10%.
  P.Coordinate.float_bits() == 32 and (1e-15 <= cutoff) & (cutoff <= 1e15)
}

// Calls `work`. Each branch is compiled by itself, so the loops in it needn't ask `is_narrow`.
pub inline fn with_test_chosen<P: Position, R: Plain>(cutoff: Cutoff, work: pure fn() -> R) -> R {
  if is_narrow<P>(cutoff) { work() } else { work() }
}

// The one test of a source. The tests of a square that say "surely" never disagree with it.
pub inline fn is_inside<P: Position>(source: P, query: P, cutoff: Cutoff) -> Bool {
  if is_narrow<P>(cutoff) {
    reaches_source<P, P.Coordinate>(source, query, cutoff, 1.0)
  } else {
    reaches_source(source, query, cutoff, scale_for(cutoff))
  }
}

// If this is true, nothing that the square contains is inside.
pub inline fn is_surely_outside<P: Position>(square: Square<P>, query: P, cutoff: Cutoff) -> Bool {
  not is_spot_inside(square, :nearest, query, cutoff)
}

// If this is true, all that the square contains is inside.
pub inline fn is_surely_inside<P: Position>(square: Square<P>, query: P, cutoff: Cutoff) -> Bool {
  is_spot_inside(square, :farthest, query, cutoff)
}

// A corner is measured in F64, as the side is, unless it's just the place of coincident sources.
// The side is rounded, so a member may be just past a corner, and be outside even if this is true.
pub inline fn has_corners_inside<P: Position>(square: Square<P>, query: P, cutoff: Cutoff) -> Bool {
  if not is_narrow<P>(cutoff) {
    reaches(square, :far_corner, query, cutoff, scale_for(cutoff))
  } else if square.side == 0.0 {
    is_inside(square.corner, query, cutoff)
  } else {
    reaches<P, F64>(square, :far_corner, query, cutoff, 1.0)
  }
}

// A center is rounded, so it may be outside even if all of its members are inside. That's only
// ruled out where sources are tested in F32.
pub inline fn has_safe_centers<P: Position>(totals: Totals<P>, query: P, cutoff: Cutoff) -> Bool {
  not is_narrow<P>(cutoff)
    or (is_center_inside(totals.positive, query, cutoff)
      & is_center_inside(totals.negative, query, cutoff))
}

inline fn is_center_inside<P: Position>(total: Source<P>?, query: P, cutoff: Cutoff) -> Bool {
  center = total?.position else return true
  is_inside(center, query, cutoff)
}

// Does `is_inside`'s test in the floats T, with every length multiplied by `scale`.
inline fn reaches_source<P: Position, T: Float + Ordered>(
  source: P,
  query: P,
  cutoff: Cutoff,
  scale: T,
) -> Bool {
  claim result == (total_to(source, query, scale, P.axes) <= scaled_square(T(cutoff), scale))

  var total: T = 0.0
  for axis in 0..P.axes {
    invariant identical(total, total_to(source, query, scale, axis))

    total += scaled_square((T(source.along(axis)) - T(query.along(axis))).abs(), scale)
  }

  total <= scaled_square(T(cutoff), scale)
}

// The nearest and the farthest that anything in a square could be, and its farthest corner.
type Spot = nearest | farthest | far_corner

// Does for a spot of a square what `is_inside` does for a source.
inline fn is_spot_inside<P: Position>(
  square: Square<P>,
  spot: Spot,
  query: P,
  cutoff: Cutoff,
) -> Bool {
  if is_narrow<P>(cutoff) {
    reaches<P, P.Coordinate>(square, spot, query, cutoff, 1.0)
  } else {
    reaches(square, spot, query, cutoff, scale_for(cutoff))
  }
}

inline fn reaches<P: Position, T: Float + Ordered>(
  square: Square<P>,
  spot: Spot,
  query: P,
  cutoff: Cutoff,
  scale: T,
) -> Bool {
  claim result
    == (total_to_spot(square, spot, query, scale, P.axes) <= scaled_square(T(cutoff), scale))

  var total: T = 0.0
  for axis in 0..P.axes {
    invariant identical(total, total_to_spot(square, spot, query, scale, axis))

    total += scaled_square(
      gap_to(spot, square.corner.along(axis), square.side, T(query.along(axis))),
      scale,
    )
  }

  total <= scaled_square(T(cutoff), scale)
}

// How far a spot is from a coordinate, along an axis on which its square starts at `start`.
inline fn gap_to<T: Float + Ordered>(spot: Spot, start: F64, side: F64, from: T) -> T {
  end = if spot is :far_corner { start + side } else { outer_edge(start, side) }
  (before, after) = (T(start) - from, T(end) - from)
  if spot is :nearest {
    if before > 0.0 { before } else if after < 0.0 { -after } else { 0.0 }
  } else {
    if -before > after { -before } else { after }
  }
}

inline fn scale_for(cutoff: Cutoff) -> F64 {
  if cutoff < least_unscaled {
    rescaling
  } else if cutoff > most_unscaled {
    1.0 / rescaling
  } else {
    1.0
  }
}

inline fn scaled_square<T: Float>(length: T, scale: T) -> T { (scale * length) * (scale * length) }

// A coordinate that nothing in a square is past. It's a few floats beyond `start + side`, since
// `contains` rounds. Coincident sources are never split, so their edge has to be exact.
inline fn outer_edge(start: F64, side: F64) -> F64 {
  edge = start + side + ((start.abs() + side) * (2.0 * F64.epsilon()) + 5e-324)
  if side == 0.0 { start } else if edge - start > side { edge } else { F64.infinity() }
}
