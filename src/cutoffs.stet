// Says which sources are inside a query's cutoff, and what can be told of a whole square of them.
part proofs/cutoffs

import ./proofs/rounding
import ./space { Position, Square }
import ./weights { Source, Totals }

// The greatest distance from a query at which a source still counts.
pub type Cutoff = F64 where it >= 0.0

// A query with this cutoff counts every source, and makes none of the tests below.
pub const no_cutoff: Cutoff = F64.infinity()

// Beyond these cutoffs, the square of a length near the cutoff could underflow or overflow an F32.
const least_in_f32 = 1e-15
const most_in_f32 = 1e15

// Beyond these, it could in an F64 too, so each length is scaled first.
const least_unscaled = 1e-120
const most_unscaled = 1e120

// 2 to the power of 600. Multiplying or dividing by it changes no digits.
const rescaling = 4.149515568880993e180

// Whether sources are tested in F32, as a law would measure their offsets, or else in F64.
pub inline fn is_tested_in_f32<P: Position>(cutoff: Cutoff) -> Bool {
  // As one test and not two, this is lifted out of a single query's loops, which saves 10%.
  P.Coordinate.float_bits() == 32 and (least_in_f32 <= cutoff) & (cutoff <= most_in_f32)
}

// Calls `work`. Each branch is compiled by itself, so the loops in it needn't choose their floats.
pub inline fn with_floats_chosen<P: Position, R: Plain>(cutoff: Cutoff, work: pure fn() -> R) -> R {
  if is_tested_in_f32<P>(cutoff) { work() } else { work() }
}

// The one test of a source. The tests of a square that say "surely" never disagree with it.
pub inline fn is_inside<P: Position>(source: P, query: P, cutoff: Cutoff) -> Bool {
  is_spot_inside(:point(source), query, cutoff)
}

// If this is true, nothing that the square contains is inside.
pub inline fn is_surely_outside<P: Position>(square: Square<P>, query: P, cutoff: Cutoff) -> Bool {
  not is_spot_inside(:nearest(square), query, cutoff)
}

// If this is true, all that the square contains is inside.
pub inline fn is_surely_inside<P: Position>(square: Square<P>, query: P, cutoff: Cutoff) -> Bool {
  is_spot_inside(:farthest(square), query, cutoff)
}

// The side is rounded, so a member may be just past a corner, and be outside even if this is true.
pub inline fn has_corners_inside<P: Position>(square: Square<P>, query: P, cutoff: Cutoff) -> Bool {
  is_spot_inside(:far_corner(square), query, cutoff)
}

// A center is rounded, so it may be outside even if all of its members are inside. That's only
// ruled out where sources are tested in F32.
pub inline fn has_safe_centers<P: Position>(totals: Totals<P>, query: P, cutoff: Cutoff) -> Bool {
  not is_tested_in_f32<P>(cutoff)
    or (is_center_inside(totals.positive, query, cutoff)
      & is_center_inside(totals.negative, query, cutoff))
}

inline fn is_center_inside<P: Position>(total: Source<P>?, query: P, cutoff: Cutoff) -> Bool {
  center = total?.position else return true
  is_inside(center, query, cutoff)
}

// What a distance is measured to: a point, the nearest or the farthest that anything in a square
// could be, or a square's farthest corner.
type Spot<P: Position> = point(P) | nearest(Square<P>) | farthest(Square<P>) | far_corner(Square<P>)

// This is where the floats for a test are chosen. A square's far corner is always measured in F64,
// as its side is, unless it's just the place of coincident sources.
inline fn is_spot_inside<P: Position>(spot: Spot<P>, query: P, cutoff: Cutoff) -> Bool {
  if not is_tested_in_f32<P>(cutoff) {
    is_inside_in<P, F64>(spot, query, cutoff, scale_for(cutoff))
  } else if spot is :far_corner(square) and square.side != 0.0 {
    is_inside_in<P, F64>(spot, query, cutoff, 1.0)
  } else {
    is_inside_in<P, P.Coordinate>(spot, query, cutoff, 1.0)
  }
}

// Tests a spot in the floats T, with every length multiplied by `scale`.
inline fn is_inside_in<P: Position, T: Float + Ordered>(
  spot: Spot<P>,
  query: P,
  cutoff: Cutoff,
  scale: T,
) -> Bool {
  claim result == (total_to(spot, query, scale, P.axes) <= scaled_square(T(cutoff), scale))

  var total: T = 0.0
  for axis in 0..P.axes {
    invariant identical(total, total_to(spot, query, scale, axis))

    total += scaled_square(gap_to(spot, axis, T(query.along(axis))), scale)
  }

  total <= scaled_square(T(cutoff), scale)
}

// How far a spot is from a coordinate, along one axis.
inline fn gap_to<P: Position, T: Float + Ordered>(spot: Spot<P>, axis: Int, from: T) -> T {
  match spot {
    :point(position) => (T(position.along(axis)) - from).abs()
    :nearest(square) => nearest_gap(square.corner.along(axis), square.side, from)
    :farthest(square) => farthest_gap(square.corner.along(axis), square.side, from)
    :far_corner(square) => {
      start = square.corner.along(axis)
      gap_to_far_end(start, start + square.side, from)
    }
  }
}

inline fn nearest_gap<T: Float + Ordered>(start: F64, side: F64, from: T) -> T {
  (before, after) = (T(start) - from, T(outer_edge(start, side)) - from)
  if before > 0.0 { before } else if after < 0.0 { -after } else { 0.0 }
}

inline fn farthest_gap<T: Float + Ordered>(start: F64, side: F64, from: T) -> T {
  gap_to_far_end(start, outer_edge(start, side), from)
}

inline fn gap_to_far_end<T: Float + Ordered>(start: F64, end: F64, from: T) -> T {
  (before, after) = (T(start) - from, T(end) - from)
  if -before > after { -before } else { after }
}

inline fn scale_for(cutoff: Cutoff) -> F64 {
  if cutoff < least_unscaled {
    rescaling
  } else if cutoff > most_unscaled {
    1.0 / rescaling
  } else {
    1.0
  }
}

inline fn scaled_square<T: Float>(length: T, scale: T) -> T { (scale * length) * (scale * length) }

// A coordinate that nothing in a square is past. It's a few floats beyond `start + side`, since
// `contains` rounds. Coincident sources are never split, so their edge has to be exact.
inline fn outer_edge(start: F64, side: F64) -> F64 {
  edge = start + side + ((start.abs() + side) * (2.0 * F64.epsilon()) + 5e-324)
  if side == 0.0 { start } else if edge - start > side { edge } else { F64.infinity() }
}
