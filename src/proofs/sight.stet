// Why the two tests of a box bound the test of each position in it. Each operation is monotonic,
// even when it's rounded.
part of sight

// What `small_from_box` adds up for one item of its vector, over the first few axes.
spec fn box_limit<P: Position>(
  square: Square<P>,
  box: [Extent],
  k: Int,
  theta: F64,
  axes: Int,
) -> F64 {
  require 0 < axes <= P.axes, box.size == P.axes, 0 <= k < 2 * lanes

  (extent, corner) = (box[axes - 1], square.corner.along(axes - 1))
  gap = theta * box_gap(extent.before[k] - corner, extent.after[k] - corner, square.side)
  if axes == 1 { gap * gap } else { box_limit(square, box, k, theta, axes - 1) + gap * gap }
}

spec fn passes<P: Position>(square: Square<P>, box: [Extent], k: Int, theta: F64) -> Bool {
  require box.size == P.axes, 0 <= k < 2 * lanes

  square.side * square.side < box_limit(square, box, k, theta, P.axes)
}

proof fn box_decides<P: Position>(square: Square<P>, box: [Extent], lane: Int, theta: Theta) {
  spec to_all = passes(square, box, lane, theta)
  spec to_some = passes(square, box, lanes + lane, theta)

  require box.size == P.axes, 0 <= lane < lanes

  claim decides(square, box, theta, to_all, to_some)

  prove every position: P {
    if square.is_proper() and is_in_box(position, box) {
      if square.is_small_from(position, theta) { to_some } else { not to_all }
    }
  } by {
    bounds_position(square, box, lane, theta, position)
  }
}

proof fn bounds_position<P: Position>(
  square: Square<P>,
  box: [Extent],
  lane: Int,
  theta: Theta,
  position: P,
) {
  require square.is_proper(), box.size == P.axes, 0 <= lane < lanes, is_in_box(position, box)
  claim if square.is_small_from(position, theta) {
    passes(square, box, lanes + lane, theta)
  } else {
    not passes(square, box, lane, theta)
  }

  if theta == 0.0 {
    space.when_never_small(square, position, theta)
    has_no_limit(square, box, lane, theta, P.axes)
  } else if square.side.is_finite() {
    bounds_reach(square, box, lane, theta, position, P.axes)
  }
}

proof fn has_no_limit<P: Position>(
  square: Square<P>,
  box: [Extent],
  k: Int,
  theta: Theta,
  axes: Int,
) {
  require 0 < axes <= P.axes, box.size == P.axes, 0 <= k < 2 * lanes, theta == 0.0
  claim not box_limit(square, box, k, theta, axes) > 0.0

  if axes > 1 { has_no_limit(square, box, k, theta, axes - 1) }
  (extent, corner) = (box[axes - 1], square.corner.along(axes - 1))
  gap = theta * box_gap(extent.before[k] - corner, extent.after[k] - corner, square.side)
  prove gap == 0.0 or gap.is_nan()
}

proof fn bounds_reach<P: Position>(
  square: Square<P>,
  box: [Extent],
  lane: Int,
  theta: Theta,
  position: P,
  axes: Int,
) {
  require 0 < axes <= P.axes, box.size == P.axes, 0 <= lane < lanes, theta != 0.0
  require square.is_proper(), square.side.is_finite(), is_in_box(position, box)
  claim rounding.are_in_order(
    box_limit(square, box, lane, theta, axes),
    square.reach_squared(position, theta, axes),
    box_limit(square, box, lanes + lane, theta, axes),
  )

  (extent, corner, side) = (box[axes - 1], square.corner.along(axes - 1), square.side)
  (x, k) = (position.along(axes - 1), lanes + lane)
  unfold is_in_box(position, box)
  unfold extent.has(x)
  nearest_gap(x, extent.after[lane], extent.before[lane], corner, side)
  farthest_gap(x, extent.before[k], extent.after[k], corner, side)

  near = box_gap(extent.before[lane] - corner, extent.after[lane] - corner, side)
  own = space.distance_outside(x - corner, side)
  far = box_gap(extent.before[k] - corner, extent.after[k] - corner, side)
  rounding.squares_keep_order(near, own, far, theta)

  (a, b, c) =
    ((theta * near) * (theta * near), (theta * own) * (theta * own), (theta * far) * (theta * far))
  if axes == 1 {
    rounding.zero_keeps_order(a, b, c)
  } else {
    bounds_reach(square, box, lane, theta, position, axes - 1)
    rounding.sums_keep_order(
      box_limit(square, box, lane, theta, axes - 1),
      square.reach_squared(position, theta, axes - 1),
      box_limit(square, box, k, theta, axes - 1),
      a,
      b,
      c,
    )
  }
}

proof fn nearest_gap(x: F64, low: F64, high: F64, corner: F64, side: F64) {
  require is_within(x, low, high), corner.is_finite(), side.is_finite(), side >= 0.0
  claim 0.0
    <= box_gap(high - corner, low - corner, side)
    <= space.distance_outside(x - corner, side)

  prove low - corner <= x - corner <= high - corner
  prove low - corner - side <= x - corner - side
}

proof fn farthest_gap(x: F64, low: F64, high: F64, corner: F64, side: F64) {
  require is_within(x, low, high), corner.is_finite(), side.is_finite(), side >= 0.0
  claim space.distance_outside(x - corner, side) <= box_gap(low - corner, high - corner, side)

  prove low - corner <= x - corner <= high - corner
  prove x - corner - side <= high - corner - side
}
