// Why the tests of a square never disagree with the test of a source in it. Each operation is
// monotonic, even when it's rounded.
part of cutoffs

// What `is_inside_in` adds up, over the first few axes. A source's gap is written out again here,
// so that a slip in the code's doesn't change what's claimed.
spec fn total_to<P: Position, T: Float + Ordered>(
  spot: Spot<P>,
  query: P,
  scale: T,
  axes: Int,
) -> T {
  require axes <= max(P.axes, 0)

  if axes <= 0 { return 0.0 }
  from = T(query.along(axes - 1))
  gap = if spot is :point(source) {
    (T(source.along(axes - 1)) - from).abs()
  } else {
    gap_to(spot, axes - 1, from)
  }

  total_to(spot, query, scale, axes - 1) + scaled_square(gap, scale)
}

pub proof fn agrees_with_square<P: Position>(
  square: Square<P>,
  source: P,
  query: P,
  cutoff: Cutoff,
) {
  require space.is_finite(source), space.is_finite(query), square.contains(source)
  claim if is_surely_outside(square, query, cutoff) { not is_inside(source, query, cutoff) }
  claim if is_surely_inside(square, query, cutoff) { is_inside(source, query, cutoff) }

  if not is_tested_in_f32<P>(cutoff) {
    totals_keep_order(square, source, query, scale_for(cutoff), P.axes)
  } else if fits_in<P, P.Coordinate>(query, P.axes) {
    totals_keep_order<P, P.Coordinate>(square, source, query, 1.0, P.axes)
  } else {
    totals_overflow<P, P.Coordinate>(square, source, query, 1.0, P.axes)
    limit_is_finite<P.Coordinate>(cutoff, 1.0)
  }
}

spec fn fits_in<P: Position, T: Float + Ordered>(position: P, axes: Int) -> Bool {
  require axes <= max(P.axes, 0)

  every axis in 0..axes { T(position.along(axis)).is_finite() }
}

// A Coordinate has to hold a position's coordinates, so this case never arises. But an importer
// couldn't always prove that of its own position.
proof fn totals_overflow<P: Position, T: Float + Ordered>(
  square: Square<P>,
  source: P,
  query: P,
  scale: T,
  axes: Int,
) {
  require axes <= P.axes, not fits_in<P, T>(query, axes), scale == 1.0
  claim is_overflow(total_to(:point(source), query, scale, axes))
  claim is_overflow(total_to(:farthest(square), query, scale, axes))

  (x, start, from) =
    (T(source.along(axes - 1)), square.corner.along(axes - 1), T(query.along(axes - 1)))
  if from.is_finite() {
    totals_overflow(square, source, query, scale, axes - 1)
  } else {
    gaps_overflow(x, start, square.side, from)
  }

  sum_overflows(total_to(:point(source), query, scale, axes - 1), (x - from).abs(), scale)
  sum_overflows(
    total_to(:farthest(square), query, scale, axes - 1),
    farthest_gap(start, square.side, from),
    scale,
  )
}

spec fn is_overflow<T: Float + Ordered>(x: T) -> Bool { not x < T.infinity() }

proof fn gaps_overflow<T: Float + Ordered>(x: T, start: F64, side: F64, from: T) {
  require not from.is_finite()
  claim not (x - from).abs().is_finite() and not farthest_gap(start, side, from).is_finite()
}

proof fn sum_overflows<T: Float + Ordered>(total: T, gap: T, scale: T) {
  require scale == 1.0
  claim if is_overflow(total) or not gap.is_finite() {
    is_overflow(total + scaled_square(gap, scale))
  }
}

proof fn limit_is_finite<T: Float + Ordered>(cutoff: F64, scale: T) {
  require least_in_f32 <= cutoff <= most_in_f32, scale == 1.0
  claim scaled_square(T(cutoff), scale).is_finite()

  prove T(cutoff) <= 2e15 and T(cutoff) >= 0.0
}

proof fn totals_keep_order<P: Position, T: Float + Ordered>(
  square: Square<P>,
  source: P,
  query: P,
  scale: T,
  axes: Int,
) {
  require space.is_finite(source), space.is_finite(query), square.contains(source)
  require axes <= P.axes, scale > 0.0, scale.is_finite(), fits_in<P, T>(query, axes)
  claim rounding.are_in_order(
    total_to(:nearest(square), query, scale, axes),
    total_to(:point(source), query, scale, axes),
    total_to(:farthest(square), query, scale, axes),
  )

  if axes > 0 {
    totals_keep_order(square, source, query, scale, axes - 1)
    (x, start, from) =
      (source.along(axes - 1), square.corner.along(axes - 1), T(query.along(axes - 1)))
    gaps_keep_order(x, start, square.side, from)
    (near, own, far) = (
      nearest_gap(start, square.side, from),
      (T(x) - from).abs(),
      farthest_gap(start, square.side, from),
    )
    rounding.squares_keep_order(near, own, far, scale)
    rounding.sums_keep_order(
      total_to(:nearest(square), query, scale, axes - 1),
      total_to(:point(source), query, scale, axes - 1),
      total_to(:farthest(square), query, scale, axes - 1),
      scaled_square(near, scale),
      scaled_square(own, scale),
      scaled_square(far, scale),
    )
  }
}

proof fn gaps_keep_order<T: Float + Ordered>(x: F64, start: F64, side: F64, from: T) {
  require x.is_finite(), from.is_finite(), 0.0 <= x - start <= side
  claim rounding.are_in_order(
    nearest_gap(start, side, from),
    (T(x) - from).abs(),
    farthest_gap(start, side, from),
  )

  is_between_edges(x, start, side)
  prove T(start) <= T(x) <= T(outer_edge(start, side))
  prove T(start) - from <= T(x) - from <= T(outer_edge(start, side)) - from
}

proof fn is_between_edges(x: F64, start: F64, side: F64) {
  require x.is_finite(), 0.0 <= x - start <= side
  claim start <= x <= outer_edge(start, side)

  edge = outer_edge(start, side)

  // If x were past the edge, it would be farther past the start than the side is long.
  if side != 0.0 and edge < x { prove edge - start <= x - start }
}

// A query's own source is never left out.
pub proof fn is_inside_at_query<P: Position>(query: P, cutoff: Cutoff) {
  require space.is_finite(query)
  claim is_inside(query, query, cutoff)

  if is_tested_in_f32<P>(cutoff) {
    no_total_to_query<P, P.Coordinate>(query, 1.0, P.axes)
  } else {
    no_total_to_query(query, scale_for(cutoff), P.axes)
  }
}

proof fn no_total_to_query<P: Position, T: Float + Ordered>(query: P, scale: T, axes: Int) {
  require space.is_finite(query), axes <= P.axes, scale.is_finite()
  claim total_to(:point(query), query, scale, axes) == 0.0

  if axes > 0 {
    no_total_to_query(query, scale, axes - 1)
    stays_finite<P, T>(query, axes - 1)
  }
}

// T is F64, or the position's own floats.
proof fn stays_finite<P: Position, T: Float + Ordered>(position: P, axis: Int) {
  require space.is_finite(position), 0 <= axis < P.axes
  claim T(position.along(axis)).is_finite()

  prove position.along(axis).abs() <= F64(T.max_value())
}

// In F32, the test is just a law's own.
pub proof fn measures_as_law_does<P: Position>(source: P, query: P, cutoff: Cutoff) {
  require is_tested_in_f32<P>(cutoff), is_inside(source, query, cutoff)
  claim space.squared_offset(query, source, P.axes) <= P.Coordinate(cutoff) * P.Coordinate(cutoff)

  total_is_squared_offset(source, query, P.axes)
  scaling_by_one(P.Coordinate(cutoff), 1.0)
}

proof fn total_is_squared_offset<P: Position>(source: P, query: P, axes: Int) {
  spec total = total_to<P, P.Coordinate>(:point(source), query, 1.0, axes)

  require axes <= P.axes

  claim total.is_nan() or total == space.squared_offset(query, source, axes)

  if axes > 0 {
    total_is_squared_offset(source, query, axes - 1)
    converts_back(source, axes - 1)
    converts_back(query, axes - 1)
    same_square(
      P.Coordinate(source.along(axes - 1)) - P.Coordinate(query.along(axes - 1)),
      source.coordinate_on(axes - 1) - query.coordinate_on(axes - 1),
    )
  }
}

proof fn converts_back<P: Position>(position: P, axis: Int) {
  spec x = position.coordinate_on(axis)
  spec converted = P.Coordinate(position.along(axis))

  require 0 <= axis < P.axes

  claim converted.is_nan() or converted == x

  if x.is_finite() {
    prove P.Coordinate(F64(x)) == x
  } else if x.is_nan() {
    prove F64(x).is_nan()
  } else {
    prove F64(x).abs() == F64.infinity()
  }
}

proof fn scaling_by_one<T: Float + Ordered>(x: T, one: T) {
  require one == 1.0, not x.is_nan()
  claim scaled_square(x, one) == x * x

  prove one * x == x
}

proof fn same_square<T: Float + Ordered>(a: T, b: T) {
  require a.is_nan() or a == b
  claim scaled_square(a.abs(), T(1.0)).is_nan() or scaled_square(a.abs(), T(1.0)) == b * b

  if a < 0.0 { prove identical((-a) * (-a), a * a) } else if a == 0.0 {}
}

// However close another place is, its distance doesn't round to 0.
pub proof fn is_outside_zero_elsewhere<P: Position>(source: P, query: P) {
  require space.is_finite(source), space.is_finite(query), P.axes > 0
  claim is_inside(source, query, 0.0)
    == every axis in 0..P.axes { source.along(axis) == query.along(axis) }

  is_zero_at_query(source, query, P.axes)
}

proof fn is_zero_at_query<P: Position>(source: P, query: P, axes: Int) {
  spec total = total_to(:point(source), query, rescaling, axes)

  require space.is_finite(source), space.is_finite(query), 0 <= axes <= P.axes

  claim total >= 0.0
  claim (total == 0.0) == every axis in 0..axes { source.along(axis) == query.along(axis) }

  if axes > 0 {
    is_zero_at_query(source, query, axes - 1)
    adds_gap(
      total_to(:point(source), query, rescaling, axes - 1),
      source.along(axes - 1),
      query.along(axes - 1),
    )
  }
}

proof fn adds_gap(total: F64, x: F64, from: F64) {
  spec term = scaled_square((x - from).abs(), rescaling)

  require total >= 0.0, x.is_finite(), from.is_finite()

  claim total + term >= 0.0 and (total + term == 0.0) == (total == 0.0 and x == from)

  if x != from {
    gap = (x - from).abs()
    rounding.squares_keep_order(5e-324, gap, gap, rescaling)
  }
}
