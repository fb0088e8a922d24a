// Why the vector code's tests of a square agree with `is_small_from`, despite rounding.
part of space

pub spec fn is_endless(side: F64) -> Bool {
  opaque
  side == F64.infinity()
}

pub proof fn when_never_small<P: Position>(square: Square<P>, query: P, theta: Theta) {
  require theta == 0.0 or square.contains(query) or is_endless(square.side)
  claim not square.is_small_from(query, theta)

  unfold square.is_small_from(query, theta)
  if not is_endless(square.side) { has_no_reach(square, query, theta, P.axes) }
}

proof fn has_no_reach<P: Position>(square: Square<P>, query: P, theta: Theta, axes: Int) {
  require axes <= P.axes, theta == 0.0 or square.contains(query)
  claim not square.reach_squared(query, theta, axes) > 0.0

  if axes > 0 {
    has_no_reach(square, query, theta, axes - 1)
    adds_nothing(
      square.reach_squared(query, theta, axes - 1),
      square.past_corner(query, axes - 1),
      square.side,
      theta,
    )
  }
}

proof fn adds_nothing(sum: F64, past: F64, side: F64, theta: Theta) {
  spec reach = theta * distance_outside(past, side)

  require not sum > 0.0, theta == 0.0 or 0.0 <= past <= side

  claim not sum + reach * reach > 0.0

  prove reach == 0.0 or reach.is_nan()
}

// What the vector code adds up in place of `reach_squared`, over the first few axes.
pub spec fn Square.limit(self, query: P, theta: F64, axes: Int) -> F64 {
  require 0 < axes <= P.axes

  scaled = theta * gap(@past_corner(query, axes - 1), @side)
  if axes == 1 { scaled * scaled } else { @limit(query, theta, axes - 1) + scaled * scaled }
}

pub proof fn limit_tells<P: Position>(square: Square<P>, query: P, theta: Theta) {
  require square.is_proper(), is_finite(query)
  claim square.is_small_from(query, theta)
    == (square.side * square.side < square.limit(query, theta, P.axes))

  if square.side.is_finite() { limit_is_reach(square, query, theta, P.axes) }
}

proof fn limit_is_reach<P: Position>(square: Square<P>, query: P, theta: Theta, axes: Int) {
  require square.is_proper(), square.side.is_finite(), is_finite(query), 0 < axes <= P.axes
  claim identical(square.limit(query, theta, axes), square.reach_squared(query, theta, axes))

  if axes > 1 { limit_is_reach(square, query, theta, axes - 1) }
  past = square.past_corner(query, axes - 1)
  gap_is_distance(past, square.side, theta)
  starts_at_zero(theta * distance_outside(past, square.side))
}

proof fn starts_at_zero(x: F64) { claim identical(0.0 + x * x, x * x) }

proof fn gap_is_distance(past: F64, side: F64, theta: Theta) {
  spec signed = theta * gap(past, side)
  spec reach = theta * distance_outside(past, side)

  require not past.is_nan(), side >= 0.0, side.is_finite()

  claim identical(signed * signed, reach * reach)

  (x, y) = (gap(past, side), distance_outside(past, side))
  same_when_scaled(x, y, theta)
}

proof fn same_when_scaled(x: F64, y: F64, theta: Theta) {
  require x == y or x == -y
  claim identical((theta * x) * (theta * x), (theta * y) * (theta * y))

  (a, b) = (theta * x, theta * y)
  prove a == b or a == -b or (a.is_nan() and b.is_nan())
  if a == 0.0 {} else if a == b {} else if a == -b { prove identical((-b) * (-b), b * b) }
}
