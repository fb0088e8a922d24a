// Why a fitted square holds its items, and why splitting it separates some of them.
part of space

spec fn is_between<P: Position>(low: P, position: P, high: P) -> Bool {
  every axis in 0..P.axes { low.along(axis) <= position.along(axis) <= high.along(axis) }
}

// This is all that the proofs know of `spliced`. They take one axis at a time, so that they get no
// harder when a caller's own position has many.
spec fn is_stretched<P: Position>(
  low: P,
  high: P,
  position: P,
  lower: P,
  higher: P,
  axis: Int,
) -> Bool {
  (if position.along(axis) < low.along(axis) {
    is_level(position, lower, axis)
  } else {
    is_level(low, lower, axis)
  })
    and if position.along(axis) > high.along(axis) {
      is_level(position, higher, axis)
    } else {
      is_level(high, higher, axis)
    }
}

proof fn takes_in<P: Position>(low: P, high: P, position: P, lower: P, higher: P) {
  require every axis in 0..P.axes { is_stretched(low, high, position, lower, higher, axis) }
  require is_finite(low), is_finite(high), is_finite(position)
  claim is_finite(lower) and is_finite(higher) and is_between(lower, position, higher)
}

proof fn stays_between<P: Position>(low: P, high: P, position: P, lower: P, higher: P, other: P) {
  require every axis in 0..P.axes { is_stretched(low, high, position, lower, higher, axis) }
  require is_between(low, other, high)
  claim is_between(lower, other, higher)
}

spec fn is_widest<P: Position>(side: F64, low: P, high: P) -> Bool {
  side >= 0.0
    and (every axis in 0..P.axes { high.along(axis) - low.along(axis) <= side })
    and (side == 0.0 or any axis in 0..P.axes { high.along(axis) - low.along(axis) == side })
}

spec fn is_level<P: Position>(a: P, b: P, axis: Int) -> Bool {
  opaque
  identical(a.along(axis), b.along(axis))
}

// Each of the corner's coordinates is some item's.
spec fn touches<Item, P: Position>(corner: P, items: [Item], position_of: fn(Item) -> P) -> Bool {
  every axis in 0..P.axes {
    any item in items { is_level(position_of(item), corner, axis) }
  }
}

spec fn spans<P: Position>(square: Square<P>, high: P) -> Bool {
  opaque
  is_finite(square.corner) and is_finite(high) and is_widest(square.side, square.corner, high)
}

proof fn holds_between<P: Position>(square: Square<P>, position: P, high: P) {
  require spans(square, high), is_between(square.corner, position, high)
  claim square.contains(position)
}

// An axis on which the square's far edge is at `high`.
spec fn widest_axis<P: Position>(square: Square<P>, high: P) -> Int {
  opaque

  claim 0 <= result < P.axes

  range_list(0, P.axes).find_where(axis => square.past_corner(high, axis) == square.side) else 0
}

proof fn edges_are_apart<P: Position>(square: Square<P>, high: P, near: P, far: P) {
  spec axis = widest_axis(square, high)

  require spans(square, high), square.side != 0.0
  require is_level(near, square.corner, axis), is_level(far, high, axis)

  claim square.quadrant_of(near) != square.quadrant_of(far)

  prove square.past_corner(high, axis) == square.side
  prove square.past_corner(near, axis) == 0.0
  prove 2.0 * square.past_corner(far, axis) >= square.side
  prove not 2.0 * square.past_corner(near, axis) >= square.side
}

proof fn is_separated<Item, P: Position>(
  square: Square<P>,
  high: P,
  items: [Item],
  position_of: fn(Item) -> P,
) {
  require items.size > 0, spans(square, high), square.side != 0.0
  require touches(square.corner, items, position_of), touches(high, items, position_of)
  claim any item in items {
    square.quadrant_of(position_of(item)) != square.quadrant_of(position_of(items[0]))
  }

  axis = widest_axis(square, high)
  prove any item in items { is_level(position_of(item), square.corner, axis) }
  prove any item in items { is_level(position_of(item), high, axis) }
  prove every near in items {
    every far in items {
      if is_level(position_of(near), square.corner, axis)
          and is_level(position_of(far), high, axis) {
        square.quadrant_of(position_of(near)) != square.quadrant_of(position_of(far))
      }
    }
  } by {
    edges_are_apart(square, high, position_of(near), position_of(far))
  }
}
