// Positions and squares, in two or three dimensions. In three, a "square" is a cube.
part proofs/fitting, proofs/distance

import vectors { Vec2, Vec3, vec2, vec3 }

// Lets the same code serve as a quadtree and as an octree. It has from 1 to 62 axes, and also has
// to hold offsets and the centers of groups.
pub trait Position: Plain {
  const axes: Int
  along(self, axis: Int) -> F64 uses nothing
  from_axes(coordinate: fn(Int) -> F64) -> Self uses nothing

  // Takes the coordinates of `other` on the axes that are chosen, and keeps the rest.
  spliced(self, other: Self, is_chosen: fn(Int) -> Bool) -> Self uses nothing

  // The rest is optional. It lets a batch work on narrower floats than F64, without converting
  // them. A Coordinate has to hold each of a position's coordinates exactly.
  type Coordinate: Float + Ordered = F64
  coordinate_on(self, axis: Int) -> Self.Coordinate uses nothing { Self.Coordinate(@along(axis)) }
  from_coordinates(coordinate: fn(Int) -> Self.Coordinate) -> Self uses nothing {
    Self.from_axes(axis => F64(coordinate(axis)))
  }
}

pub Vec2<T: Float + Ordered> is Position {
  axes = 2
  Coordinate = T

  fn coordinate_on(self, axis: Int) -> T {
    if axis == 0 { @x } else { @y }
  }

  fn from_coordinates(coordinate: fn(Int) -> T) -> Vec2<T> { vec2(coordinate(0), coordinate(1)) }

  fn along(self, axis: Int) -> F64 {
    F64(if axis == 0 { @x } else { @y })
  }

  fn from_axes(coordinate: fn(Int) -> F64) -> Vec2<T> { vec2(T(coordinate(0)), T(coordinate(1))) }
  fn spliced(self, other: Vec2<T>, is_chosen: fn(Int) -> Bool) -> Vec2<T> {
    vec2(if is_chosen(0) { other.x } else { @x }, if is_chosen(1) { other.y } else { @y })
  }
}

pub Vec3<T: Float + Ordered> is Position {
  axes = 3
  Coordinate = T

  fn coordinate_on(self, axis: Int) -> T {
    if axis == 0 { @x } else if axis == 1 { @y } else { @z }
  }

  fn from_coordinates(coordinate: fn(Int) -> T) -> Vec3<T> {
    vec3(coordinate(0), coordinate(1), coordinate(2))
  }

  fn along(self, axis: Int) -> F64 {
    F64(if axis == 0 { @x } else if axis == 1 { @y } else { @z })
  }

  fn from_axes(coordinate: fn(Int) -> F64) -> Vec3<T> {
    vec3(T(coordinate(0)), T(coordinate(1)), T(coordinate(2)))
  }

  fn spliced(self, other: Vec3<T>, is_chosen: fn(Int) -> Bool) -> Vec3<T> {
    Vec3.of(@xy().spliced(other.xy(), is_chosen), if is_chosen(2) { other.z } else { @z })
  }
}

pub fn is_finite<P: Position>(position: P) -> Bool {
  every axis in 0..P.axes { position.along(axis).is_finite() }
}

pub spec fn are_finite<P: Position>(positions: [P]) -> Bool {
  every position in positions { is_finite(position) }
}

pub fn offset<P: Position>(from: P, to: P) -> P {
  P.from_coordinates(axis => to.coordinate_on(axis) - from.coordinate_on(axis))
}

// An offset's squared length along its first few axes, worked out in the position's own floats.
pub spec fn squared_offset<P: Position>(from: P, to: P, axes: Int) -> P.Coordinate {
  require axes <= max(P.axes, 0)

  if axes <= 0 { return 0.0 }
  gap = to.coordinate_on(axes - 1) - from.coordinate_on(axes - 1)
  squared_offset(from, to, axes - 1) + gap * gap
}

// The accuracy setting. A square is taken as one if its side is less than theta times its distance
// from the query. So 0 is the strictest, and larger values are faster and rougher.
pub type Theta = F64 where it >= 0.0 and it.is_finite()

// The corner is the one with the lowest coordinates.
pub data Square<P: Position> { corner: P, side: F64 }

// Returns a smallest square that contains all of the items. It starts at their lowest coordinates.
// If it were centered on them, a thin strip of points would be split lengthwise at every level,
// into many squares that lie on top of each other.
pub fn square_around<Item, P: Position>(items: [Item], position_of: fn(Item) -> P) -> Square<P> {
  require not items.is_empty()

  spec is_all_finite = every item in items { is_finite(position_of(item)) }

  claim if is_all_finite { result.is_proper() }
  claim if is_all_finite {
    every item in items { result.contains(position_of(item)) }
  }

  // Unless the items coincide, a split separates some of them.
  claim if is_all_finite and result.side != 0.0 {
    any item in items {
      result.quadrant_of(position_of(item)) != result.quadrant_of(position_of(items[0]))
    }
  }

  (low, high) = box_around(items, position_of)
  square = square_from(low, high)
  proof if is_all_finite {
    prove spans(square, high)
    prove every item in items { square.contains(position_of(item)) } by {
      holds_between(square, position_of(item), high)
    }

    if square.side != 0.0 { is_separated(square, high, items, position_of) }
  }

  square
}

// Returns the lowest and the highest coordinates.
inline fn box_around<Item, P: Position>(items: [Item], position_of: fn(Item) -> P) -> (P, P) {
  require not items.is_empty()

  spec is_all_finite = every item in items { is_finite(position_of(item)) }

  claim if is_all_finite { is_finite(result.0) and is_finite(result.1) }
  claim if is_all_finite {
    every item in items { is_between(result.0, position_of(item), result.1) }
  }

  claim touches(result.0, items, position_of) and touches(result.1, items, position_of)

  var low = position_of(items[0]), high = low
  for at, item in items {
    invariant if is_all_finite { is_finite(low) and is_finite(high) }
    invariant if is_all_finite {
      every done in items[..at] { is_between(low, position_of(done), high) }
    }

    invariant touches(low, items, position_of) and touches(high, items, position_of)

    position = position_of(item)
    spec (was_low, was_high) = (low, high)
    (low, high) = stretched(low, high, position)
    proof if is_all_finite {
      takes_in(was_low, was_high, position, low, high)
      prove every done in items[..at] { is_between(low, position_of(done), high) } by {
        stays_between(was_low, was_high, position, low, high, position_of(done))
      }
    }
  }

  (low, high)
}

// Returns the smallest box that has both a box and a position.
inline fn stretched<P: Position>(low: P, high: P, position: P) -> (P, P) {
  claim every axis in 0..P.axes { is_stretched(low, high, position, result.0, result.1, axis) } by {
    cases axis
  }

  (
    low.spliced(position, axis => position.along(axis) < low.along(axis)),
    high.spliced(position, axis => position.along(axis) > high.along(axis)),
  )
}

inline fn square_from<P: Position>(low: P, high: P) -> Square<P> {
  claim identical(result.corner, low)
  claim if is_finite(low) and is_finite(high) { is_widest(result.side, low, high) }

  var side = 0.0
  for axis in 0..P.axes { side = max(side, high.along(axis) - low.along(axis)) }
  Square { corner: low, side }
}

// A square with an infinite side never looks small, so its corner doesn't matter.
pub spec fn Square.is_proper(self) -> Bool {
  @side == F64.infinity() or (is_finite(@corner) and @side >= 0.0)
}

// A square contains its own edges.
pub fn Square.contains(self, position: P) -> Bool {
  every axis in 0..P.axes { 0.0 <= @past_corner(position, axis) <= @side }
}

// Whether the side is less than theta times the distance from the query to the square's nearest
// point. They're compared as squared F64s. This is the rule that the claims use.
pub spec fn Square.is_small_from(self, query: P, theta: Theta) -> Bool {
  opaque
  @side * @side < @reach_squared(query, theta, P.axes)
}

// Theta times the distance, squared, along the first few axes.
pub spec fn Square.reach_squared(self, query: P, theta: F64, axes: Int) -> F64 {
  require axes <= P.axes

  if axes <= 0 { return 0.0 }
  reach = theta * distance_outside(@past_corner(query, axes - 1), @side)
  @reach_squared(query, theta, axes - 1) + reach * reach
}

pub spec fn distance_outside(past: F64, side: F64) -> F64 {
  if past < 0.0 { -past } else if past > side { past - side } else { 0.0 }
}

// Along one axis, how far a square is from a coordinate that's this far past its corner. It's
// negative before the corner. Each `if` is one vector instruction, which `clamp` isn't.
pub inline fn gap(past: F64, side: F64) -> F64 {
  not_before = if past > 0.0 { past } else { 0.0 }
  past - if not_before < side { not_before } else { side }
}

// Numbers the quarters of a square, or the eighths of a cube, with one bit for each axis.
internal fn Square.quadrant_of(self, position: P) -> Int {
  claim 0 <= result < 1 << P.axes
  claim every axis in 0..P.axes {
    has_bit(u64(result), axis) == @is_past_middle(position, axis)
  }

  var quadrant = 0
  for axis in 0..P.axes {
    invariant 0 <= quadrant < 1 << axis
    invariant every done in 0..axis {
      has_bit(u64(quadrant), done) == @is_past_middle(position, done)
    }

    quadrant |= Int(@is_past_middle(position, axis)) << axis
  }

  quadrant
}

// A midpoint could round to an edge. This separates opposite edges however close they are.
inline fn Square.is_past_middle(self, position: P, axis: Int) -> Bool {
  require 0 <= axis < P.axes

  2.0 * @past_corner(position, axis) >= @side
}

fn Square.past_corner(self, position: P, axis: Int) -> F64 {
  require 0 <= axis < P.axes

  position.along(axis) - @corner.along(axis)
}
