// Positions and squares, in two or three dimensions. In three, a "square" is a cube.
import vectors { Vec2, Vec3, vec2, vec3 }

// Lets the same code serve as a quadtree and as an octree.
pub trait Position: Plain {
  const axes: Int
  along(self, axis: Int) -> F64 uses nothing
  from_axes(coordinate: fn(Int) -> F64) -> Self
}

pub Vec2<T: Float + Ordered> is Position {
  axes = 2

  fn along(self, axis: Int) -> F64 {
    F64(if axis == 0 { @x } else { @y })
  }

  fn from_axes(coordinate: fn(Int) -> F64) -> Vec2<T> { vec2(T(coordinate(0)), T(coordinate(1))) }
}

pub Vec3<T: Float + Ordered> is Position {
  axes = 3

  fn along(self, axis: Int) -> F64 {
    F64(if axis == 0 { @x } else if axis == 1 { @y } else { @z })
  }

  fn from_axes(coordinate: fn(Int) -> F64) -> Vec3<T> {
    vec3(T(coordinate(0)), T(coordinate(1)), T(coordinate(2)))
  }
}

pub fn is_finite<P: Position>(position: P) -> Bool {
  every axis in 0..P.axes { position.along(axis).is_finite() }
}

pub fn offset<P: Position>(from: P, to: P) -> P {
  P.from_axes(axis => to.along(axis) - from.along(axis))
}

// The accuracy setting. A square is taken as one if its side is less than theta times its distance
// from the query. So 0 is the strictest, and larger values are faster and rougher.
pub type Theta = F64 where it >= 0.0 and it.is_finite()

pub data Square<P: Position> { center: P, half_side: F64 }

// Returns the smallest square that's centered on the items and contains all of them.
pub fn square_around<Item, P: Position>(items: [Item], position_of: fn(Item) -> P) -> Square<P> {
  require not items.is_empty()

  var low = position_of(items[0]), high = low
  for item in items {
    position = position_of(item)
    low = P.from_axes(axis => min(low.along(axis), position.along(axis)))
    high = P.from_axes(axis => max(high.along(axis), position.along(axis)))
  }

  // Each is halved first, since their sum could overflow.
  center = P.from_axes(axis => low.along(axis) / 2.0 + high.along(axis) / 2.0)

  // The center was rounded, so either corner may be the farther one.
  Square { center, half_side: max(widest_gap(center, low), widest_gap(center, high)) }
}

// A square contains its own edges.
pub fn Square.contains(self, position: P) -> Bool {
  every axis in 0..P.axes { gap(@center, position, axis) <= @half_side }
}

// Whether the side is less than theta times the distance from the query to the square's nearest
// point. From inside the square that distance is 0, so it never looks small from there.
pub fn Square.looks_small(self, query: P, theta: Theta) -> Bool {
  var limit_squared = 0.0
  for axis in 0..P.axes {
    scaled = theta * max(gap(@center, query, axis) - @half_side, 0.0)
    limit_squared += scaled * scaled
  }

  side = 2.0 * @half_side
  side * side < limit_squared
}

fn gap<P: Position>(a: P, b: P, axis: Int) -> F64 { (b.along(axis) - a.along(axis)).abs() }

fn widest_gap<P: Position>(a: P, b: P) -> F64 {
  var widest = 0.0
  for axis in 0..P.axes { widest = max(widest, gap(a, b, axis)) }
  widest
}
