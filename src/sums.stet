// The things that a law can return, and how they're added up.
part proofs/adding

import vectors { Vec2, Vec3 }
import ./space { Position }
import ./weights { Source, Totals }

pub trait Summable: Plain {
  zero() -> Self uses nothing
  plus(self, other: Self) -> Self uses nothing

  // The rest is optional. A sum that's made of two or three floats can say so, which lets a batch
  // keep each of them in a vector register, for several queries at once. It then has to give both
  // functions, and the parts have to be all that there is to it.
  const float_parts: Int = 0
  type FloatPart: Float = F64

  float_part(self, at: Int) -> Self.FloatPart uses nothing {
    require 0 <= at < Self.float_parts

    panic("a Summable that sets float_parts has to give float_part too")
  }

  from_float_parts(_part: fn(Int) -> Self.FloatPart) -> Self uses nothing {
    panic("a Summable that sets float_parts has to give from_float_parts too")
  }
}

pub F64 is Summable {
  fn zero() -> F64 { 0.0 }
  fn plus(self, other: F64) -> F64 { self + other }
}

pub F32 is Summable {
  fn zero() -> F32 { 0.0 }
  fn plus(self, other: F32) -> F32 { self + other }
}

pub Vec2<T: Float> is Summable {
  float_parts = 2
  FloatPart = T

  fn zero() -> Vec2<T> { Vec2<T>.zero() }
  fn plus(self, other: Vec2<T>) -> Vec2<T> { self + other }

  fn float_part(self, at: Int) -> T {
    if at == 0 { @x } else { @y }
  }

  fn from_float_parts(part: fn(Int) -> T) -> Vec2<T> { Vec2 { x: part(0), y: part(1) } }
}

pub Vec3<T: Float> is Summable {
  float_parts = 3
  FloatPart = T

  fn zero() -> Vec3<T> { Vec3<T>.zero() }
  fn plus(self, other: Vec3<T>) -> Vec3<T> { self + other }

  fn float_part(self, at: Int) -> T {
    if at == 0 { @x } else if at == 1 { @y } else { @z }
  }

  fn from_float_parts(part: fn(Int) -> T) -> Vec3<T> { Vec3 { x: part(0), y: part(1), z: part(2) } }
}

// Starts at zero, and adds each term's influence at `origin` in turn. This is for claims.
pub spec fn sum_of<P: Position, S: Summable>(
  terms: [Source<P>],
  origin: P,
  law: pure fn(P, F64) -> S,
) -> S {
  term = terms.last() else return S.zero()
  offset =
    P.from_coordinates(axis => term.position.coordinate_on(axis) - origin.coordinate_on(axis))
  sum_of(terms[..terms.size - 1], origin, law).plus(law(offset, term.weight))
}

// Adds a source's influence at `origin`.
pub inline fn plus_source<P: Position, S: Summable>(
  sum: S,
  source: Source<P>,
  origin: P,
  law: pure fn(P, F64) -> S,
) -> S {
  sum.plus(law(space.offset(origin, source.position), source.weight))
}

// Adds up the influence of some sources at `origin`.
pub inline fn of_sources<P: Position, S: Summable>(
  sources: [Source<P>],
  indexes: [Int],
  origin: P,
  law: pure fn(P, F64) -> S,
) -> S {
  claim identical(result, sum_of(weights.sources_at(sources, indexes), origin, law))

  var sum = S.zero()
  for at, index in indexes {
    invariant identical(sum, sum_of(weights.sources_at(sources, indexes[..at]), origin, law))

    sum = plus_source(sum, sources[index], origin, law)
  }

  sum
}

// Adds a group's influence at `origin`, once for each sign that it has.
pub inline fn plus_totals<P: Position, S: Summable>(
  sum: S,
  totals: Totals<P>,
  origin: P,
  law: pure fn(P, F64) -> S,
) -> S {
  var added = sum
  if totals.positive is some(total) { added = plus_source(added, total, origin, law) }
  if totals.negative is some(total) { added = plus_source(added, total, origin, law) }
  added
}

// Running sums that are updated side by side. An array of records wouldn't be kept in vector
// registers, so a sum that has float parts gets an array for each.
pub type SumRow<S: Summable, n> {
  whole: [S; n],
  xs: [S.FloatPart; n],
  ys: [S.FloatPart; n],
  zs: [S.FloatPart; n],
}

pub inline fn SumRow.new() -> SumRow<S, n> {
  zero = S.zero()
  SumRow {
    whole: [zero; n],
    xs: [if is_in_parts<S>() { zero.float_part(0) } else { 0.0 }; n],
    ys: [if is_in_parts<S>() { zero.float_part(1) } else { 0.0 }; n],
    zs: [if S.float_parts == 3 { zero.float_part(2) } else { 0.0 }; n],
  }
}

inline fn is_in_parts<S: Summable>() -> Bool { S.float_parts == 2 or S.float_parts == 3 }

pub inline fn SumRow.get(self, k: Int) -> S {
  if not is_in_parts<S>() { return @whole[k] }
  (x, y, z) = (@xs[k], @ys[k], @zs[k])
  S.from_float_parts(at => if at == 0 { x } else if at == 1 { y } else { z })
}

pub inline fn SumRow.add(edit self, k: Int, term: S) {
  claim 0 <= k < n and every other in 0..n {
    identical(
      @get(other),
      if other == k { (old self).get(k).plus(term) } else { (old self).get(other) },
    )
  }

  sum = @get(k).plus(term)
  if not is_in_parts<S>() {
    @whole[k] = sum
  } else {
    @xs[k] = sum.float_part(0)
    @ys[k] = sum.float_part(1)
    if S.float_parts == 3 { @zs[k] = sum.float_part(2) }
  }
}
