// The things that a law can return.
import vectors { Vec2, Vec3 }

pub trait Summable: Plain {
  zero() -> Self uses nothing
  plus(self, other: Self) -> Self uses nothing
}

pub F64 is Summable {
  fn zero() -> F64 { 0.0 }
  fn plus(self, other: F64) -> F64 { self + other }
}

pub F32 is Summable {
  fn zero() -> F32 { 0.0 }
  fn plus(self, other: F32) -> F32 { self + other }
}

pub Vec2<T: Float> is Summable {
  fn zero() -> Vec2<T> { Vec2<T>.zero() }
  fn plus(self, other: Vec2<T>) -> Vec2<T> { self + other }
}

pub Vec3<T: Float> is Summable {
  fn zero() -> Vec3<T> { Vec3<T>.zero() }
  fn plus(self, other: Vec3<T>) -> Vec3<T> { self + other }
}
