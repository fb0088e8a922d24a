// Rounding never reverses the order of two results. This is only for proofs.

pub spec fn are_in_order<T: Float + Ordered>(a: T, b: T, c: T) -> Bool { 0.0 <= a <= b <= c }

pub proof fn squares_keep_order<T: Float + Ordered>(a: T, b: T, c: T, scale: T) {
  require are_in_order(a, b, c), scale > 0.0, scale.is_finite()
  claim are_in_order(
    (scale * a) * (scale * a),
    (scale * b) * (scale * b),
    (scale * c) * (scale * c),
  )

  prove are_in_order(scale * a, scale * b, scale * c)

  square_keeps_order(scale * a, scale * b)
  square_keeps_order(scale * b, scale * c)
}

proof fn square_keeps_order<T: Float + Ordered>(a: T, b: T) {
  require 0.0 <= a <= b
  claim 0.0 <= a * a <= b * b

  if a > 0.0 and b.is_finite() { prove a * a <= a * b <= b * b }
}

pub proof fn zero_keeps_order(a: F64, b: F64, c: F64) {
  require are_in_order(a, b, c)
  claim are_in_order(a, 0.0 + b, c)
}

pub proof fn sums_keep_order<T: Float + Ordered>(a: T, b: T, c: T, x: T, y: T, z: T) {
  require are_in_order(a, b, c), are_in_order(x, y, z)
  claim are_in_order(a + x, b + y, c + z)

  prove a + x <= b + x <= b + y
  prove b + y <= c + y <= c + z
}
