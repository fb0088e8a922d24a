// Rounding never reverses the order of two results. This is only for proofs.
import ../space { Theta }

pub spec fn are_in_order(a: F64, b: F64, c: F64) -> Bool { 0.0 <= a <= b <= c }

pub proof fn squares_keep_order(a: F64, b: F64, c: F64, theta: Theta) {
  require are_in_order(a, b, c), theta != 0.0
  claim are_in_order(
    (theta * a) * (theta * a),
    (theta * b) * (theta * b),
    (theta * c) * (theta * c),
  )

  prove are_in_order(theta * a, theta * b, theta * c)

  square_keeps_order(theta * a, theta * b)
  square_keeps_order(theta * b, theta * c)
}

proof fn square_keeps_order(a: F64, b: F64) {
  require 0.0 <= a <= b
  claim 0.0 <= a * a <= b * b

  if a > 0.0 and b.is_finite() { prove a * a <= a * b <= b * b }
}

pub proof fn zero_keeps_order(a: F64, b: F64, c: F64) {
  require are_in_order(a, b, c)
  claim are_in_order(a, 0.0 + b, c)
}

pub proof fn sums_keep_order(a: F64, b: F64, c: F64, x: F64, y: F64, z: F64) {
  require are_in_order(a, b, c), are_in_order(x, y, z)
  claim are_in_order(a + x, b + y, c + z)

  prove a + x <= b + x <= b + y
  prove b + y <= c + y <= c + z
}
