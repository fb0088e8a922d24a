const unit_square = Square { center: vec2(0.5, 0.5), half_side: 0.5 }

test "the square around some points is as wide as their widest axis" {
  square = square_around([vec3(0.0, 1.0, 5.0), vec3(2.0, 1.0, -3.0), vec3(1.0, 2.0, 0.0)], p => p)
  expect square == Square { center: vec3(1.0, 1.5, 1.0), half_side: 4.0 }
}

test "the square around any finite points contains them" (drawn: List<Vec3<F64>>) {
  points = drawn.filter(point => point.is_finite())
  if points.is_empty() { return }
  square = square_around(points, p => p)
  expect square.half_side.is_finite() and points.all(point => square.contains(point))
}

test "a square can span every float" {
  square = square_around([vec2(F64.min_value(), 0.0), vec2(F64.max_value(), 0.0)], p => p)
  expect square == Square { center: vec2(0.0, 0.0), half_side: F64.max_value() }
}

test "a square contains its edges, and nothing beyond them" {
  expect unit_square.contains(vec2(each(0.0, 0.3, 1.0), each(0.0, 0.3, 1.0)))
  expect not unit_square.contains(vec2(each(-0.01, 1.01), 0.5))
  expect not unit_square.contains(vec2(0.5, each(-0.01, 1.01)))
}

test "distance is measured to the nearest point of the square" {
  expect not unit_square.looks_small(vec2(3.0, 0.5), 0.5)
  expect unit_square.looks_small(vec2(3.01, 0.5), 0.5)

  // The corner is 5 away.
  expect not unit_square.looks_small(vec2(-3.0, -4.0), 0.19)
  expect unit_square.looks_small(vec2(-3.0, -4.0), 0.21)
}

test "a square never looks small from inside, or at a theta of 0" (theta: Theta, query: Vec2<F64>) {
  expect not unit_square.looks_small(vec2(each(0.0, 0.3, 1.0), each(0.0, 1.0)), theta)
  expect not Square { center: vec2(0.0, 0.0), half_side: each(0.0, 1.0) }.looks_small(query, 0.0)
}
