const unit_square = Square { corner: vec2(0.0, 0.0), side: 1.0 }

test "the square around some points is as wide as their widest axis" {
  square = square_around([vec3(0.0, 1.0, 5.0), vec3(2.0, 1.0, -3.0), vec3(1.0, 2.0, 0.0)], p => p)
  expect square == Square { corner: vec3(0.0, 1.0, -3.0), side: 8.0 }
}

test "the square around any finite points contains them" (drawn: List<Vec3<F64>>) {
  points = drawn.filter(point => point.is_finite())
  if points.is_empty() { return }
  square = square_around(points, p => p)
  expect points.all(point => square.contains(point))
}

test "two points get different quadrants, however near or far apart they are" {
  (low, high) = each((0.0, 5e-324), (1.0, 1.0.nextafter(2.0)), (F64.min_value(), F64.max_value()))
  (a, b) = (vec2(low, 0.0), vec2(high, 0.0))
  square = square_around([a, b], p => p)
  expect square.contains(a) and square.contains(b)
  expect square.quadrant_of(a) != square.quadrant_of(b)
}

test "a square contains its edges, and nothing beyond them" {
  expect unit_square.contains(vec2(each(0.0, 0.3, 1.0), each(0.0, 0.3, 1.0)))
  expect not unit_square.contains(vec2(each(-0.01, 1.01), 0.5))
  expect not unit_square.contains(vec2(0.5, each(-0.01, 1.01)))
}
