import vectors { Vec2, vec2, vec3 }

const origin = vec2(0.0, 0.0)

expect rescaling == 1.0.ldexp(600)

test "a source at just the cutoff is inside, and one a float farther isn't, at any scale" {
  unit = 1.0.ldexp(each(-1074, -1000, -600, -402, -401, -400, 0, 396, 397, 600, 1021))
  (source, cutoff) = (vec2(3.0, -4.0) * unit, 5.0 * unit)
  expect is_inside(source, origin, cutoff)
  expect not is_inside(source, origin, cutoff.nextafter(0.0))
}

test "at a cutoff of 0, only the very same place is inside" {
  expect is_inside(vec2(-0.0, 7.0), vec2(0.0, 7.0), 0.0)
  expect not is_inside(vec2(each(5e-324, -1e-170, 1.0, 1e300), 7.0), vec2(0.0, 7.0), 0.0)
}

test "a distance that no F64 can hold is outside the largest cutoff" {
  most = F64.max_value()
  expect is_inside(vec2(most, 0.0), origin, most)
  expect not is_inside(vec2(most, most), origin, most)
  expect not is_inside(vec2(most, 0.0), vec2(-most, 0.0), most)
}

test "positions of F32 are measured in F64 if the cutoff is too large or small for their floats" {
  (source, query) = (vec3<F32>(0.0, 0.0, 3e38), vec3<F32>(0.0, 0.0, -3e38))
  expect is_inside(source, query, 7e38) and not is_inside(source, query, 5e38)
  expect not is_inside(vec3<F32>(1e-30, 0.0, 0.0), vec3<F32>(0.0, 0.0, 0.0), each(0.0, 9e-31))
}

test "from 1e-15 to 1e15, positions of F32 are measured in F32, against a rounded cutoff" {
  (cutoff, zero) = (each(1e-15, 0.1, 1e15), vec2<F32>(0.0, 0.0))
  expect is_inside(vec2(F32(cutoff), 0.0), zero, cutoff)
  expect not is_inside(vec2(F32(cutoff).nextafter(F32.infinity()), 0.0), zero, cutoff)
}

test "a square is surely on one side unless the cutoff crosses it, or all but touches it" {
  square = Square { corner: vec2(3.0, 4.0), side: 17.0 }  // Its corners are from 5 to 29 away.
  expect is_surely_outside(square, origin, 4.999) and not is_surely_outside(square, origin, 5.0)
  expect is_surely_inside(square, origin, 29.001) and not is_surely_inside(square, origin, 28.999)
  expect has_corners_inside(square, origin, 29.0) and not has_corners_inside(square, origin, 28.999)
  expect is_surely_outside(square, vec2(23.0, 25.0), 4.999)
}

test "coincident sources are surely on one side, however near the cutoff they are" {
  square = Square { corner: vec2(-3.0, -4.0), side: 0.0 }
  expect is_surely_inside(square, origin, 5.0)
  expect is_surely_outside(square, origin, 5.0.nextafter(0.0))
}

test "a member that's past its square's corner isn't misjudged" {
  members = [vec2(-1.0, 0.0), vec2(1e-17, 0.0)]
  square = space.square_around(members, member => member)
  expect square.corner.x + square.side < members[1].x
  expect not is_surely_outside(square, members[1], 0.0)
}

test "the outer edge is near the true one, for any square that doesn't overflow" (a: F64, b: F64) {
  (start, side) = (min(a, b), (a - b).abs())
  size = start.abs() + side
  if not size < F64.max_value() / 2.0 { return }
  expect max(a, b) <= outer_edge(start, side) <= max(a, b) + (size * 1e-15 + 1e-322)
}

test "what's sure of a square is true of each member" (drawn: List<Vec2<F64>>, query: Vec2<F64>) {
  members = drawn.filter(member => member.is_finite())
  if members.is_empty() or not query.is_finite() { return }
  square = space.square_around(members, member => member)
  for member in members {
    distance = (member.x - query.x).hypot(member.y - query.y)
    for cutoff in [distance, distance.nextafter(0.0)].filter_map(x => Cutoff.of(x)) {
      if is_inside(member, query, cutoff) {
        expect not is_surely_outside(square, query, cutoff)
      } else {
        expect not is_surely_inside(square, query, cutoff)
      }
    }
  }
}
