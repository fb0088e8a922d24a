import vectors { Vec2, vec2 }

fn on_line(x: F64, weight: F64) -> Source<Vec2<F64>> { Source { position: vec2(x, 1.0), weight } }

fn total(sources: [Source<Vec2<F64>>]) -> Totals<Vec2<F64>> {
  var totals = Totals<Vec2<F64>> {}
  for source in sources { totals = combine(totals, totals_of(source)) }
  totals
}

test "weights that would cancel keep a total and a center for each sign" {
  totals = total([on_line(0.0, 3.0), on_line(10.0, -2.0), on_line(4.0, 1.0), on_line(20.0, -2.0)])
  expect totals == Totals { positive: on_line(1.0, 4.0), negative: on_line(15.0, -4.0) }
}

test "a weight of zero has no sign, and moves no center" {
  expect total([on_line(5.0, each(0.0, -0.0))]) == Totals {}
  expect total([on_line(5.0, 0.0), on_line(1.0, 2.0)]) == Totals { positive: on_line(1.0, 2.0) }
}

test "the center of coincident points is exactly their position" {
  x = each(0.1, -1e-310, F64.max_value())
  expect total([on_line(x, 0.3), on_line(x, 7.0), on_line(x, 1e-3)]).positive?.position.x == x
}

test "huge and tiny numbers keep their center" {
  (x, weight) = (each(1e-300, 1e308), each(1e-300, 1e300))
  expect total([on_line(0.0, weight), on_line(x, weight)]).positive
    == on_line(x / 2.0, 2.0 * weight)
  expect total([on_line(-x, weight), on_line(x, weight)]).positive == on_line(0.0, 2.0 * weight)
}

test "only weights of one sign can overflow together" {
  weight = each(1e308, -1e308)
  expect has_overflowed(total([on_line(0.0, weight), on_line(1.0, weight)]))
  expect not has_overflowed(total([on_line(0.0, weight), on_line(1.0, -weight)]))
}
