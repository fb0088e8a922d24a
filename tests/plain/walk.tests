import vectors { Vec2, Vec3, vec2, vec3 }
import ../../src/samples { Sample }

fn check_plan<P: Position>(tree: Layout<P>, query: Query<P>) {
  Plan { groups, singles } = plan(tree, query)
  var counted = copy singles
  for at in groups {
    counted.extend(tree.members(at))
    expect not tree.cells[at].square.contains(query.position)
  }

  indexes = List.filled_by(tree.sources.size, index => index)
  expect counted.sorted() == indexes.filter(index => index != query.own)
  expect query.theta > 0.0 or groups.is_empty()

  // Only squares that look large are opened, and those that have the query's own source.
  for at, cell in tree.cells {
    if query.own is some(own) and tree.members(at).has(own) { continue }
    if tree.members(at).size > 1 and looks_small(cell.square, query.position, query.theta) {
      expect groups.any(group => group <= at < tree.cells[group].next)
    }
  }
}

fn check_plans<P: Position>(sample: Sample, position: P) {
  tree = Layout.new(samples.sources<P>(sample))
  for theta in [0.0, 0.5, 1.5, 1e300] {
    check_plan(tree, Query { position, theta })
    for own in 0..tree.sources.size by 100 {
      check_plan(tree, Query { position: tree.sources[own].position, theta, own })
      check_plan(tree, Query { position, theta, own })
    }
  }
}

test "a plan counts every other source once, and opens the right squares" (sample: Sample, x: i8) {
  check_plans(sample, vec2(F64(x) / 4.0, 1.0))
  check_plans(sample, vec3(1.0, 1.0, F64(x) / 4.0))
}

const unit_square = Square { corner: vec2(0.0, 0.0), side: 1.0 }

test "distance is measured to the nearest point of the square" {
  expect not looks_small(unit_square, vec2(3.0, 0.5), 0.5)
  expect looks_small(unit_square, vec2(3.01, 0.5), 0.5)

  // The corner is 5 away.
  expect not looks_small(unit_square, vec2(-3.0, -4.0), 0.19)
  expect looks_small(unit_square, vec2(-3.0, -4.0), 0.21)
}

test "a square never looks small from inside, or at a theta of 0" (theta: Theta, query: Vec2<F64>) {
  expect not looks_small(unit_square, vec2(each(0.0, 0.3, 1.0), each(0.0, 1.0)), theta)
  expect not looks_small(Square { corner: vec2(0.0, 0.0), side: each(0.0, 1.0) }, query, 0.0)
}
