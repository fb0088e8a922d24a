import vectors { Vec2, Vec3, vec2 }
import ../../src/samples { Sample }

fn check_cells<P: Position>(layout: Layout<P>) {
  expect layout.order.sorted() == List.filled_by(layout.sources.size, index => index)
  expect layout.cells.size <= 2 * layout.sources.size
  for at, cell in layout.cells {
    members = layout.members(at).map(index => layout.sources[index])
    expect members.all(source => cell.square.contains(source.position))
    check_total(cell.totals.positive, members.filter(source => source.weight > 0.0))
    check_total(cell.totals.negative, members.filter(source => source.weight < 0.0))
  }
}

fn check_total<P: Position>(found: Source<P>?, members: [Source<P>]) {
  expect (found is none) == members.is_empty()
  total = found else return
  expect total.weight == members.sum(source => source.weight)
  for axis in 0..P.axes {
    moments = members.map(source => source.weight * source.position.along(axis))
    error = total.weight * total.position.along(axis) - moments.sum()
    expect error.abs() <= 1e-13 * moments.sum(moment => moment.abs())
  }
}

test "each square contains its sources, and has their totals and centers" (sample: Sample) {
  check_cells(Layout.new(samples.sources<Vec2<F64>>(sample)))
  check_cells(Layout.new(samples.sources<Vec3<F64>>(sample)))
}

test "a square has four children, and a cube has eight" {
  sample = Sample { shape: :clusters, count: 200, seed: 1 }
  expect root_children(Layout.new(samples.sources<Vec2<F64>>(sample))) == 4
  expect root_children(Layout.new(samples.sources<Vec3<F64>>(sample))) == 8
}

test "a thin strip is only split across its length" {
  sample = Sample { shape: :strip, count: 200, seed: 1 }
  expect root_children(Layout.new(samples.sources<Vec3<F64>>(sample))) == 2
}

fn root_children<P: Position>(layout: Layout<P>) -> Int {
  var at = 1, count = 0
  while at < layout.cells.size {
    at = layout.cells[at].next
    count += 1
  }

  count
}

test "a square is split exactly when it has over 8 sources that don't all coincide" (
  sample: Sample,
) {
  layout = Layout.new(samples.sources<Vec3<F64>>(sample))
  for at in 0..layout.cells.size {
    positions = layout.members(at).map(index => layout.sources[index].position)
    expect layout.is_leaf(at) == (positions.size <= 8 or positions.all(p => p == positions[0]))
  }
}

test "coincident points share one leaf, however many there are" {
  var sources = List.filled(10_000, Source { position: vec2(0.1, each(0.1, 5e-324)), weight: 1.0 })
  expect Layout.new(sources).cells.size == 1
  sources.push(Source { position: vec2(0.1, 0.1000001), weight: 1.0 })
  expect Layout.new(sources).cells.size == 3
}

// Each level halves the side, so this is about as deep as floats let a tree get.
test "a point at every power of two makes a deep tree, but a small one" {
  sources =
    List.filled_by(2098, n => Source { position: vec2(1.0.ldexp(n - 1074), 0.0), weight: 1.0 })
  layout = Layout.new(sources)
  expect 2000 < layout.cells.size < 2 * 2098
  expect layout.cells[0].totals.positive?.weight == 2098.0
}
