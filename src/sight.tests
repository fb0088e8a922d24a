import vectors { Vec2, Vec3 }
import ../tests/plain/walk { looks_small }
import ./layout { Layout }
import ./samples { Sample }

test "a node's squares look small just when each would by itself" (
  sample: Sample,
  position: Vec3<F64>,
  theta: Theta,
) {
  sources = samples.sources<Vec3<F64>>(sample)
  for query in [position, sources.first()?.position else position] {
    for node in Layout.new(sources).nodes {
      small = small_from(node, query, theta)
      for lane in 0..lanes {
        expect (small >> lane) & 1 == u8(looks_small(node.square(lane), query, theta))
      }
    }
  }
}

test "a box's two masks bound what each position in it would find" (
  sample: Sample,
  drawn: Vec2<F64>,
  theta: Theta,
) {
  sources = samples.sources<Vec2<F64>>(sample)
  var positions = sources.first_items(3).map(source => source.position * 1.5)
  if positions.is_empty() { return }
  if drawn.is_finite() and sample.seed % 2 == 0 { positions.push(drawn) }

  box = List.filled_by(2, axis => {
    coordinates = positions.map(position => position.along(axis)).sorted()
    Extent.new(coordinates[0], coordinates[coordinates.size - 1])
  })

  for node in Layout.new(sources).nodes {
    (to_all, to_some) = small_from_box(node, box, theta)
    for position in positions {
      small = small_from(node, position, theta)
      expect to_all & ~small == 0 and small & ~to_some == 0
    }
  }
}
