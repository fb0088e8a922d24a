import vectors { Vec2, Vec3, vec2 }
import ../tests/plain/layout as plain
import ./samples { Sample }

// Lists the squares under a node, each before its descendants, which is the plain version's order.
fn add_places<P: Position>(layout: Layout<P>, at: Size, edit places: List<Place>) {
  node = layout.nodes[at]
  for lane in 0..node.count() {
    places.push(at * lanes + lane)
    expect (node.split >> lane) & 1 == u8(node.children[lane] > 0)
    expect (node.leaves >> lane) & 1 == u8(node.children[lane] == 0)

    // allow(deep-input): It's only as deep as the tree.
    if node.children[lane] > 0 { add_places(layout, at + node.children[lane], edit places) }
  }

  if node.has_more() { add_places(layout, at + 1, edit places) }
}

fn check_against_plain<P: Position + Equal>(sources: [Source<P>], most_on_one_core: Int) {
  (layout, expected) = (Layout.new(sources, most_on_one_core), plain.Layout.new(sources))
  var places = List<Place>()
  if not layout.nodes.is_empty() { add_places(layout, 0, edit places) }

  expect layout.order == expected.order
  expect places.size == expected.cells.size
    and places.size == layout.nodes.sum(node => node.count())
  for at, place in places {
    cell = expected.cells[at]
    side = if cell.end - cell.start == 1 { F64.infinity() } else { cell.square.side }
    expect layout.square(place) == Square { corner: cell.square.corner, side }
    expect layout.totals(place) == cell.totals
    expect layout.members(place) == expected.members(at)
  }
}

test "the squares, their totals and their members are the plain version's" (sample: Sample) {
  check_against_plain(samples.sources<Vec2<F64>>(sample), 255)
  check_against_plain(samples.sources<Vec3<F32>>(sample), 255)
}

test "building parts of a tree on other cores doesn't change it" (sample: Sample, most: u8) {
  check_against_plain(samples.sources<Vec2<F64>>(sample), most % 32)
  check_against_plain(samples.sources<Vec3<F32>>(sample), most % 32)
}

test "coincident points share one leaf, however many there are" {
  var sources = List.filled(10_000, Source { position: vec2(0.1, each(0.1, 5e-324)), weight: 1.0 })
  expect Layout.new(sources).nodes.map(node => node.count()) == [1]
  sources.push(Source { position: vec2(0.1, 0.1000001), weight: 1.0 })
  expect Layout.new(sources).nodes.map(node => node.count()) == [1, 2]
}
