// Queries with a cutoff, as a user of the package sees them.
import farpoints { Answer, Cutoff, Tree }
import sim
import tasks
import vectors { Vec3, vec2, vec3 }
import ../src/samples { Sample }
import ./helpers {
  Flat, four_sources, just_weight, lattice, left_out, never_called, origin, source,
}

fn from_to(first: Int, last: Int) -> List<Int> {
  List.filled_by(last - first + 1, at => first + at)
}

test "a source at just the cutoff is counted, and one beyond it is left out" {
  tree = four_sources()
  wider = tree.influence_at(origin, 0.0, just_weight, cutoff: 5.0)
  expect wider.sum == -5.0 and wider.exact.sorted() == [0, 1, 3] and left_out(wider) == [2]

  narrower = tree.influence_at(origin, 0.0, just_weight, cutoff: 4.999)
  expect narrower.sum == 1.0 and left_out(narrower) == [1, 2, 3]
}

test "a batch has one cutoff for all its queries" {
  tree = four_sources()
  expect tree.sums_on_sources(0.0, just_weight, cutoff: 5.0) == [-6.0, 5.0, 2.0, 1.0]
  expect tree.sums_at([origin, vec2(9.0, 12.0)], 0.0, just_weight, cutoff: 5.0) == [-5.0, 4.0]
}

test "the source that a query is about is in no part of its record" {
  tree = four_sources()
  answer = tree.influence_on(2, 0.0, just_weight, cutoff: 5.0)
  expect answer.exact == [1] and answer.approximated.is_empty() and left_out(answer) == [0, 3]
}

fn distant_row(weight_of: fn(Int) -> F64) -> Tree<Flat> {
  Tree.new(List.filled_by(100, at => source(F64(1000 + at), 0.0, weight_of(at))))
}

test "a distant square is one group if it's inside, and is opened if the cutoff crosses it" {
  tree = distant_row(_ => 1.0)
  whole = tree.influence_at(origin, 0.5, just_weight, cutoff: 2000.0)
  expect whole == tree.influence_at(origin, 0.5, just_weight) and left_out(whole).is_empty()
  expect whole.approximated.map(group => group.members.size) == [100]

  half = tree.influence_at(origin, 0.5, just_weight, cutoff: 1049.0)
  expect half.sum == 50.0 and left_out(half) == from_to(50, 99)
  expect half.approximated.all(group => group.members.all(index => index < 50))

  // A batch of fewer than 256 positions doesn't use packets.
  many = List.filled(each(1, 300), origin)
  expect tree.sums_at(many, 0.5, just_weight, cutoff: 1049.0) == List.filled(many.size, 50.0)
  expect tree.sums_at(many, 0.5, never_called, cutoff: 999.0) == List.filled(many.size, 0.0)

  nothing = tree.influence_at(origin, 0.5, never_called, cutoff: 999.0)
  expect nothing.sum == 0.0 and left_out(nothing) == from_to(0, 99)
}

test "what's outside adds nothing to a group's weights" {
  tree = distant_row(at => if at >= 50 { 1e300 } else if at % 2 == 0 { 1.0 } else { -3.0 })
  expect tree.influence_at(origin, 0.5, just_weight, cutoff: 1049.0).sum == -50.0
  expect tree.influence_at(origin, 0.5, (_, weight) => weight.abs(), cutoff: 1049.0).sum == 100.0
}

test "a square whose farthest corner is at just the cutoff is a group" {
  tree = Tree.new([source(-1.0, 0.0), source(3.0, 4.0)])
  query = vec2(-2.0, -8.0)
  expect tree.influence_at(query, 10.0, just_weight, cutoff: 13.0).approximated.size == 1
  expect tree.influence_at(query, 10.0, just_weight, cutoff: 13.0.nextafter(0.0)).exact == [0]
}

test "a square isn't a group if rounding has put a member past its corner, and outside" {
  tree = Tree.new([source(0.2, 0.2), source(0.9, 0.9)])
  square = tree.influence_at(origin, 10.0, just_weight).approximated[0].square
  far = square.corner.x + square.side
  cutoff = 1.2727922061357855
  expect far * far + far * far <= cutoff * cutoff < 0.9 * 0.9 + 0.9 * 0.9

  answer = tree.influence_at(origin, 10.0, just_weight, cutoff)
  expect answer.exact == [0] and answer.approximated.is_empty() and left_out(answer) == [1]
  expect tree.sums_at(List.filled(300, origin), 10.0, just_weight, cutoff) == List.filled(300, 1.0)
}

test "a member that's past its square's corner isn't left out with the square" {
  tree = Tree.new([source(-1.0, 0.0), source(1e-17, 0.0)])
  expect tree.influence_at(vec2(1e-17, 0.0), 0.5, just_weight, cutoff: 0.0).exact == [1]
}

fn a_pile_and_one_more() -> Tree<Flat> {
  Tree.new(List.filled(1000, source(2.0, 2.0)) + [source(2.0, 3.0)])
}

test "at a cutoff of 0, only the sources at the query's very place count" {
  tree = a_pile_and_one_more()
  answer = tree.influence_on(0, 0.5, just_weight, cutoff: 0.0)
  expect answer.sum == 999.0 and answer.approximated.is_empty() and left_out(answer) == [1000]
  expect tree.influence_on(1000, 0.5, never_called, cutoff: 0.0).sum == 0.0
  expect tree.influence_on(each(0, 1000), 0.5, just_weight, cutoff: 1.0).sum == 1000.0
}

test "coincident sources that are only just outside are left out as one" {
  tree = a_pile_and_one_more()
  answer = tree.influence_on(1000, each(0.0, 0.5), never_called, cutoff: 1.0.nextafter(0.0))
  expect answer.left_out.squares.map(members => members.size) == [1000]
}

fn within_five(offset: Vec3<F32>, weight: F64) -> F64 {
  if offset.length_squared() > 25.0 { panic("the law was called outside the cutoff") }
  weight
}

test "an octree of F32 counts the points in a ball, at any theta" {
  tree = lattice()
  for theta in [0.0, 0.5, 10.0] {
    expect tree.influence_at(vec3(0.0, 0.0, 0.0), theta, within_five, cutoff: 5.0).sum == 515.0
    answer = tree.influence_on(4630, theta, within_five, cutoff: 5.0)
    expect answer.sum == 514.0 and answer.left_out.count() == 8746
    expect not answer.left_out.indexes().has(4630 + 3 + 4 * 21)  // This one is at (3, 4, 0).
    expect tree.influence_at(vec3(10.0, 10.0, 10.0), theta, within_five, cutoff: 5.0).sum == 99.0
  }
}

test "a batch gives the single queries' sums, and doesn't call the law outside the cutoff" {
  set_time_limit(120s)
  tree = lattice()
  positions = tree.sources().map(point => point.position)
  theta = each(0.0, 0.5, 10.0)
  on_sources = tree.sums_on_sources(theta, within_five, cutoff: 5.0)
  at_positions = tree.sums_at(positions, theta, within_five, cutoff: 5.0)
  for at, position in positions {
    expect on_sources[at] == tree.influence_on(at, theta, within_five, cutoff: 5.0).sum
    expect at_positions[at] == tree.influence_at(position, theta, within_five, cutoff: 5.0).sum
  }
}

test "a cutoff that isn't a number from 0 up is refused" {
  sim.allow_panics(1)
  (bad, call) = (each(-1.0, -F64.infinity(), F64.nan()), each(0..4))
  tree = four_sources()
  expect Cutoff.of(bad) is none and Cutoff.of(0.0) is not none
  expect tasks.isolated(() => match call {
    0 => tree.influence_at(origin, 0.5, just_weight, cutoff: bad).sum
    1 => tree.influence_on(0, 0.5, just_weight, cutoff: bad).sum
    2 => tree.sums_at([origin], 0.5, just_weight, cutoff: bad)[0]
    else => tree.sums_on_sources(0.5, just_weight, cutoff: bad)[0]
  }) fails _
}

// This is how README.md chooses a cutoff at run time.
fn sum_within(tree: Tree<Flat>, radius: F64?) -> F64? {
  cutoff = try Cutoff.of(radius else farpoints.no_cutoff)
  tree.influence_on(0, 0.5, just_weight, cutoff).sum
}

test "a caller can choose a cutoff or none at run time, and report a bad one itself" {
  tree = Tree.new(List.filled_by(10_000, at => source(F64(at % 100), F64(at / 100))))
  expect sum_within(tree, 3.0) == 10.0 and sum_within(tree, none) == 9999.0
  expect sum_within(tree, each(-1.0, F64.nan())) is none
}

test "an infinite cutoff gives just what no cutoff does, however far the sources are" {
  most = F64.max_value()
  tree = Tree.new([source(most, most), source(most, 0.0), source(-most, -most)])
  expect tree.influence_on(2, 10.0, just_weight, cutoff: F64.infinity())
    == tree.influence_on(2, 10.0, just_weight)
  expect tree.sums_on_sources(10.0, just_weight, cutoff: F64.infinity()) == [2.0, 2.0, 2.0]
}

test "with no sources, the sum is zero and the record lists nothing" {
  tree = Tree<Flat>.new([])
  expect tree.influence_at(origin, 0.5, never_called, cutoff: 5.0)
    == Answer { sum: 0.0, exact: [], approximated: [] }
  expect tree.sums_on_sources(0.5, never_called, cutoff: 5.0).is_empty()
  expect tree.sums_at(List.filled(300, origin), 0.5, never_called, cutoff: 5.0)
    == List.filled(300, 0.0)
}

test "just the sources inside are counted, and the rest are left out, whatever theta is" (
  sample: Sample,
  eighths: u8,
) {
  sources = samples.sources<Flat>(sample)
  (tree, cutoff) = (Tree.new(sources), F64(eighths % 48) / 8.0)
  for own in 0..sources.size by 50 {
    for theta in [0.0, 0.5, 1e9] {
      answer = tree.influence_on(own, theta, just_weight, cutoff)
      helpers.check_record(answer, sources, own, sources[own].position, theta, cutoff)
    }
  }
}
