// Trials of a source at another place, as a user of the package sees them.
import farpoints { Answer, QueryNotFinite, Tree }
import sim
import tasks
import vectors { Vec3, vec2, vec3 }
import ../src/samples { Sample }
import ./helpers { Flat, four_sources, just_weight, lattice, never_called, source, up_to }

fn spring(offset: Flat, weight: F64) -> Flat { offset * weight }

test "offsets are measured from the trial position, and the tree stays as it was" {
  tree = four_sources()
  answer = tree.trial(0, vec2(1.0, 1.0), 0.0, spring)
  expect answer.sum == vec2(72.0, 42.0) and answer.exact.sorted() == [1, 2, 3]
  expect tree.influence_on(0, 0.0, spring).sum == vec2(70.0, 40.0)
}

test "the cutoff is measured from the trial position, which may be another source's" {
  tree = four_sources()
  answer = tree.trial(0, vec2(3.0, 4.0), 0.0, just_weight, cutoff: 6.0)
  expect answer.sum == 6.0 and answer.exact.sorted() == [1, 2] and answer.left_out.indexes() == [3]

  on_top = tree.trial(0, vec2(3.0, 4.0), 0.0, spring, cutoff: 0.0)
  expect on_top.exact == [1] and on_top.sum == vec2(0.0, 0.0)
}

fn a_row_and_one_more() -> Tree<Flat> {
  Tree.new(List.filled_by(100, at => source(F64(1000 + at), 0.0)) + [source(0.0, 0.0)])
}

test "how large a square looks is measured from the trial position" {
  tree = a_row_and_one_more()
  far = tree.trial(100, vec2(10.0, 0.0), 0.5, just_weight)
  expect far.sum == 100.0 and far.exact.is_empty()
  expect far.approximated.map(group => group.members.sorted()) == [up_to(100)]

  near = tree.trial(100, vec2(950.0, 0.0), 0.5, just_weight)
  expect near.sum == 100.0 and near.approximated.all(group => group.members.size <= 50)
}

test "a source isn't in a group, even from where the whole tree looks small" {
  (tree, own, far) = (a_row_and_one_more(), each(0, 37, 100), vec2(0.0, each(1e6, -1e100)))
  expect tree.influence_at(far, 0.5, just_weight).approximated.size == 1

  answer = tree.trial(own, far, 0.5, just_weight)
  expect answer.sum == 100.0 and not answer.exact.has(own) and answer.exact.size < 8
  expect answer.approximated.all(group => not group.members.has(own))
}

test "a source isn't listed as left out, even if its old place is outside the cutoff" {
  (tree, own) = (a_row_and_one_more(), each(0, 37, 100))
  answer = tree.trial(own, vec2(0.0, 1e6), 0.5, never_called, cutoff: 5.0)
  expect answer.sum == 0.0 and answer.left_out.count() == 100
  expect answer.left_out.indexes().sorted() == up_to(101).filter(index => index != own)
}

test "a square that only overlaps the source's old place is still a group" {
  column = List.filled_by(9, at => source(4.0, F64(at) / 2.0))
  tree = Tree.new(column + [source(6.0, 1.0), source(0.0, 10.0)])
  answer = tree.trial(9, vec2(1000.0, 0.0), 0.5, just_weight)
  expect answer.exact == [10]
  expect answer.approximated.map(group => group.members.sorted()) == [up_to(9)]
  expect answer.approximated[0].square.contains(tree.sources()[9].position)
}

test "a source that's tried away from a pile feels the rest of the pile" {
  (tree, own) = (Tree.new(List.filled(1000, source(2.0, 2.0))), each(0, 500, 999))
  expect tree.trial(own, vec2(5.0, 6.0), 0.5, spring).sum == vec2(-3.0, -4.0) * 999.0
  expect tree.trial(own, vec2(5.0, 6.0), 0.5, never_called, cutoff: 1.0).left_out.count() == 999
}

test "the only source feels nothing, wherever it's tried" {
  tree = Tree.new([source(1.0, 2.0)])
  expect tree.trial(0, vec2(9.0, 9.0), 0.5, never_called, cutoff: each(0.0, 100.0))
    == Answer { sum: 0.0, exact: [], approximated: [] }
}

test "a trial in an octree of F32 counts the other points in a ball" {
  answer = lattice().trial(4630, vec3(0.5, 0.0, 0.0), 0.0, just_weight, cutoff: 1.5)
  expect answer.sum == 19.0 and answer.left_out.count() == 9241
}

fn glow(offset: Vec3<F32>, weight: F64) -> F64 { weight / (1.0 + F64(offset.length_squared())) }

test "a trial at the source's own position gives the plain query's sum and record" {
  set_time_limit(120s)
  tree = lattice()
  cutoff = each(farpoints.no_cutoff, 5.0)
  for own, tried in tree.sources() {
    expect tree.trial(own, tried.position, 0.5, glow, cutoff)
      == tree.influence_on(own, 0.5, glow, cutoff)
  }
}

test "a trial position that isn't finite is refused" {
  bad = each(vec2(F64.nan(), 0.0), vec2(0.0, F64.infinity()))
  expect four_sources().trial(0, bad, 0.0, just_weight) fails QueryNotFinite {}
}

fn refusal_at_nan(index: Int) -> Text? {
  tree = Tree.new([source(0.0, 0.0), source(1.0, 0.0)])
  _ = tree.trial(index, vec2(F64.nan(), 0.0), 0.5, just_weight) catch refusal { return "{refusal}" }
  none
}

test "a bad index panics, even where a good one would have its position refused" {
  sim.allow_panics(1)
  expect refusal_at_nan(0) == "the position of a query isn't finite"
  expect tasks.isolated(() => refusal_at_nan(2)) fails _
}

test "a trial with a bad index, theta or cutoff panics" {
  sim.allow_panics(1)
  (index, theta, cutoff) = each((4, 0.0, 1.0), (-1, 0.0, 1.0), (0, -1.0, 1.0), (0, 0.0, -1.0))
  (tree, position) = (four_sources(), vec2(1.0, 1.0))
  expect tasks.isolated(() => tree.trial(index, position, theta, just_weight, cutoff).sum) fails _
}

test "a trial counts just the other sources that are inside, wherever it is" (
  sample: Sample,
  x: i8,
  eighths: u8,
) {
  sources = samples.sources<Flat>(sample)
  (tree, position) = (Tree.new(sources), vec2(F64(x) / 8.0, 1.0))
  cutoff = F64(eighths) / 8.0
  for own in 0..sources.size by 50 {
    for theta in [0.0, 0.5, 1e9] {
      answer = tree.trial(own, position, theta, just_weight, cutoff)
      helpers.check_record(answer, sources, own, position, theta, cutoff)
    }
  }
}
