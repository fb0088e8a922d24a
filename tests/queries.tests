// These see only what a user of the package does.
import farpoints { Answer, Position, QueryNotFinite, Source, Square, Summable, Totals, Tree }
import vectors { Vec2, Vec3, vec2, vec3 }
import ../src/samples { Sample }
import ./helpers { just_weight, origin, source }

fn glow(offset: Vec3<F64>, weight: F64) -> F64 { weight / (0.01 + offset.length()) }

// The plain version: the influence of each other source, with no tree.
fn direct_terms(sources: [Source<Vec3<F64>>], position: Vec3<F64>, own: Int?) -> List<F64> {
  var terms = List<F64>()
  for index, other in sources {
    if index != own { terms.push(glow(other.position - position, other.weight)) }
  }

  terms
}

// A group's center cancels the first-order error, so what's left shrinks as theta squared. At a
// theta of 0, only the order of the additions differs.
fn check_against_direct(sum: F64, terms: [F64], theta: F64) {
  expect (sum - terms.sum()).abs() <= (1e-13 + 0.75 * theta * theta) * terms.sum(term => term.abs())
}

test "sums approach the direct sum as theta falls, and match it at 0" (sample: Sample, x: i8) {
  sources = samples.sources<Vec3<F64>>(sample)
  tree = Tree.new(sources)
  position = vec3(F64(x) / 4.0, 1.0, 1.0)
  for theta in [0.0, 0.01, 0.1, 0.5] {
    sum = tree.influence_at(position, theta, glow).sum
    check_against_direct(sum, direct_terms(sources, position, none), theta)
    for own in 0..sources.size by 100 {
      terms = direct_terms(sources, sources[own].position, own)
      check_against_direct(tree.influence_on(own, theta, glow).sum, terms, theta)
    }
  }
}

test "the sum can be worked out again from the record" (sample: Sample, x: i8) {
  tree = Tree.new(samples.sources<Vec3<F64>>(sample))
  position = vec3(F64(x) / 4.0, 1.0, 1.0)
  answer = tree.influence_at(position, 1.0, glow)
  var listed = answer.exact.map(index => tree.sources()[index])
  for group in answer.approximated {
    if group.totals.positive is some(total) { listed.push(total) }
    if group.totals.negative is some(total) { listed.push(total) }
  }

  expect answer.sum == direct_terms(listed, position, none).sum()
}

test "a distant dipole is one group, and its two signs still tell" {
  tree = Tree.new([source(100.0, 0.0, 1.0), source(101.0, 0.0, -1.0)])
  answer = tree.influence_at(vec2(0.0, 0.0), 0.5, (offset, weight) => weight / offset.length())
  expect answer.sum == 1.0 / 100.0 - 1.0 / 101.0
  expect answer.exact.is_empty() and answer.approximated.size == 1

  group = answer.approximated[0]
  expect group.members == [0, 1]
  expect group.square == Square { corner: vec2(100.0, 0.0), side: 1.0 }
  expect group.totals == Totals { positive: tree.sources()[0], negative: tree.sources()[1] }
}

test "the offset points from the query to the source, in F64 and in F32" {
  flat = Tree.new([source(1.0, 1.0), source(4.0, 5.0, 2.0)])
  expect flat.influence_on(0, 0.5, (offset, weight) => offset * weight).sum == vec2(6.0, 8.0)

  solid = Tree.new([Source { position: vec3<F32>(1.0, 2.0, 3.0), weight: 1.0 }])
  query = vec3<F32>(1.0, 1.0, 1.0)
  expect solid.influence_at(query, 0.5, (offset, _) => offset).sum == vec3<F32>(0.0, 1.0, 2.0)
  expect solid.influence_at(query, 0.5, (offset, _) => offset.z).sum == 2.0
}

fn offsets_between<T: Float + Ordered>(x: T, cutoff: farpoints.Cutoff) -> List<Vec2<T>> {
  positions = [vec2(x, T(0.0)), vec2(-x, T(0.0))]
  tree = Tree.new(positions.map(position => Source { position, weight: 1.0 }))
  sums = tree.sums_on_sources(0.0, (offset, _) => offset, cutoff)
  for own, position in positions {
    expect tree.influence_on(own, 0.0, (offset, _) => offset, cutoff).sum == sums[own]
    expect tree.trial(own, position, 0.0, (offset, _) => offset, cutoff).sum == sums[own]
    expect tree.sums_at(List.filled(300, position), 0.0, (offset, _) => offset, cutoff)
      == List.filled(300, sums[own])
  }

  sums
}

fn check_overflow<T: Float + Ordered>(too_large: T, safe: T) {
  (zero, endless, half) = (T(0.0), T.infinity(), T.max_value() / 2.0)
  for x in [too_large, half.nextafter(endless)] {
    expect offsets_between(x, farpoints.no_cutoff) == [vec2(-endless, zero), vec2(endless, zero)]
    expect offsets_between(x, 10.0) == [vec2(zero, zero), vec2(zero, zero)]
  }

  for x in [safe, half] {
    expect (x + x).is_finite()
    expect offsets_between(x, farpoints.no_cutoff) == [vec2(-x - x, zero), vec2(x + x, zero)]
  }
}

test "an offset that's too large for its floats is infinite on that axis, with the right sign" {
  check_overflow<F32>(3e38, 1.7e38)
  check_overflow<F64>(1e308, 8.9e307)
}

test "so is the offset to a group's center" {
  far = [vec2<F32>(3e38, 1.0), vec2<F32>(3e38, 3.0)]
  tree = Tree.new(far.map(position => Source { position, weight: 1.0 }))
  answer = tree.influence_at(vec2(-3e38, 0.0), 0.5, (offset, _) => offset)
  expect answer.approximated.size == 1 and answer.sum == vec2(F32.infinity(), 2.0)
}

test "coincident sources influence each other, but not themselves" {
  tree = Tree.new(List.filled_by(20, index => source(3.0, 3.0, F64(index + 1))))
  (index, theta) = (each(0..20), each(0.0, 1e9))
  expect tree.influence_on(index, theta, just_weight).sum == F64(210 - (index + 1))
  expect tree.influence_at(vec2(3.0, 3.0), theta, just_weight).sum == 210.0
}

test "with no other sources, the sum is zero" {
  nothing = Answer<Vec2<F64>, F64> { sum: 0.0, exact: [], approximated: [] }
  expect Tree<Vec2<F64>>.new([]).influence_at(vec2(1.0, 2.0), 0.5, just_weight) == nothing
  expect Tree.new([source(1.0, 2.0)]).influence_on(0, 0.5, just_weight) == nothing
}

test "a lone source is exact, however far away it is" {
  tree = Tree.new([source(1e6, 0.0)])
  answer = tree.influence_at(vec2(0.0, 0.0), 0.5, just_weight)
  expect answer.exact == [0] and answer.approximated.is_empty()
}

test "sources of weight 0 are passed to the law singly, and add nothing to a group" {
  tree = Tree.new([source(100.0, 0.0, 0.0), source(101.0, 0.0, 0.0)])
  answer = tree.influence_at(origin, 0.5, (_, _) => 1.0)
  expect answer.sum == 0.0 and answer.approximated.map(group => group.totals) == [Totals {}]
  expect tree.influence_at(origin, 0.0, (_, _) => 1.0).sum == 2.0
  expect tree.sums_at(List.filled(300, origin), 0.5, (_, _) => 1.0) == List.filled(300, 0.0)
  expect tree.sums_at(List.filled(300, origin), 0.0, (_, _) => 1.0) == List.filled(300, 2.0)
}

test "a square of 8 sources isn't split, and one of 9 is" {
  eight = [source(0.0, 0.0)] + List.filled_by(7, at => source(F64(1000 + at), 0.0))
  whole = Tree.new(eight)
  singly = whole.influence_on(0, 0.5, just_weight)
  expect singly.sum == 7.0 and singly.exact.size == 7 and singly.approximated.is_empty()

  split = Tree.new(eight + [source(1007.0, 0.0)])
  grouped = split.influence_on(0, 0.5, just_weight)
  expect grouped.sum == 8.0 and grouped.exact.is_empty() and grouped.approximated.size == 1
}

test "a sum adds the single sources, and then a group's positive and negative totals" {
  row = List.filled_by(8, at => source(F64(1000 + at), 0.0, [2.5e15, -2.5e15][at % 2]))
  tree = Tree.new(row + [source(1.0, 0.0)])
  answer = tree.influence_at(origin, 0.5, just_weight)
  expect answer.exact == [8] and answer.approximated.size == 1

  // The 1 is lost to rounding when 1e16 is added to it.
  expect answer.sum == 0.0
  many = List.filled(each(1, 300), origin)
  expect tree.sums_at(many, 0.5, just_weight) == List.filled(many.size, 0.0)
}

test "a distant square is opened if its side is too long to square" {
  narrow = Tree.new([source(1e200, 0.0), source(1e200, 1e150)])
  grouped = narrow.influence_at(origin, 0.5, just_weight)
  expect grouped.sum == 2.0 and grouped.exact.is_empty() and grouped.approximated.size == 1

  wide = Tree.new([source(1e200, 0.0), source(1e200, 1e160)])
  singly = wide.influence_at(origin, 0.5, just_weight)
  expect singly.sum == 2.0 and singly.exact == [0, 1] and singly.approximated.is_empty()
}

data Tally { calls: Int, weight: F64 }

Tally is Summable {
  fn zero() -> Tally { Tally { calls: 0, weight: 0.0 } }
  fn plus(self, other: Tally) -> Tally {
    Tally { calls: @calls + other.calls, weight: @weight + other.weight }
  }
}

test "a law can return the caller's own type, and is applied far fewer times than there are sources" {
  tree = Tree.new(List.filled_by(10_000, index => source(F64(index % 100), F64(index / 100))))
  tally = tree.influence_on(5050, 0.5, (_, weight) => Tally { calls: 1, weight }).sum
  expect tally.weight == 9999.0 and tally.calls < 250
}

test "numbers that aren't finite are refused" {
  bad = each(F64.nan(), F64.infinity(), -F64.infinity())
  good = source(0.0, 0.0)
  expect Tree.new([good, each(source(bad, 0.0), source(0.0, bad))]) fails :position_not_finite(1)
  expect Tree.new([good, good, source(1.0, 1.0, bad)]) fails :weight_not_finite(2)
  expect Tree.new([good]).influence_at(vec2(0.0, bad), 0.5, just_weight) fails QueryNotFinite {}
  expect farpoints.Theta.of(bad) is none and farpoints.Theta.of(-0.1) is none
}

test "weights whose total overflows are refused" {
  heavy = source(0.0, 0.0, each(1e308, -1e308))
  expect Tree.new([heavy, heavy]) fails :too_heavy
}

fn refusal_of(sources: [Source<Vec2<F64>>]) -> Text? {
  _ = Tree.new(sources) catch refusal { return "{refusal}" }
  none
}

test "a refusal names the first bad source, and its position before its weight" {
  (good, heavy, nan) = (source(0.0, 0.0), source(0.0, 0.0, 1e308), F64.nan())
  expect refusal_of([good, source(0.0, 0.0, nan), source(nan, 0.0)])
    == "the weight of source 1 isn't finite"
  expect refusal_of([good, source(nan, 0.0, nan)]) == "the position of source 1 isn't finite"
  expect refusal_of([heavy, heavy]) == "the weights of one sign add up to more than an F64 can hold"
}

test "many sums at once are exactly the sums of single queries, in order" (sample: Sample) {
  tree = Tree.new(samples.sources<Vec3<F64>>(sample))
  positions = tree.sources().map(other => other.position * 1.5)
  expect tree.sums_at(positions, 0.7, glow)
    == positions.map(at => tree.influence_at(at, 0.7, glow).sum)
  expect tree.sums_on_sources(0.7, glow)
    == List.filled_by(sample.count, index => tree.influence_on(index, 0.7, glow).sum)
}

test "one position that isn't finite fails the whole batch" {
  positions = [vec2(0.0, 0.0), vec2(F64.nan(), 0.0)]
  expect Tree.new([source(1.0, 1.0)]).sums_at(positions, 0.5, just_weight) fails QueryNotFinite {}
}

test "no weight is lost, whatever finite floats the positions are" (
  drawn: List<Vec2<F64>>,
  theta: farpoints.Theta,
) {
  extremes = [F64.min_value(), -1.0, -0.0, 0.0, 5e-324, 1e-170, 1e170, F64.max_value()]
  var sources = drawn.filter(at => at.is_finite()).map(at => source(at.x, at.y))
  for x in extremes { sources.extend([source(x, 0.0), source(x, -x)]) }

  sums = Tree.new(sources).sums_on_sources(theta, just_weight)
  expect sums == List.filled(sources.size, F64(sources.size - 1))
}

test "each recorded group has its members' totals, and a square that holds them" (sample: Sample) {
  tree = Tree.new(samples.sources<Vec2<F64>>(sample))
  for group in tree.influence_at(vec2(0.0, 0.0), 1.0, just_weight).approximated {
    members = group.members.map(index => tree.sources()[index])
    expect members.size > 1 and members.all(member => group.square.contains(member.position))
    expect (group.totals.positive?.weight else 0.0)
      == members.sum(member => max(member.weight, 0.0))
    expect (group.totals.negative?.weight else 0.0)
      == members.sum(member => min(member.weight, 0.0))
  }
}

fn apart_only(offset: Vec2<F64>, weight: F64) -> Vec2<F64> {
  if offset == vec2(0.0, 0.0) { panic("the law was applied to a source and itself") }
  offset * weight
}

test "a batch doesn't apply the law to a source and itself, even to drop the result" {
  tree = Tree.new(List.filled_by(150, index => source(F64(index % 12), F64(index / 12))))
  theta = each(0.0, 0.5)
  expect tree.sums_on_sources(theta, apart_only)
    == List.filled_by(150, index => tree.influence_on(index, theta, apart_only).sum)
}

test "weights are refused however early in the tree their total overflows" {
  (weight, count) = (each(1e308, -1e308), each(3, 9, 40, 5000))
  sources = List.filled_by(count, index => source(F64(index % 70), F64(index / 70), weight))
  expect Tree.new(sources) fails :too_heavy
}

// The plain version shares the code for these, and no claim says where a center is or that a square
// is no larger than it has to be.
test "a group's square is the smallest around it, and each center is its sign's weighted mean" (
  sample: Sample,
) {
  tree = Tree.new(samples.sources<Vec3<F64>>(sample))
  for group in tree.influence_at(vec3(-1.0, 0.0, 0.0), each(0.3, 9.0), glow).approximated {
    members = group.members.map(index => tree.sources()[index])
    var low = members[0].position, high = low
    for member in members {
      (low, high) = (low.min(member.position), high.max(member.position))
    }

    widths = high - low
    expect group.square == Square { corner: low, side: max(widths.x, max(widths.y, widths.z)) }

    for (total, sign) in [(group.totals.positive, 1.0), (group.totals.negative, -1.0)] {
      center = total?.position else continue
      var moment = Vec3<F64>.zero(), weight = 0.0
      for member in members.filter(other => other.weight * sign > 0.0) {
        moment += member.position * member.weight
        weight += member.weight
      }

      expect (center - moment / weight).length() <= 1e-13 * (low.length() + high.length())
    }
  }
}
