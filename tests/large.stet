// Compares the package with the plain version on large inputs, and checks that a cutoff saves time
// and that a trial is quick. test/large.sh builds and runs this, because `stet test` uses neither
// several cores nor vector instructions.
import farpoints { Cutoff, Position, Source, Summable, Tree }
import random
import vectors { Vec2, Vec3, vec2 }
import ./plain/answers
import ./plain/layout { Layout }
import ./plain/walk { Query }

fn pull<P: Position>(offset: P, weight: F64) -> P {
  var softened = 0.01
  for axis in 0..P.axes { softened += offset.along(axis) * offset.along(axis) }
  P.from_axes(axis => offset.along(axis) * (weight / softened))
}

fn warmth(offset: Vec2<F64>, weight: F64) -> F64 { weight / (4.0 + offset.length_squared()) }

fn clustered<P: Position>(count: Size, edit rng: random.Rng) -> List<Source<P>> {
  centers = List.filled_by(40, _ => P.from_axes(_ => 500.0 * rng.float()))
  List.filled_by(count, _ => {
    cluster = rng.below(centers.size)
    Source {
      position: P.from_axes(axis => centers[cluster].along(axis) + F64(cluster) * rng.normal()),
      weight: F64(rng.below(9) - 2) / 7.0,
    }
  })
}

// Every 13th query is compared, which reaches every lane of a packet.
fn compare<P: Position + Equal, S: Summable + Equal>(
  name: Str,
  sources: [Source<P>],
  positions: [P],
  law: pure fn(P, F64) -> S,
) {
  (tree, plain, theta) = (Tree.new(sources), Layout.new(sources), 0.5)
  on_sources = tree.sums_on_sources(theta, law)
  for own in 0..sources.size by 13 {
    expected = answers.answer(plain, Query { position: sources[own].position, theta, own }, law)
    if tree.influence_on(own, theta, law) != expected or on_sources[own] != expected.sum {
      panic("{name}: the answer on source {own} differs")
    }
  }

  at_positions = tree.sums_at(positions, theta, law)
  for at in 0..positions.size by 13 {
    expected = answers.answer(plain, Query { position: positions[at], theta }, law)
    if tree.influence_at(positions[at], theta, law) != expected
        or at_positions[at] != expected.sum {
      panic("{name}: the answer at position {at} differs")
    }
  }

  compare_trials(name, tree, plain, positions, farpoints.no_cutoff, law)
  Console.print("{name}: the same")
}

// The plain version visits every source that's outside, so here fewer queries are compared.
fn compare_within<P: Position + Equal, S: Summable + Equal>(
  name: Str,
  sources: [Source<P>],
  positions: [P],
  cutoff: Cutoff,
  law: pure fn(P, F64) -> S,
) {
  (tree, plain, theta) = (Tree.new(sources), Layout.new(sources), 0.5)
  on_sources = tree.sums_on_sources(theta, law, cutoff)
  for own in 0..sources.size by 499 {
    expected =
      answers.answer(plain, Query { position: sources[own].position, theta, own, cutoff }, law)
    if not answers.agrees(tree.influence_on(own, theta, law, cutoff), expected)
        or on_sources[own] != expected.sum {
      panic("{name}: the answer on source {own} differs")
    }
  }

  at_positions = tree.sums_at(positions, theta, law, cutoff)
  for at in 0..positions.size by 499 {
    expected = answers.answer(plain, Query { position: positions[at], theta, cutoff }, law)
    if not answers.agrees(tree.influence_at(positions[at], theta, law, cutoff), expected)
        or at_positions[at] != expected.sum {
      panic("{name}: the answer at position {at} differs")
    }
  }

  compare_trials(name, tree, plain, positions, cutoff, law)
  Console.print("{name}, with a cutoff: the same")
}

fn compare_trials<P: Position + Equal, S: Summable + Equal>(
  name: Str,
  tree: Tree<P>,
  plain: Layout<P>,
  positions: [P],
  cutoff: Cutoff,
  law: pure fn(P, F64) -> S,
) {
  (sources, theta) = (tree.sources(), 0.5)
  for own in 0..sources.size by 499 {
    position = positions[7 * own % positions.size]
    expected = answers.answer(plain, Query { position, theta, own, cutoff }, law)
    if not answers.agrees(tree.trial(own, position, theta, law, cutoff), expected)
        or tree.trial(own, sources[own].position, theta, law, cutoff)
          != tree.influence_on(own, theta, law, cutoff) {
      panic("{name}: a trial of source {own} differs")
    }
  }
}

fn compare_clusters<P: Position + Summable + Equal>(name: Str, edit rng: random.Rng) {
  scattered = clustered<P>(20_001, edit rng).map(source => source.position)
  sources = clustered<P>(50_001, edit rng)
  compare(name, sources, scattered, pull)
  compare_within(name, sources, scattered, 40.0, pull)
}

fn check_time_among_a_million() {
  tree = Tree.new(List.filled_by(1_000_000, at => Source {
    position: vec2(F64(at % 1000), F64(at / 1000)),
    weight: 1.0,
  }))

  start = Clock.monotonic()
  for _ in 0..10_000 {
    answer = tree.influence_at(vec2(500.0, 500.0), 0.0, (_, weight) => weight, cutoff: 2.0)
    if answer.sum != 13.0 or answer.left_out.count() != 999_987 {
      panic("a million: the answer is wrong")
    }
  }

  elapsed = Clock.monotonic() - start
  if elapsed >= 1s { panic("a million: 10,000 queries took {elapsed}") }
  Console.print("a million: 10,000 queries in {elapsed.ms()} ms")
  check_time_of_trials(tree)
}

// The second position is so far from the source that its old place is outside the cutoff.
fn check_time_of_trials(million: Tree<Vec2<F64>>) {
  for (position, inside) in [(vec2(500.5, 500.5), 3), (vec2(10.5, 10.5), 4)] {
    start = Clock.monotonic()
    for _ in 0..10_000 {
      answer = million.trial(500_500, position, 0.0, (_, weight) => weight, cutoff: 1.0)
      if answer.sum != F64(inside) or answer.left_out.count() != 999_999 - inside {
        panic("a million: a trial's answer is wrong")
      }
    }

    elapsed = Clock.monotonic() - start
    if elapsed >= 1s { panic("a million: 10,000 trials took {elapsed}") }
    Console.print("a million: 10,000 trials in {elapsed.ms()} ms")
  }
}

// bench/jobs.stet times a whole map. This takes one row in 25, to be quick without the cutoff.
fn check_time_of_map(sources: [Source<Vec2<F64>>]) {
  tree = Tree.new(sources)
  pixels = List.filled_by(500 * 20, at => vec2(F64(at % 500), F64(at / 500 * 25)))
  var without = 1h, within = 1h
  for _ in 0..3 {
    start = Clock.monotonic()
    _ = tree.sums_at(pixels, 0.0, warmth)
    halfway = Clock.monotonic()
    _ = tree.sums_at(pixels, 0.0, warmth, cutoff: 10.0)
    (without, within) = (min(without, halfway - start), min(within, Clock.monotonic() - halfway))
  }

  if within * 10 > without {
    panic("a map: it took {within} with a cutoff, and {without} without")
  }

  Console.print("a map: {within.ms()} ms with a cutoff, and {without.ms()} ms without")
}

fn main() {
  var rng = random.new(1)
  compare_clusters<Vec2<F64>>("2D, F64", edit rng)
  compare_clusters<Vec3<F32>>("3D, F32", edit rng)

  pixels = List.filled_by(500 * 500, at => vec2(F64(at % 500), F64(at / 500)))
  heaters = clustered<Vec2<F64>>(200_000, edit rng)
  compare("a grid", heaters, pixels, warmth)
  compare_within("a grid", heaters, pixels, 10.0, warmth)
  check_time_of_map(heaters)
  check_time_among_a_million()

  // Ten sources at every power of two make the deepest tree, with many large squares.
  powers = List.filled_by(20_980, n => vec2(1.0.ldexp(n / 10 - 1074), 0.0))
  deep = powers.map(position => Source { position, weight: 1.0 })
  compare("a deep tree", deep, powers, warmth)
  for cutoff in [0.0, 1e-200, 1e200] { compare_within("a deep tree", deep, powers, cutoff, warmth) }
}
