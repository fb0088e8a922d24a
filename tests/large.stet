// Compares the package with the plain version on large inputs, and checks that a cutoff saves time
// and that a trial is quick. test/large.sh builds and runs this, because `stet test` uses neither
// several cores nor vector instructions.
import farpoints { Cutoff, Position, Source, Summable, Tree }
import random
import vectors { Vec2, Vec3, vec2 }
import ./comparing { compare }

fn pull<P: Position>(offset: P, weight: F64) -> P {
  var softened = 0.01
  for axis in 0..P.axes { softened += offset.along(axis) * offset.along(axis) }
  P.from_axes(axis => offset.along(axis) * (weight / softened))
}

fn warmth(offset: Vec2<F64>, weight: F64) -> F64 { weight / (4.0 + offset.length_squared()) }

fn clustered<P: Position>(count: Size, edit rng: random.Rng) -> List<Source<P>> {
  centers = List.filled_by(40, _ => P.from_axes(_ => 500.0 * rng.float()))
  List.filled_by(count, _ => {
    cluster = rng.below(centers.size)
    Source {
      position: P.from_axes(axis => centers[cluster].along(axis) + F64(cluster) * rng.normal()),
      weight: F64(rng.below(9) - 2) / 7.0,
    }
  })
}

// Compares with no cutoff, and then with each of `cutoffs`.
fn compare_large<P: Position + Equal, S: Summable + Equal>(
  name: Str,
  sources: [Source<P>],
  positions: [P],
  law: pure fn(P, F64) -> S,
  cutoffs: [Cutoff],
) {
  // Every 13th query reaches every lane of a packet.
  Console.print("{name}: comparing")
  compare(sources, positions, 0.5, law, 13)

  // The plain version visits every source that's outside, so here fewer queries are compared.
  for cutoff in cutoffs {
    Console.print("{name}: comparing with a cutoff of {cutoff}")
    compare(sources, positions, 0.5, law, 499, cutoff)
  }
}

fn compare_clusters<P: Position + Summable + Equal>(name: Str, edit rng: random.Rng) {
  scattered = clustered<P>(20_001, edit rng).map(source => source.position)
  sources = clustered<P>(50_001, edit rng)
  compare_large(name, sources, scattered, pull, [40.0])
}

fn check_time_among_a_million() {
  tree = Tree.new(List.filled_by(1_000_000, at => Source {
    position: vec2(F64(at % 1000), F64(at / 1000)),
    weight: 1.0,
  }))

  start = Clock.monotonic()
  for _ in 0..10_000 {
    answer = tree.influence_at(vec2(500.0, 500.0), 0.0, (_, weight) => weight, cutoff: 2.0)
    if answer.sum != 13.0 or answer.left_out.count() != 999_987 {
      panic("a million: the answer is wrong")
    }
  }

  elapsed = Clock.monotonic() - start
  if elapsed >= 1s { panic("a million: 10,000 queries took {elapsed}") }
  Console.print("a million: 10,000 queries in {elapsed.ms()} ms")
  check_time_of_trials(tree)
}

// The second position is so far from the source that its old place is outside the cutoff.
fn check_time_of_trials(million: Tree<Vec2<F64>>) {
  for (position, inside) in [(vec2(500.5, 500.5), 3), (vec2(10.5, 10.5), 4)] {
    start = Clock.monotonic()
    for _ in 0..10_000 {
      answer = million.trial(500_500, position, 0.0, (_, weight) => weight, cutoff: 1.0)
      if answer.sum != F64(inside) or answer.left_out.count() != 999_999 - inside {
        panic("a million: a trial's answer is wrong")
      }
    }

    elapsed = Clock.monotonic() - start
    if elapsed >= 1s { panic("a million: 10,000 trials took {elapsed}") }
    Console.print("a million: 10,000 trials in {elapsed.ms()} ms")
  }
}

// bench/jobs.stet times a whole map. This takes one row in 25, to be quick without the cutoff.
fn check_time_of_map(sources: [Source<Vec2<F64>>]) {
  tree = Tree.new(sources)
  pixels = List.filled_by(500 * 20, at => vec2(F64(at % 500), F64(at / 500 * 25)))
  var without = 1h, within = 1h
  for _ in 0..3 {
    start = Clock.monotonic()
    _ = tree.sums_at(pixels, 0.0, warmth)
    halfway = Clock.monotonic()
    _ = tree.sums_at(pixels, 0.0, warmth, cutoff: 10.0)
    (without, within) = (min(without, halfway - start), min(within, Clock.monotonic() - halfway))
  }

  if within * 10 > without {
    panic("a map: it took {within} with a cutoff, and {without} without")
  }

  Console.print("a map: {within.ms()} ms with a cutoff, and {without.ms()} ms without")
}

fn main() {
  var rng = random.new(1)
  compare_clusters<Vec2<F64>>("2D, F64", edit rng)
  compare_clusters<Vec3<F32>>("3D, F32", edit rng)

  pixels = List.filled_by(500 * 500, at => vec2(F64(at % 500), F64(at / 500)))
  heaters = clustered<Vec2<F64>>(200_000, edit rng)
  compare_large("a grid", heaters, pixels, warmth, [10.0])
  check_time_of_map(heaters)
  check_time_among_a_million()

  // Ten sources at every power of two make the deepest tree, with many large squares.
  powers = List.filled_by(20_980, n => vec2(1.0.ldexp(n / 10 - 1074), 0.0))
  deep = powers.map(position => Source { position, weight: 1.0 })
  compare_large("a deep tree", deep, powers, warmth, [0.0, 1e-200, 1e200])
}
