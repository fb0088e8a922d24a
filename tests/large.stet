// Compares the package with the plain version on large inputs. test/large.sh builds and runs this,
// because `stet test` uses neither several cores nor vector instructions.
import farpoints { Position, Source, Summable, Tree }
import random
import vectors { Vec2, Vec3, vec2 }
import ./plain/answers
import ./plain/layout { Layout }
import ./plain/walk { Query }

fn pull<P: Position>(offset: P, weight: F64) -> P {
  var softened = 0.01
  for axis in 0..P.axes { softened += offset.along(axis) * offset.along(axis) }
  P.from_axes(axis => offset.along(axis) * (weight / softened))
}

fn warmth(offset: Vec2<F64>, weight: F64) -> F64 { weight / (4.0 + offset.length_squared()) }

fn clustered<P: Position>(count: Size, edit rng: random.Rng) -> List<Source<P>> {
  centers = List.filled_by(40, _ => P.from_axes(_ => 500.0 * rng.float()))
  List.filled_by(count, _ => {
    cluster = rng.below(centers.size)
    Source {
      position: P.from_axes(axis => centers[cluster].along(axis) + F64(cluster) * rng.normal()),
      weight: F64(rng.below(9) - 2) / 7.0,
    }
  })
}

// Every 13th query is compared, which reaches every lane of a packet.
fn compare<P: Position + Equal, S: Summable + Equal>(
  name: Str,
  sources: [Source<P>],
  positions: [P],
  law: pure fn(P, F64) -> S,
) {
  (tree, plain, theta) = (Tree.new(sources), Layout.new(sources), 0.5)
  on_sources = tree.sums_on_sources(theta, law)
  for own in 0..sources.size by 13 {
    expected = answers.answer(plain, Query { position: sources[own].position, theta, own }, law)
    if tree.influence_on(own, theta, law) != expected or on_sources[own] != expected.sum {
      panic("{name}: the answer on source {own} differs")
    }
  }

  at_positions = tree.sums_at(positions, theta, law)
  for at in 0..positions.size by 13 {
    expected = answers.answer(plain, Query { position: positions[at], theta }, law)
    if tree.influence_at(positions[at], theta, law) != expected
        or at_positions[at] != expected.sum {
      panic("{name}: the answer at position {at} differs")
    }
  }

  Console.print("{name}: the same")
}

fn compare_clusters<P: Position + Summable + Equal>(name: Str, edit rng: random.Rng) {
  scattered = clustered<P>(20_001, edit rng).map(source => source.position)
  compare(name, clustered<P>(50_001, edit rng), scattered, pull)
}

fn main() {
  var rng = random.new(1)
  compare_clusters<Vec2<F64>>("2D, F64", edit rng)
  compare_clusters<Vec3<F32>>("3D, F32", edit rng)

  pixels = List.filled_by(500 * 500, at => vec2(F64(at % 500), F64(at / 500)))
  compare("a grid", clustered<Vec2<F64>>(200_000, edit rng), pixels, warmth)

  // Ten sources at every power of two make the deepest tree, with many large squares.
  powers = List.filled_by(20_980, n => vec2(1.0.ldexp(n / 10 - 1074), 0.0))
  compare("a deep tree", powers.map(position => Source { position, weight: 1.0 }), powers, warmth)
}
