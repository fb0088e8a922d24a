// Cutoffs with F32 points, which have to keep a law safe that works in F32.
import farpoints { Position, Source, Tree }
import random
import vectors { Vec2, Vec3, vec2 }
import ./helpers { distance }

type Flat = Vec2<F32>

fn dome(offset: Flat, _weight: F64) -> F32 { (6.25 - offset.length_squared()).sqrt() }

test "a kernel with a square root gives no NaN inside its cutoff" {
  set_time_limit(120s)
  positions = List.filled_by(10_000, i => vec2(F32(i % 100), F32(i / 100)) * 0.1)
  (tree, theta) =
    (Tree.new(positions.map(position => Source { position, weight: 1.0 })), each(0.0, 0.5, 1.0))
  sums = tree.sums_on_sources(theta, dome, cutoff: 2.5)
  expect sums.count(sum => sum.is_nan()) == 0
  expect theta > 0.0 or ((sums[5050] - 3266.03).abs() < 0.1 and (sums[0] - 864.2).abs() < 0.1)
  for own in 0..sums.size by 7 {
    expect tree.influence_on(own, theta, dome, cutoff: 2.5).sum == sums[own]
    expect tree.trial(own, positions[own], theta, dome, cutoff: 2.5).sum == sums[own]
  }
}

const origin = vec2<F32>(0.0, 0.0)

test "a square isn't a group if its members and corners are inside, but its center isn't" {
  (x, y, cutoff, weight) = (F32(1.01), F32(1.19), 1.56083315, each(1.0, -1.0))
  positions = [vec2(x, y.nextafter(0.0)), vec2(x.nextafter(0.0), y)]
  tree = Tree.new(positions.map(position => Source { position, weight }))
  totals = tree.influence_at(origin, 0.5, dome).approximated[0].totals
  expect (totals.positive else totals.negative)?.position == vec2(x, y)
  expect F64(x).hypot(F64(y)) < cutoff and vec2(x, y).length_squared() > F32(cutoff) * F32(cutoff)

  answer = tree.influence_at(origin, 0.5, dome, cutoff)
  expect answer.exact == [0, 1] and answer.approximated.is_empty()
  expect tree.sums_at(List.filled(300, origin), 0.5, dome, cutoff) == List.filled(300, answer.sum)
}

test "a pile that's only inside by an F32's rounding is still one group" {
  tree = Tree.new(List.filled(20, Source { position: vec2<F32>(0.1, 0.0), weight: 1.0 }))
  expect F64(F32(0.1)) > 0.1
  expect tree.influence_at(origin, 0.5, dome, cutoff: 0.1).approximated.size == 1
}

// The points are on a grid, or a float away from it, so that many are within a rounding of the
// cutoff. Their weights are far apart, so that a center can be anywhere among its members.
fn near_ties<P: Position>(unit: F64, edit rng: random.Rng) -> List<Source<P>> {
  shift = F64(rng.below(40) - 20)
  List.filled_by(80, _ => Source {
    position: P.from_axes(_ => {
      (shift + F64(rng.below(4))) * unit * (1.0 + F64(F32.epsilon()) * F64(rng.below(3) - 1))
    }),
    weight: F64(rng.below(5) - 2).ldexp(20 * rng.below(3)),
  })
}

fn check_is_safe<P: Position>(seed: u32, length_squared: pure fn(P) -> F32) {
  var rng = random.new(seed)
  sources = near_ties<P>((0.1 + rng.float()).ldexp(rng.below(90) - 45), edit rng)
  (tree, query) = (Tree.new(sources), sources[0].position)
  cutoff = distance(query, sources[1].position)
  if cutoff < 1e-15 { return }

  limit = F32(cutoff) * F32(cutoff)
  many = List.filled_by(256, at => sources[at % 8].position)
  for theta in [0.0, 0.5, 1e9] {
    for sums in [
      tree.sums_on_sources(theta, (offset, _) => count_past(length_squared(offset), limit), cutoff),
      tree.sums_at(many, theta, (offset, _) => count_past(length_squared(offset), limit), cutoff),
    ] {
      expect sums.sum() == 0.0
    }

    answer =
      tree.trial(2, query, theta, (offset, _) => count_past(length_squared(offset), limit), cutoff)
    expect answer.sum == 0.0

    // Only a source that's within a millionth of the cutoff can be on the wrong side of it.
    left_out = answer.left_out.indexes()
    for index, source in sources {
      away = distance(query, source.position)
      if index != 2 and (away - cutoff).abs() > 1e-6 * cutoff {
        expect left_out.has(index) == (away > cutoff)
      }
    }
  }
}

fn count_past(length_squared: F32, limit: F32) -> F64 {
  if length_squared > limit { 1.0 } else { 0.0 }
}

test "a law is never given an offset that it would measure as past the cutoff" (seed: u32) {
  check_is_safe<Flat>(seed, offset => offset.length_squared())
  check_is_safe<Vec3<F32>>(seed, offset => offset.length_squared())
}
