// Cutoffs with F32 points, which have to keep a law safe that works in F32.
import farpoints { Source, Tree }
import vectors { Vec2, vec2 }

type Flat = Vec2<F32>

fn dome(offset: Flat, _weight: F64) -> F32 { (6.25 - offset.length_squared()).sqrt() }

test "a kernel with a square root gives no NaN inside its cutoff" {
  set_time_limit(120s)
  positions = List.filled_by(10_000, i => vec2(F32(i % 100), F32(i / 100)) * 0.1)
  (tree, theta) =
    (Tree.new(positions.map(position => Source { position, weight: 1.0 })), each(0.0, 0.5, 1.0))
  sums = tree.sums_on_sources(theta, dome, cutoff: 2.5)
  expect sums.count(sum => sum.is_nan()) == 0
  expect theta > 0.0 or ((sums[5050] - 3266.03).abs() < 0.1 and (sums[0] - 864.2).abs() < 0.1)
  for own in 0..sums.size by 7 {
    expect tree.influence_on(own, theta, dome, cutoff: 2.5).sum == sums[own]
    expect tree.trial(own, positions[own], theta, dome, cutoff: 2.5).sum == sums[own]
  }
}
