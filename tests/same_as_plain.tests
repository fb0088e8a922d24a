// Every sum and every record has to be exactly the plain version's.
import farpoints { Cutoff, Position, Source, Summable, Theta, Tree }
import vectors { Vec2, Vec3, vec2 }
import ../src/samples { Sample }
import ./comparing { compare }
import ./helpers { distance }

// Returns positions of a sample's shape, other than its sources'. They repeat after 255.
fn positions_like<P: Position>(sample: Sample, count: Size) -> List<P> {
  others = samples.sources<P>(Sample { ..sample, count: 255, seed: sample.seed +% 1 })
  List.filled_by(count, at => others[at % 255].position)
}

// The weights aren't whole here, so that the order of the additions shows in the last bits.
fn compare_sample<P: Position + Equal, S: Summable + Equal>(
  sample: Sample,
  theta: Theta,
  law: pure fn(P, F64) -> S,
  has_cutoff: Bool = false,
) {
  sources =
    samples.sources<P>(sample).map(source => Source { ..source, weight: source.weight / 7.0 })
  if not has_cutoff {
    compare(sources, positions_like<P>(sample, sample.count / 2), theta, law, 7)
  } else if not sources.is_empty() {
    // The cutoff is the distance from the first query to a source, so that rounding has to decide.
    cutoff = distance(sources[0].position, sources[Int(sample.seed) % sources.size].position)
    compare(sources, positions_like<P>(sample, 200 + Int(sample.count)), theta, law, 23, cutoff)
  }
}

fn size_of<P: Position>(offset: P) -> F64 {
  var size = 0.1
  for axis in 0..P.axes { size += offset.along(axis).abs() }
  size
}

fn glow<P: Position>(offset: P, weight: F64) -> F64 { weight / size_of(offset) }

fn pull<P: Position>(offset: P, weight: F64) -> P {
  P.from_axes(axis => offset.along(axis) * glow(offset, weight))
}

fn theta_of(setting: u8) -> Theta { [0.0, 0.3, 0.5, 1.0, 2.5, 1e300][setting % 6] }

test "a quadtree of F64 gives the plain answers" (sample: Sample, setting: u8) {
  compare_sample(sample, theta_of(setting), pull<Vec2<F64>>)
}

test "an octree of F32 gives the plain answers" (sample: Sample, setting: u8) {
  compare_sample(sample, theta_of(setting), pull<Vec3<F32>>)
}

test "a quadtree of F32 gives the plain answers" (sample: Sample, setting: u8) {
  compare_sample(sample, theta_of(setting), glow<Vec2<F32>>)
}

test "an octree of F64 gives the plain answers" (sample: Sample, setting: u8) {
  compare_sample<Vec3<F64>, F32>(sample, theta_of(setting), (at, weight) => F32(glow(at, weight)))
}

// A batch of fewer than 256 positions doesn't use packets.
fn compare_many<P: Position + Equal>(sample: Sample, theta: Theta, count: Size) {
  sources = samples.sources<P>(sample)
  others = positions_like<P>(sample, count)
  positions = List.filled_by(
    count,
    at => P.from_axes(axis => others[at].along(axis) * (1.0 + F64(at / 255) / 8.0)),
  )
  compare(sources, positions, theta, digest, 11)
  compare(sources, positions.sorted_by(position => position.along(1)), theta, digest, 11)
}

test "many positions give the plain answers, whether they're scattered or not" (
  sample: Sample,
  setting: u8,
) {
  count = 250 + 4 * Int(sample.seed % 256)
  match setting % 8 {
    0 => compare_many<Point<4>>(sample, theta_of(setting / 8), count / 2)
    1..=3 => compare_many<Vec3<F32>>(sample, theta_of(setting / 8), count)
    else => compare_many<Vec2<F64>>(sample, theta_of(setting / 8), count)
  }
}

// A caller's own position, with any number of axes.
data Point<n> { coordinates: [F64; n] }

Point<n> is Position {
  axes = n

  fn along(self, axis: Int) -> F64 { @coordinates[axis] }

  fn from_axes(coordinate: fn(Int) -> F64) -> Point<n> {
    var coordinates = [0.0; n]
    for axis in 0..n { coordinates[axis] = coordinate(axis) }
    Point { coordinates }
  }

  fn spliced(self, other: Point<n>, is_chosen: fn(Int) -> Bool) -> Point<n> {
    Point<n>.from_axes(axis => if is_chosen(axis) { other.along(axis) } else { @along(axis) })
  }
}

// A caller's own sum, which changes if any term is added, left out or moved.
data Digest { bits: u64 }

Digest is Summable {
  fn zero() -> Digest { Digest { bits: 1 } }
  fn plus(self, other: Digest) -> Digest {
    Digest { bits: @bits.rotate_left(5) *% 31 +% other.bits }
  }
}

fn digest<P: Position>(offset: P, weight: F64) -> Digest {
  var bits = weight.bits()
  for axis in 0..P.axes { bits = bits.rotate_left(9) +% offset.along(axis).bits() }
  Digest { bits }
}

test "a caller's own positions and sums give the plain answers" (sample: Sample, setting: u8) {
  match sample.seed % 3 {
    0 => compare_sample(sample, theta_of(setting), digest<Point<1>>)
    1 => compare_sample(sample, theta_of(setting), digest<Point<4>>)
    else => compare_sample(sample, theta_of(setting), digest<Point<9>>)
  }
}

fn check_counts<P: Position>(sample: Sample, theta: Theta) {
  tree = Tree.new(samples.sources<P>(sample))
  for own in 0..tree.sources().size by 17 {
    away = P.from_axes(axis => F64(own + axis))
    for answer in [tree.influence_on(own, theta, digest), tree.trial(own, away, theta, digest)] {
      var listed = answer.exact + [own]
      for group in answer.approximated { listed.extend(group.members) }
      expect listed.sorted() == List.filled_by(sample.count, index => index)
    }
  }
}

// Neither version is proved for these, so agreeing with each other isn't enough.
test "with a caller's own positions, each other source is listed once" (
  sample: Sample,
  setting: u8,
) {
  check_counts<Point<1>>(sample, theta_of(setting))
  check_counts<Point<4>>(sample, theta_of(setting))
  check_counts<Point<9>>(sample, theta_of(setting))
}

fn with_extremes(drawn: [Vec2<F64>]) -> List<Vec2<F64>> {
  var positions = drawn.filter(at => at.is_finite())
  for x in [F64.min_value(), -1.0, -0.0, 0.0, 5e-324, 1e-170, 1e170, F64.max_value()] {
    positions.extend([vec2(x, 0.0), vec2(x, -x)])
  }

  positions
}

fn weighted(positions: [Vec2<F64>]) -> List<Source<Vec2<F64>>> {
  List.filled_by(positions.size, at => Source { position: positions[at], weight: F64(at).sin() })
}

test "any finite floats give the plain answers" (drawn: List<Vec2<F64>>, theta: Theta) {
  positions = with_extremes(drawn)
  sources = weighted(positions)
  compare(sources, positions, theta, digest, 1)
  compare(sources, List.filled_by(260, at => positions[at % positions.size]), theta, digest, 7)
}

test "the deepest tree gives the plain answers" {
  set_time_limit(120s)
  positions = List.filled_by(2098, n => vec2(1.0.ldexp(n - 1074), 0.0))
  sources = positions.map(position => Source { position, weight: 1.0 })
  compare(sources, positions.first_items(100), 0.5, digest, 97)
}

test "with a cutoff, each kind of tree gives the plain answers" (sample: Sample, setting: u8) {
  theta = theta_of(setting)
  match (setting / 6) % 4 {
    0 => compare_sample(sample, theta, pull<Vec2<F64>>, has_cutoff: true)
    1 => compare_sample(sample, theta, pull<Vec3<F32>>, has_cutoff: true)
    2 => compare_sample(sample, theta, glow<Vec2<F32>>, has_cutoff: true)
    else => compare_sample(sample, theta, digest<Vec3<F64>>, has_cutoff: true)
  }
}

test "with a cutoff, a caller's own types give the plain answers" (sample: Sample, setting: u8) {
  match sample.seed % 2 {
    0 => compare_sample(sample, theta_of(setting), digest<Point<1>>, has_cutoff: true)
    else => compare_sample(sample, theta_of(setting), digest<Point<4>>, has_cutoff: true)
  }
}

// A square whose corner is at just the cutoff has the squares below it searched for a member that's
// outside. Steps that aren't whole put some members past their corners.
fn compare_at_corner<P: Position + Equal>(sample: Sample, step: F64) {
  sources = samples.sources<P>(Sample { ..sample, shape: :lattice }).map(source => Source {
    ..source,
    position: P.from_axes(axis => (source.position.along(axis) + 2.0) * step),
  })

  query = P.from_axes(axis => -step * F64((sample.seed >> (4 * axis)) & 15))
  cutoff = distance(query, P.from_axes(_ => 6.0 * step))
  for near in [cutoff.nextafter(0.0), cutoff, cutoff.nextafter(F64.infinity())] {
    compare(sources, [query], 1e9, digest, 300, near)
  }
}

test "with a cutoff that touches a square's corner, it gives the plain answers" (
  sample: Sample,
  hundredths: u8,
) {
  step = F64(Int(hundredths) + 1) / 100.0
  compare_at_corner<Vec2<F64>>(sample, step)
  compare_at_corner<Vec3<F32>>(sample, step)
}

test "with any cutoff, any finite floats give the plain answers" (
  drawn: List<Vec2<F64>>,
  theta: Theta,
  cutoff: Cutoff,
) {
  positions = with_extremes(drawn)
  many = List.filled_by(260, at => positions[at % positions.size])
  compare(weighted(positions), many, theta, digest, 7, cutoff)
}
