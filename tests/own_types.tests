// A caller's own sums and positions, which take only what their traits say that they're given.
import farpoints { Position, Source, Summable, Tree }
import sim
import tasks
import vectors { Vec2, vec2 }
import ../src/samples { Sample }
import ./helpers { just_weight }

fn line(count: Size) -> Tree<Vec2<F64>> {
  Tree.new(List.filled_by(count, x => Source { position: vec2(F64(x), 0.0), weight: 1.0 }))
}

data Channels<n> { levels: [F64; n] }

Channels<n> is Summable {
  float_parts = n

  fn zero() -> Channels<n> { Channels { levels: [0.0; n] } }

  fn plus(self, other: Channels<n>) -> Channels<n> {
    channels<n>(at => @levels[at] + other.levels[at])
  }

  fn float_part(self, at: Int) -> F64 { @levels[at] }
  fn from_float_parts(part: fn(Int) -> F64) -> Channels<n> { channels<n>(part) }
}

fn channels<n>(level: fn(Int) -> F64) -> Channels<n> {
  var levels = [0.0; n]
  for at in 0..n { levels[at] = level(at) }
  Channels { levels }
}

test "a batch adds up a sum of two floats that are kept in an array" {
  sums = line(3).sums_on_sources(0.5, (_, weight) => Channels { levels: [weight, -weight] })
  expect sums == List.filled(3, Channels { levels: [2.0, -2.0] })
}

fn check_batches<S: Summable + Equal>(sample: Sample, law: pure fn(Vec2<F64>, F64) -> S) {
  tree = Tree.new(samples.sources<Vec2<F64>>(sample))
  for index, sum in tree.sums_on_sources(0.5, law) {
    expect sum == tree.influence_on(index, 0.5, law).sum
  }

  // Fewer than 256 positions would be taken singly.
  positions = List.filled_by(256, at => vec2(F64(at % 16), F64(at / 16)))
  sums = tree.sums_at(positions, 0.5, law)
  for at in 0..positions.size by 9 {
    expect sums[at] == tree.influence_at(positions[at], 0.5, law).sum
  }
}

fn glow<n>(offset: Vec2<F64>, weight: F64) -> Channels<n> {
  channels<n>(at => weight / (F64(at + 1) + offset.length_squared()))
}

test "a batch gives single queries' sums, however many floats they have" (sample: Sample) {
  match sample.seed % 4 {
    0 => check_batches(sample, glow<1>)
    1 => check_batches(sample, glow<2>)
    2 => check_batches(sample, glow<3>)
    else => check_batches(sample, glow<4>)
  }
}

// Says that it has float parts, and gives neither of the functions for them.
data Bare { total: F64 }

Bare is Summable {
  float_parts = 2

  fn zero() -> Bare { Bare { total: 0.0 } }
  fn plus(self, other: Bare) -> Bare { Bare { total: @total + other.total } }
}

fn check_panics<S: Summable>(term: S) {
  sim.allow_panics(1)
  tree = line(3)
  expect tasks.isolated(() => tree.sums_on_sources(0.5, (_, _) => term)) fails _
}

test "a batch panics at a sum that has float parts and no functions for them" {
  check_panics(Bare { total: 1.0 })
}

data NeverBuilt<n> { total: F64 }

NeverBuilt<n> is Summable {
  float_parts = n

  fn zero() -> NeverBuilt<n> { NeverBuilt { total: 0.0 } }

  fn plus(self, other: NeverBuilt<n>) -> NeverBuilt<n> {
    NeverBuilt { total: @total + other.total }
  }

  fn float_part(self, _at: Int) -> F64 { @total }
}

data NeverRead<n> { total: F64 }

NeverRead<n> is Summable {
  float_parts = n

  fn zero() -> NeverRead<n> { NeverRead { total: 0.0 } }
  fn plus(self, other: NeverRead<n>) -> NeverRead<n> { NeverRead { total: @total + other.total } }
  fn from_float_parts(part: fn(Int) -> F64) -> NeverRead<n> { NeverRead { total: part(0) } }
}

test "a batch never makes up an answer for either function that's left out" {
  match each(0..4) {
    0 => check_panics(NeverBuilt<2> { total: 1.0 })
    1 => check_panics(NeverBuilt<3> { total: 1.0 })
    2 => check_panics(NeverRead<2> { total: 1.0 })
    else => check_panics(NeverRead<3> { total: 1.0 })
  }
}

// A position that can't hold an infinity or a NaN.
data Pixel { x: Int, y: Int }

fn nearest(x: F64) -> Int { x.round().to_int() else panic("a pixel has to be finite") }

Pixel is Position {
  axes = 2

  fn along(self, axis: Int) -> F64 { F64([@x, @y][axis]) }

  fn from_axes(coordinate: fn(Int) -> F64) -> Pixel {
    Pixel { x: nearest(coordinate(0)), y: nearest(coordinate(1)) }
  }

  fn spliced(self, other: Pixel, is_chosen: fn(Int) -> Bool) -> Pixel {
    Pixel { x: if is_chosen(0) { other.x } else { @x }, y: if is_chosen(1) { other.y } else { @y } }
  }
}

test "weights that overflow are refused, even if a position can't hold a NaN" {
  sources = List.filled_by(40, x => Source { position: Pixel { x, y: 0 }, weight: 1e308 })
  expect Tree.new(sources) fails :too_heavy
}

// Each weight is light, or so heavy that two of one sign overflow.
test "sources are refused just when one sign's total overflows, wherever its weights are" (
  sample: Sample,
  heavy: List<(u8, Bool)>,
) {
  var sources = samples.sources<Pixel>(Sample { ..sample, shape: :lattice })
  if sources.is_empty() { return }
  for (at, is_positive) in heavy {
    sources[Int(at) % sources.size].weight = if is_positive { 1e308 } else { -1e308 }
  }

  if [1e308, -1e308].any(weight => sources.count(source => source.weight == weight) > 1) {
    expect Tree.new(sources) fails :too_heavy
  } else {
    expect Tree.new(sources) succeeds
  }
}

// A position of F32 fields that leaves `Coordinate` as F64.
data Dot { x: F32, y: F32 }

Dot is Position {
  axes = 2

  fn along(self, axis: Int) -> F64 { F64([@x, @y][axis]) }

  fn from_axes(coordinate: fn(Int) -> F64) -> Dot {
    Dot { x: F32(coordinate(0)), y: F32(coordinate(1)) }
  }

  fn spliced(self, other: Dot, is_chosen: fn(Int) -> Bool) -> Dot {
    Dot { x: if is_chosen(0) { other.x } else { @x }, y: if is_chosen(1) { other.y } else { @y } }
  }
}

// The same, with its `Coordinate` set.
data DotInF32 { x: F32, y: F32 }

DotInF32 is Position {
  axes = 2
  Coordinate = F32

  fn along(self, axis: Int) -> F64 { F64([@x, @y][axis]) }

  fn from_axes(coordinate: fn(Int) -> F64) -> DotInF32 {
    DotInF32 { x: F32(coordinate(0)), y: F32(coordinate(1)) }
  }

  fn spliced(self, other: DotInF32, is_chosen: fn(Int) -> Bool) -> DotInF32 {
    DotInF32 {
      x: if is_chosen(0) { other.x } else { @x },
      y: if is_chosen(1) { other.y } else { @y },
    }
  }
}

// As an F32, 0.1 is just past a cutoff of 0.1, unless that's rounded to an F32 too.
fn check_a_tenth_apart<P: Position>(inside: Int) {
  positions = [0.0, 0.1].map(x => P.from_axes(axis => [x, 0.0][axis]))
  tree = Tree.new(positions.map(position => Source { position, weight: 1.0 }))
  answer = tree.influence_on(0, 0.5, just_weight, cutoff: 0.1)
  expect answer.sum == F64(inside) and answer.left_out.count() == 1 - inside
  expect tree.sums_on_sources(0.5, just_weight, cutoff: 0.1) == [answer.sum, answer.sum]
  expect tree.trial(0, positions[0], 0.5, just_weight, cutoff: 0.1).sum == answer.sum
}

test "a caller's own position is tested in F32 only if that's its Coordinate" {
  check_a_tenth_apart<DotInF32>(1)
  check_a_tenth_apart<Dot>(0)
}
