// The trees, laws and checks that several files of tests use.
import farpoints { Answer, Position, Source, Theta, Tree }
import vectors { Vec2, Vec3, vec2, vec3 }

pub type Flat = Vec2<F64>

pub const origin = vec2(0.0, 0.0)

pub fn source(x: F64, y: F64, weight: F64 = 1.0) -> Source<Flat> {
  Source { position: vec2(x, y), weight }
}

pub fn just_weight<P: Position>(_offset: P, weight: F64) -> F64 { weight }

pub fn never_called(_offset: Flat, _weight: F64) -> F64 { panic("the law was called") }

pub fn four_sources() -> Tree<Flat> {
  Tree.new([
    source(0.0, 0.0),
    source(3.0, 4.0, 2.0),
    source(6.0, 8.0, 4.0),
    source(-5.0, 0.0, -8.0),
  ])
}

// The whole-number points from -10 to 10 on each axis. The one at the origin is source 4630.
pub fn lattice() -> Tree<Vec3<F32>> {
  Tree.new(List.filled_by(9261, at => Source {
    position: vec3(F32(at % 21 - 10), F32(at / 21 % 21 - 10), F32(at / 441 - 10)),
    weight: 1.0,
  }))
}

pub fn distance<P: Position>(a: P, b: P) -> F64 {
  var total = 0.0
  for axis in 0..P.axes { total += (a.along(axis) - b.along(axis)).powi(2) }
  total.sqrt()
}

pub fn up_to(end: Int) -> List<Int> { List.filled_by(end, index => index) }

// Returns the indexes that a record lists as left out, in order.
pub fn left_out(answer: Answer<Flat, F64>) -> List<Int> {
  expect answer.left_out.count() == answer.left_out.indexes().size
  answer.left_out.indexes().sorted()
}

// Checks the answer for source `own` at a position, by going through all of the sources. The law
// has to be `just_weight`, and the weights whole, so that their sum is exact in any order.
pub fn check_record(
  answer: Answer<Flat, F64>,
  sources: [Source<Flat>],
  own: Int,
  position: Flat,
  theta: Theta,
  cutoff: F64,
) {
  others = up_to(sources.size).filter(index => index != own)
  inside =
    others.filter(index => (sources[index].position - position).length_squared() <= cutoff * cutoff)
  counted = answer.exact + answer.approximated.flat_map(group => copy group.members)
  expect counted.sorted() == inside and (counted + left_out(answer)).sorted() == others
  expect answer.sum == inside.sum(index => sources[index].weight)
  expect answer.approximated.all(group => theta > 0.0 and not group.square.contains(position))
}
