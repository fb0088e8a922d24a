// Generic code is proved for the types and the laws that it's used with, so this file uses each
// kind of tree, in the package and in its plain version. Nothing runs it.
import vectors { Vec2, Vec3 }
import ./farpoints { Cutoff, Position, Source, Summable, Theta, Tree }
import ./src/cutoffs
import ./tests/plain/answers
import ./tests/plain/layout { Layout }
import ./tests/plain/walk { Query }

// All that a proof knows of this is that equal arguments give equal results. So what's proved with
// the laws below is true of every law.
pub port AnyLaw {
  result_along(axis: Int, x: F64, y: F64, z: F64, weight: F64) pure -> F64
}

fn any_part<P: Position>(axis: Int, offset: P, weight: F64) -> F64 {
  AnyLaw.result_along(axis, offset.along(0), offset.along(1), offset.along(P.axes - 1), weight)
}

fn any_number<P: Position>(offset: P, weight: F64) -> F64 { any_part(0, offset, weight) }

fn any_vector<P: Position>(offset: P, weight: F64) -> P {
  parts = [any_part(0, offset, weight), any_part(1, offset, weight), any_part(2, offset, weight)]
  P.from_axes(axis => parts[axis])
}

pub fn query_each_kind(
  flat: [Source<Vec2<F64>>],
  solid: [Source<Vec3<F64>>],
  flat_f32: [Source<Vec2<F32>>],
  solid_f32: [Source<Vec3<F32>>],
  theta: Theta,
  cutoff: Cutoff,
) {
  query(flat, theta, cutoff)
  query(solid, theta, cutoff)
  query(flat_f32, theta, cutoff)
  query(solid_f32, theta, cutoff)
}

fn query<P: Position + Summable>(sources: [Source<P>], theta: Theta, cutoff: Cutoff) {
  tree = Tree.new(sources)
  query_with(tree, theta, cutoff, any_number<P>)
  query_with(tree, theta, cutoff, any_vector<P>)

  plain = Layout.new(sources)
  for index, source in sources {
    // No other proof uses this lemma, so this call is what has it proved for each kind of tree.
    proof cutoffs.is_outside_zero_elsewhere(source.position, sources[0].position)
    _ = answers.answer(
      plain,
      Query { position: source.position, theta, own: index, cutoff },
      (_, weight) => weight,
    )
  }
}

fn query_with<P: Position, S: Summable>(
  tree: Tree<P>,
  theta: Theta,
  cutoff: Cutoff,
  law: pure fn(P, F64) -> S,
) {
  for index, source in tree.sources() {
    _ = tree.influence_on(index, theta, law, cutoff)
    _ = tree.influence_at(source.position, theta, law, cutoff)
    _ = tree.trial(0, source.position, theta, law, cutoff)
  }

  _ = tree.sums_at(tree.sources().map(source => source.position), theta, law, cutoff)
  _ = tree.sums_on_sources(theta, law, cutoff)
}
