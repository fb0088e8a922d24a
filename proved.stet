// Generic code is proved for the types that it's used with, so this file uses each kind of tree, in
// the package and in its plain version.
import vectors { Vec2, Vec3 }
import ./farpoints { Position, Source, Theta, Tree }
import ./tests/plain/answers
import ./tests/plain/layout { Layout }
import ./tests/plain/walk { Query }

pub fn query_each_kind(
  flat: [Source<Vec2<F64>>],
  solid: [Source<Vec3<F64>>],
  flat_f32: [Source<Vec2<F32>>],
  solid_f32: [Source<Vec3<F32>>],
  theta: Theta,
) {
  query(flat, theta)
  query(solid, theta)
  query(flat_f32, theta)
  query(solid_f32, theta)
}

fn query<P: Position>(sources: [Source<P>], theta: Theta) {
  tree = Tree.new(sources)
  plain = Layout.new(sources)
  for index, source in sources {
    _ = tree.influence_on(index, theta, (_, weight) => weight)
    _ = tree.influence_at(source.position, theta, (_, weight) => weight)
    _ = answers.answer(
      plain,
      Query { position: source.position, theta, own: index },
      (_, weight) => weight,
    )
  }

  _ = tree.sums_at(sources.map(source => source.position), theta, (_, weight) => weight)
}
