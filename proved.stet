// Generic code is only proved for the types that it's used with, so this file uses each kind of
// tree.
import vectors { Vec2, Vec3 }
import ./farpoints { Position, Source, Tree }

pub fn use_quadtree(sources: [Source<Vec2<F64>>]) {
  _ = Tree.new(sources).sums_on_sources(0.5, (_, weight) => weight)
}

pub fn use_octree(sources: [Source<Vec3<F64>>]) {
  _ = Tree.new(sources).sums_on_sources(0.5, (_, weight) => weight)
}
