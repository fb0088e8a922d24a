#!/bin/sh
# A program's own proofs can rely on the claims of each public call. Run this from the project's top.
set -e
. tests/new_importer.sh
cat > src/main.stet <<'END'
import local/farpoints { Answer, Cutoff, Source, Theta, Tree }
import vectors { Vec3, vec3 }

type Point = Vec3<F32>

fn gravity(offset: Point, mass: F64) -> Point {
  offset * (F32(mass) / (0.01 + offset.length_squared()))
}

fn build(positions: [Point]) -> Tree<Point> {
  claim terminates
  claim if succeeds { result.sources().size == positions.size }

  Tree.new(positions.map(position => Source { position, weight: 1.0 }))
}

fn ask_on(
  tree: Tree<Point>,
  own: Size,
  theta: Theta,
  law: pure fn(Point, F64) -> Point,
) -> Answer<Point, Point> {
  require own < tree.sources().size
  claim terminates
  claim every index in 0..tree.sources().size { result.times_counted(index) == Int(index != own) }
  claim result.is_record_of(tree.sources())
  claim identical(result.sum, result.sum_of_record(tree.sources(), tree.sources()[own].position, law))

  tree.influence_on(own, theta, law)
}

fn ask_at(tree: Tree<Point>, position: Point, theta: Theta) -> Answer<Point, Point> {
  claim if succeeds { every index in 0..tree.sources().size { result.times_counted(index) == 1 } }
  claim if succeeds { result.has_only_small_groups(position, theta) }

  tree.influence_at(position, theta, gravity)
}

fn ask_within(tree: Tree<Point>, position: Point, cutoff: Cutoff) -> Answer<Point, Point> {
  claim if succeeds {
    every index, source in tree.sources() {
      result.times_left_out(index) == Int(not farpoints.is_inside(source.position, position, cutoff))
    }
  }

  claim if succeeds { result.has_only_safe_offsets(tree.sources(), position, cutoff) }

  tree.influence_at(position, 0.5, gravity, cutoff)
}

fn try_first(
  tree: Tree<Point>,
  position: Point,
  law: pure fn(Point, F64) -> Point,
) -> Answer<Point, Point> {
  require tree.sources().size > 0
  claim terminates
  claim if succeeds {
    every index in 0..tree.sources().size { result.times_counted(index) == Int(index != 0) }
  }

  claim if succeeds and identical(position, tree.sources()[0].position) {
    if tree.influence_on(0, 0.5, law) returns plain { identical(result, plain) }
  }

  tree.trial(0, position, 0.5, law)
}

fn sum_on_first(tree: Tree<Point>, law: pure fn(Point, F64) -> Point) -> Point {
  require tree.sources().size > 0
  claim identical(result, tree.sum_on(0, 0.5, law))

  tree.sums_on_sources(0.5, law)[0]
}

fn batches_agree(tree: Tree<Point>, own: Size, law: pure fn(Point, F64) -> Point) -> ProofOnly<Bool> {
  require own < tree.sources().size
  claim if succeeds { result }

  position = tree.sources()[own].position
  (on, all_on) = (tree.influence_on(own, 0.5, law).sum, tree.sums_on_sources(0.5, law))
  (at, all_at) = (tree.influence_at(position, 0.5, law).sum, tree.sums_at([position], 0.5, law))
  (batch_on, batch_at) = (all_on[own], all_at[0])
  proof_only(identical(on, batch_on) and identical(at, batch_at))
}

fn main() {
  tree = build(List.filled_by(100, index => vec3(F32(index), 1.0, 2.0)))
  _ = ask_on(tree, 0, 0.5, gravity)
  _ = ask_at(tree, vec3(0.0, 0.0, 0.0), 0.5)
  _ = ask_within(tree, vec3(0.0, 0.0, 0.0), 10.0)
  _ = try_first(tree, vec3(0.0, 0.0, 0.0), gravity)
  _ = sum_on_first(tree, gravity)
  _ = batches_agree(tree, 0, gravity)
}
END
stet prove --thorough
