#!/bin/sh
# A program that claims nothing has nothing to prove, even with its own position and sum, and a law
# that may panic.
set -e
. tests/new_importer.sh
cat > src/main.stet <<'END'
import local/farpoints { Position, Source, Summable, Tree }

data Point { coordinates: [F64; 4] }

Point is Position {
  axes = 4

  fn along(self, axis: Int) -> F64 { @coordinates[axis] }

  fn from_axes(coordinate: fn(Int) -> F64) -> Point {
    Point { coordinates: [coordinate(0), coordinate(1), coordinate(2), coordinate(3)] }
  }

  fn spliced(self, other: Point, is_chosen: fn(Int) -> Bool) -> Point {
    Point.from_axes(axis => if is_chosen(axis) { other.along(axis) } else { @along(axis) })
  }
}

data Tally { calls: Int }

Tally is Summable {
  fn zero() -> Tally { Tally { calls: 0 } }
  fn plus(self, other: Tally) -> Tally { Tally { calls: @calls + other.calls } }
}

fn count(_offset: Point, weight: F64) -> Tally {
  if weight < 0.0 { panic("there are no negative weights") }
  Tally { calls: 1 }
}

fn main() {
  positions = List.filled_by(100, index => Point.from_axes(axis => F64(index * (axis + 1) % 17)))
  tree = Tree.new(positions.map(position => Source { position, weight: 1.0 }))
  on = [tree.influence_on(0, 0.0, count).sum, tree.sums_on_sources(0.0, count)[0]]
  at = [tree.influence_at(positions[0], 0.0, count).sum, tree.sums_at(positions, 0.0, count)[0]]
  Console.print("{on[0].calls} {on[1].calls} {at[0].calls} {at[1].calls}")
  near = tree.influence_on(0, 0.0, count, cutoff: 0.0)
  Console.print("{near.left_out.count()} {tree.sums_on_sources(0.0, count, cutoff: 0.0)[0].calls}")
  Console.print("{tree.trial(0, positions[1], 0.0, count, cutoff: 0.0).sum.calls}")
}
END
stet prove
test "$(stet run src/main.stet)" = "99 99 100 100
94 5
6"
