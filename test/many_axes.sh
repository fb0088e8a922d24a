#!/bin/sh
# A program with an unrelated claim is proved when its own position has many axes. The arguments
# are how the position is kept ("fields" or "array"), its axes and its floats.
set -e
kind=${1:-fields} axes=${2:-7} float=${3:-F64}
. tests/new_importer.sh

# Prints its argument once for each axis, with the axis in place of N.
each_axis() {
  for axis in $(seq 0 $((axes - 1))); do echo "$1" | sed "s/N/$axis/g"; done | tr '\n' ' '
}

if [ "$kind" = fields ]; then
  fields=$(each_axis "xN: $float,")
  along="match axis { $(each_axis 'N => F64(@xN);') else => panic(\"there's no such axis\") }"
  from_axes="Point { $(each_axis "xN: $float(coordinate(N)),") }"
  spliced="Point { $(each_axis 'xN: if is_chosen(N) { other.xN } else { @xN },') }"
else
  fields="xs: [$float; $axes]"
  along="F64(@xs[axis])"
  from_axes="var xs = [$float(0.0); $axes]
    for axis in 0..$axes { xs[axis] = $float(coordinate(axis)) }
    Point { xs }"
  spliced="var xs = @xs
    for axis in 0..$axes { if is_chosen(axis) { xs[axis] = other.xs[axis] } }
    Point { xs }"
fi

cat > src/main.stet <<END
import local/farpoints { Position, Source, Tree }

data Point { $fields }

Point is Position {
  axes = $axes
  Coordinate = $float

  fn along(self, axis: Int) -> F64 {
    $along
  }

  fn from_axes(coordinate: fn(Int) -> F64) -> Point {
    $from_axes
  }

  fn spliced(self, other: Point, is_chosen: fn(Int) -> Bool) -> Point {
    $spliced
  }
}

fn twice(x: u8) -> Int {
  claim result >= 0

  2 * Int(x)
}

fn main() {
  positions = List.filled_by(100, i => Point.from_axes(axis => F64(i + axis)))
  tree = Tree.new(positions.map(position => Source { position, weight: 1.0 }))
  on_first = tree.influence_on(0, 0.5, (_, weight) => weight).sum
  near = tree.sums_on_sources(0.5, (_, weight) => weight, cutoff: 1000.0)
  Console.print("{twice(2)} {on_first} {near[0]}")
}
END
stet prove --thorough
test "$(stet run src/main.stet)" = "4 99 99"
