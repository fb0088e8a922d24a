#!/bin/sh
# Does what test/unrelated_claim.sh does, for a program's own position. This one may panic, and can't
# hold every float. Run this from the project's top.
set -e
. tests/new_importer.sh
cat > src/main.stet <<'END'
import local/farpoints { Position, Source, Tree }

data Pixel { x: Int, y: Int }

fn nearest(x: F64) -> Int { x.round().to_int() else panic("it's off the picture") }

Pixel is Position {
  axes = 2

  fn along(self, axis: Int) -> F64 { F64(if axis == 0 { @x } else { @y }) }

  fn from_axes(coordinate: fn(Int) -> F64) -> Pixel {
    Pixel { x: nearest(coordinate(0)), y: nearest(coordinate(1)) }
  }

  fn spliced(self, other: Pixel, is_chosen: fn(Int) -> Bool) -> Pixel {
    Pixel { x: if is_chosen(0) { other.x } else { @x }, y: if is_chosen(1) { other.y } else { @y } }
  }
}

fn make_every_call(tree: Tree<Pixel>, law: pure fn(Pixel, F64) -> F64) {
  _ = tree.influence_on(0, 0.5, law)
  _ = tree.influence_at(Pixel { x: 0, y: 0 }, 0.5, law)
  _ = tree.sums_at([Pixel { x: 0, y: 0 }], 0.5, law)
  _ = tree.sums_on_sources(0.5, law)
  _ = tree.influence_on(0, 0.5, law, cutoff: 3.0)
  _ = tree.sums_on_sources(0.5, law, cutoff: 3.0)
  _ = tree.trial(0, Pixel { x: 0, y: 0 }, 0.5, law, cutoff: 3.0)
}

fn twice(x: u8) -> Int {
  claim result >= 0

  2 * Int(x)
}

fn main() {
  tree = Tree.new(List.filled_by(100, x => Source { position: Pixel { x, y: 1 }, weight: 1.0 }))
  make_every_call(tree, (offset, weight) => weight / F64(1 + offset.x * offset.x))
  Console.print("{twice(2)}")
}
END
stet prove --thorough

# Whole numbers are tested against a cutoff in F32 if they ask for it.
sed -i 's/^  axes = 2$/&\n  Coordinate = F32/' src/main.stet
stet prove --thorough
