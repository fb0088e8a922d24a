#!/bin/sh
# A program with a claim of its own has to prove the package's `proved require` lines too. Those
# mustn't depend on its laws or its sums, so every call here gets some that may overflow or panic.
set -e
. tests/new_importer.sh
cat > src/main.stet <<'END'
import local/farpoints { Source, Summable, Tree }
import vectors { Vec2, vec2 }

data Tally { calls: Int }

Tally is Summable {
  fn zero() -> Tally { Tally { calls: 0 } }
  fn plus(self, other: Tally) -> Tally { Tally { calls: @calls + other.calls } }
}

data Bins { counts: [u16; 4] }

Bins is Summable {
  fn zero() -> Bins { Bins { counts: [0; 4] } }

  fn plus(self, other: Bins) -> Bins {
    var counts = @counts
    for at in 0..4 { counts[at] += other.counts[at] }
    Bins { counts }
  }
}

fn make_every_call<S: Summable>(tree: Tree<Vec2<F64>>, law: pure fn(Vec2<F64>, F64) -> S) {
  _ = tree.influence_on(0, 0.5, law)
  _ = tree.influence_at(vec2(0.0, 0.0), 0.5, law)
  _ = tree.sums_at([vec2(0.0, 0.0)], 0.5, law)
  _ = tree.sums_on_sources(0.5, law)
  _ = tree.influence_on(0, 0.5, law, cutoff: 3.0).left_out.count()
  _ = tree.influence_at(vec2(0.0, 0.0), 0.5, law, cutoff: 3.0).left_out.indexes()
  _ = tree.sums_at([vec2(0.0, 0.0)], 0.5, law, cutoff: 3.0)
  _ = tree.sums_on_sources(0.5, law, cutoff: 3.0)
  _ = tree.trial(0, vec2(0.0, 0.0), 0.5, law, cutoff: 3.0)
}

fn twice(x: u8) -> Int {
  claim result >= 0

  2 * Int(x)
}

fn main() {
  tree = Tree.new(List.filled_by(100, i => Source { position: vec2(F64(i), 1.0), weight: 1.0 }))
  Console.print("{twice(2)} {tree.sums_on_sources(0.5, (_, _) => Tally { calls: 1 })[0].calls}")
  make_every_call(tree, (offset, _) => Bins { counts: [u16(offset.x > 0.0), 0, 0, 1] })
  make_every_call(tree, (offset, weight) => {
    distance = offset.length().to_int() else panic("it's too far")
    weight / F64(1 + distance * distance)
  })
}
END
stet prove --thorough
