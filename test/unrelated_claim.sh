#!/bin/sh
# A program with a claim of its own has to prove the package's `proved require` lines too. Those
# mustn't depend on its laws or its sums.
set -e
package=$(pwd)
folder=$(mktemp -d)
trap 'rm -rf "$folder"' EXIT
cd "$folder"
stet new . tool empty
stet add "$package" local/farpoints
cat > src/main.stet <<'END'
import local/farpoints { Source, Summable, Tree }
import vectors { vec2 }

data Tally { calls: Int }

Tally is Summable {
  fn zero() -> Tally { Tally { calls: 0 } }
  fn plus(self, other: Tally) -> Tally { Tally { calls: @calls + other.calls } }
}

fn twice(x: u8) -> Int {
  claim result >= 0

  2 * Int(x)
}

fn main() {
  tree = Tree.new(List.filled_by(100, i => Source { position: vec2(F64(i), 1.0), weight: 1.0 }))
  Console.print("{twice(2)} {tree.sums_on_sources(0.5, (_, _) => Tally { calls: 1 })[0].calls}")
}
END
stet prove --thorough
