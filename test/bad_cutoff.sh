#!/bin/sh
# A program can't give a query the result of `Cutoff.of` or `Theta.of` without looking at it.
set -e
mkdir -p tmp
program=tmp/bad_cutoff.stet
trap 'rm -f "$program"' EXIT

# Checks a program that makes this call on a tree, with a number x that's only known when it runs.
check_call() {
  cat > "$program" <<END
import farpoints { Source, Tree }
import vectors { vec2 }

fn main() {
  x = Env.args().first()?.to_float() else -1.0
  at = vec2(0.0, 0.0)
  tree = Tree.new(List.filled_by(10_000, i => Source {
    position: at + vec2(F64(i % 100), F64(i / 100)),
    weight: 1.0,
  }))

  _ = tree.$1
}
END
  stet check "$program" 2>&1
}

# The call has CHECKED for an argument. It has to compile with an `else` there, and not without.
needs_else() {
  check_call "$(echo "$1" | sed "s/CHECKED/farpoints.$2.of(x) else return/")" > /dev/null
  if ! check_call "$(echo "$1" | sed "s/CHECKED/farpoints.$2.of(x)/")" | grep -q 'error: '; then
    echo "$1 takes $2.of(x) with no else"
    exit 1
  fi
}

for start in 'influence_at(at, ' 'influence_on(0, ' 'trial(0, at, ' 'sums_at([at], ' 'sums_on_sources('
do
  needs_else "${start}0.5, (_, weight) => weight, cutoff: CHECKED)" Cutoff
  needs_else "${start}CHECKED, (_, weight) => weight)" Theta
done

# The same goes for any call that's added later, and for the names that claims use.
if grep -nE '(Cutoff|Theta)\?' farpoints.stet; then
  echo "a setting is optional there, so a failed check would pass for none"
  exit 1
fi
