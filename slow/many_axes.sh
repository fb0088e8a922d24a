#!/bin/sh
# Runs test/many_axes.sh for each kind of position that README.md says is proved. Run this from the
# project's top.
for axes in 8 7 6 5 4 3 2 1; do
  for kind in fields array; do
    for float in F64 F32; do
      if ! output=$(sh test/many_axes.sh $kind $axes $float 2>&1); then
        echo "$output"
        echo "$kind, $axes axes, $float: failed"
        exit 1
      fi

      echo "$kind, $axes axes, $float: proved"
    done
  done
done
