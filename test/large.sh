#!/bin/sh
# Runs tests/large.stet with and without AVX-512, on the stack that a library's parallel loops get.
set -e
folder=$(mktemp -d)
trap 'rm -rf "$folder"' EXIT
for flags in "" --no-avx512; do
  stet build tests/large.stet --stack 1048576 $flags -o "$folder/large"
  "$folder/large"
done
