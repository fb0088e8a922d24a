#!/bin/sh
# Runs tests/ties.stet, which needs an optimized build for its times.
set -e
folder=$(mktemp -d)
trap 'rm -rf "$folder"' EXIT
stet build tests/ties.stet -o "$folder/ties"
"$folder/ties"
