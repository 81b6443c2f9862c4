#!/bin/sh
# Plans for 100,000 areas on real threads, which the other tests don't get. The benchmark checks
# its plans by brute force, and every swap has to be the same on any number of cores.
set -e

work=$(mktemp -d)
trap 'rm -rf "$work"' EXIT
stet build bench/main.stet -o "$work/bench"

for cores in 1 2 4; do
  STET_CORES=$cores "$work/bench" 300 100000 20 > "$work/$cores"
  cmp "$work/1" "$work/$cores"
done

test "$(wc -l < "$work/1")" -eq 42
