#!/bin/sh
# Plans for 100,000 areas on real threads, which the other tests don't get. The benchmark checks
# its plans by brute force, and every swap has to be the same on any number of cores, however
# the areas are split. The largest `threads` gives as many runs as the search will make.
set -e

work=$(mktemp -d)
trap 'rm -rf "$work"' EXIT
stet build bench/main.stet -o "$work/bench"

STET_CORES=1 "$work/bench" 300 100000 20 1 > "$work/expected"
test "$(wc -l < "$work/expected")" -eq 44

for pair in 1:16 2:16 4:16 2:2 4:3 3:7 4:1000 1:0 4:0 4:-9223372036854775808 4:9223372036854775807; do
  cores=${pair%:*} threads=${pair#*:}
  STET_CORES=$cores "$work/bench" 300 100000 20 "$threads" > "$work/found"
  cmp "$work/expected" "$work/found"
done

# A machine without AVX-512 runs other versions of the vector code.
stet build bench/main.stet --no-avx512 -o "$work/narrow"
"$work/narrow" 300 100000 20 16 > "$work/found"
cmp "$work/expected" "$work/found"

# The same goes for a modest penalty, and for the largest.
for penalty in 2000 4294967295; do
  STET_CORES=1 "$work/bench" 300 100000 20 1 "$penalty" > "$work/expected"
  STET_CORES=4 "$work/bench" 300 100000 20 1000 "$penalty" > "$work/found"
  cmp "$work/expected" "$work/found"
  "$work/narrow" 300 100000 20 16 "$penalty" > "$work/found"
  cmp "$work/expected" "$work/found"
done
