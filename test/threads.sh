#!/bin/sh
# Tests run parallel loops in order, so this runs the built code on real threads. The benchmark
# checks the records itself, and its reports have to be the same on every number of threads.
set -e
. test/support/threads.sh

stet build bench/main.stet -o "$work/bench"

for asked in 1 2 3 4 16; do
  use_threads $asked
  {
    "$work/bench" 2000003 all
    # This many are sorted in place.
    "$work/bench" 5000011 all
    # These limits are too small for one split to reach, so the threads also split buckets again.
    "$work/bench" 1000003 all 200
    "$work/bench" 50021 all 1
    # Here the first split is in place, and the later ones aren't.
    "$work/bench" 2100001 all 200
  } > "$work/reports-$asked"
  diff "$work/reports-1" "$work/reports-$asked"
done

grep -q 'split again: [1-9]' "$work/reports-1"
