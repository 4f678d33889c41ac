#!/bin/sh
# Sorts by keys of several parts on real threads, and at full size, which takes 3.5 GB. The benchmark
# checks every record and report itself.
set -e
. test/support/threads.sh

stet build bench/parts.stet -o "$work/parts"

for asked in 1 3 16; do
  use_threads $asked
  for load in customer_time region_customer_time ids one_customer long_tail four_parts common_key; do
    # The first of these is sorted in place.
    "$work/parts" 3000000 $load
    "$work/parts" 131072 $load
    "$work/parts" 1000003 $load 200
    "$work/parts" 50021 $load 1
  done > "$work/reports-$asked"
  diff "$work/reports-1" "$work/reports-$asked"
done

"$work/parts" 3000000 common_key > "$work/report"
grep -q 'one key:     750,000 records in 1 bucket$' "$work/report"
grep -q 'first, middle and last: \[0, 1, 2999999\]$' "$work/report"

# One customer has half the records, and five million have ten each.
"$work/parts" 100000000 countdown > "$work/report"
cat "$work/report"
grep -q 'first, middle and last: \[99999998, 90000001, 9999999\]$' "$work/report"
test "$(sed -n '1s/.* in \(.*\) buckets.*/\1/p' "$work/report" | tr -d ,)" -lt 20000
