#!/bin/sh
# Sorts as many records as the spec speaks of, with one key in half of them. It needs 1.8 GB.
set -e
. test/support/work.sh

stet build bench/main.stet -o "$work/bench"

"$work/bench" 100000000 half_one_key > "$work/report"
cat "$work/report"
grep -q 'one key:     50,000,604 records in 1 bucket$' "$work/report"
grep -q 'split again: 0 buckets$' "$work/report"

# No bucket that had to be sorted is three times the size of the average one.
grep -q ' [12]\.[0-9][0-9] times their mean$' "$work/report"
