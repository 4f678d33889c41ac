#!/bin/sh
# A sort adds no more memory than the README says. It needs 1.2 GB.
set -e
. test/support/peak.sh

build_peak narrow Int 2 16 1
build_peak parts Int 4 32 3
any=9223372036854775807
use_threads 4

# Each thread sorts a region at the same time, and one of this size takes a whole copy.
for regions in 3 4 5 12; do
  peak parts $((regions * 2000000)) 131072 even $regions even $any even $any
done

# Each record has a bucket of its own.
peak narrow 10000000 1 even $any > "$work/output"
grep '^  10000000 buckets' "$work/output"

# Any number of records, keys and limit. slow/peak.sh draws more, and larger ones.
for name in narrow parts; do
  use_threads 1
  draw $name 1 10 400000000
  use_threads 4
  draw $name 11 40 400000000
done
