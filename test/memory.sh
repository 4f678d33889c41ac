#!/bin/sh
# The sort may hold one spare copy of the records. Each run fails if the sort adds more than the
# given percentage of the input's size to the peak memory.
set -e
. test/support/threads.sh

copy_package

# build_wide BENCHMARK PAYLOAD_WORDS NAME
# Records of 1 KB dwarf the sort's tables, so what's measured is the copies of them.
build_wide() {
  sed "s/^const payload_words = 0\$/const payload_words = $2/" "$1" > "$work/samplesort/$1"
  (cd "$work/samplesort" && stet build "$1" -o "$work/$3")
}

stet build bench/memory.stet -o "$work/narrow"
build_wide bench/memory.stet 126 wide
"$work/wide" 1000 uniform 1000 1000 | grep -q 'of 1024 bytes'

# With 32 threads, every bucket of a small input can be sorted at the same time.
for asked in 1 4 32; do
  use_threads $asked
  for shape in uniform nested_outliers half_one_key clusters; do
    "$work/wide" 16000 $shape 131072 115

    # These copies are in blocks and pages, which have some unused room.
    "$work/wide" 16384 $shape 131072 135
    "$work/wide" 131073 $shape 131072 135
  done

  # Buckets that are split again mustn't add their copies to the first one.
  "$work/wide" 50000 uniform 1 135
  "$work/wide" 100000 long_tail 20 135

  # A large input holds most of its own spare array.
  for shape in uniform half_one_key descending; do
    "$work/narrow" 20000000 $shape 131072 30
  done

  # Only one key can be dominant. The other's records are written in one wave, and may all be
  # outside the input then.
  "$work/narrow" 20000000 two_keys 131072 65
done

# The same holds for a key of several parts, whose large buckets and runs are sorted at the same time.
stet build bench/parts.stet -o "$work/narrow-parts"
build_wide bench/parts.stet 124 wide-parts
"$work/wide-parts" 1000 ids 1000 1000 | grep -q 'of 1024 bytes'

for asked in 1 4 32; do
  use_threads $asked
  "$work/wide-parts" 16000 one_customer 131072 115
  for load in customer_time region_customer_time one_customer two_customers four_parts; do
    "$work/wide-parts" 400000 $load 131072 135

    # Stet keeps some 30 MB of what one part's sort has freed, which is a quarter of this input.
    "$work/wide-parts" 131072 $load 131072 160
  done

  for load in customer_time ids one_customer; do
    "$work/narrow-parts" 20000000 $load 131072 30
  done

  for load in region_customer_time two_customers; do
    "$work/narrow-parts" 20000000 $load 131072 65
  done
done
