#!/bin/sh
# Joins reports of five million buckets, which takes 1.1 GB. The benchmark checks every bucket itself.
# It runs in seconds, where time that grew with the square of the buckets would be hours.
set -e
. test/support/work.sh

stet build bench/joining.stet -o "$work/joining"

timeout 120 "$work/joining" 500000 > "$work/output"
grep -qx '5,000,000 buckets become 3,500,000' "$work/output"
