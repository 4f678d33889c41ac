#!/bin/sh
# Runs the nightly sorts at full size, which takes 1.8 GB. The benchmark checks every record and
# report itself, and each job's reports have to be the same in all three rounds.
set -e
. test/support/work.sh

stet build bench/nightly.stet -o "$work/nightly"

"$work/nightly" > "$work/fingerprints"
test "$(wc -l < "$work/fingerprints")" -eq 15
test "$(sort -u "$work/fingerprints" | wc -l)" -eq 5
