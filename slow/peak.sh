#!/bin/sh
# Does what test/peak.sh does, for more kinds of record and larger inputs. It needs 10 GB.
set -e
. test/support/peak.sh

build_peak tiny u16 1 2 1
build_peak narrow Int 2 16 1
build_peak uneven Int 17 136 1
build_peak wide Int 128 1024 1
build_peak two_parts Int 2 16 2
build_peak four_parts Int 32 256 4

first=100
for asked in 1 4 32; do
  use_threads $asked
  draw tiny $first $((first + 9)) 400000000
  for name in narrow uneven wide two_parts four_parts; do
    first=$((first + 10))
    draw $name $first $((first + 9)) 3000000000
  done
done

use_threads 4
peak narrow 100000000 1 even 9223372036854775807
