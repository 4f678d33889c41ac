#!/bin/sh
# A program can be released with the `must` lines that the README allows, whatever its keys.
set -e
. test/support/callers.sh

release strict <<'END'
must terminate
must only panic explicitly

import data/samplesort

data Order { price: Int, quantity: Int } where quantity > 0

fn total(order: Order) -> Int { order.price.checked_mul(order.quantity) else panic("too dear") }

fn main() {
  var orders = List.filled_by(1_000_000, n => Order { price: n % 1000, quantity: n % 7 + 1 })
  report = samplesort.sort(edit orders, total).with_small_joined(100)
  parts = samplesort.sort_by_parts(edit orders, order => [order.quantity, total(order)])
  Console.print("{report.record_count()} {parts.with_small_joined(100).record_count()}")
}
END
echo '1000000 1000000' | prints strict
grep -q '^claims: [0-9]*, not proved here' "$work/strict/out/main.report"
