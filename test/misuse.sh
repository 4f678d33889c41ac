#!/bin/sh
# A program that misuses the package doesn't build, and the error is at the caller's own line.
set -e
. test/support/callers.sh

refused no_room 5 literal-range <<'END'
import data/samplesort

fn main() {
  var numbers: List<Int> = [3, 1, 2]
  _ = samplesort.sort(edit numbers, number => number, limit: 0)
}
END

refused text 7 unmet-trait <<'END'
import data/samplesort

data Order { number: Int, name: Text }

fn main() {
  var orders: List<Order> = [Order { number: 1, name: "Ada" }]
  _ = samplesort.sort(edit orders, order => order.number)
}
END

refused five_parts 7 unproved <<'END'
import data/samplesort

data Order { customer: u32, time: Int }

fn main() {
  var orders: List<Order> = [Order { customer: 1, time: 2 }]
  _ = samplesort.sort_by_parts(edit orders, order => [order.customer, order.time, 0, 0, 0])
}
END

# Stet quotes the `require` that was broken only to a program inside the package.
sed 's|import data/|import |' "$work/five_parts/src/main.stet" > "$work/samplesort/bench/five.stet"
if (cd "$work/samplesort" && stet build bench/five.stet) > "$work/log" 2>&1; then exit 1; fi
grep -q 'n <= 4' "$work/log"
