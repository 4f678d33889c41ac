#!/bin/sh
# A program that misuses the package doesn't build, and the error is at the caller's own line.
set -e
. test/support/callers.sh

refused no_room 5 literal-range <<'END'
import data/samplesort

fn main() {
  var numbers: List<Int> = [3, 1, 2]
  _ = samplesort.sort(edit numbers, number => number, limit: 0)
}
END

refused text 7 unmet-trait <<'END'
import data/samplesort

data Order { number: Int, name: Text }

fn main() {
  var orders: List<Order> = [Order { number: 1, name: "Ada" }]
  _ = samplesort.sort(edit orders, order => order.number)
}
END
