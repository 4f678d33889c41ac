#!/bin/sh
# A program can be released though its records' type has a rule.
set -e
. test/support/callers.sh

release quantities <<'END'
import data/samplesort

data Order { customer: Int, quantity: Int } where quantity > 0

fn main() {
  var orders = List.filled_by(1_000_000, n => Order { customer: n % 77, quantity: 1 + n })
  report = samplesort.sort(edit orders, order => order.customer)
  Console.print("{[0, 1, 999_999].map(at => (orders[at].customer, orders[at].quantity))}")
  Console.print("{report.buckets.size} buckets")
}
END
prints quantities <<'END'
[(0, 1), (0, 78), (76, 999999)]
27 buckets
END

release shipments <<'END'
import data/samplesort

data Order { placed: Int, shipped: Int } where placed <= shipped

fn main() {
  var orders = List.filled_by(1_000_000, n => Order { placed: n % 1000, shipped: 2000 - n % 7 })
  _ = samplesort.sort_by_parts(edit orders, order => [order.placed, order.shipped])
  Console.print("{[0, 999_999].map(at => (orders[at].placed, orders[at].shipped))}")
}
END
echo '[(0, 1994), (999, 2000)]' | prints shipments

release stays <<'END'
import data/samplesort

type Guests = Int where 0 <= it <= 999
data Stay { first: Int, last: Int, guests: Guests, name: [u8; 20] } where first <= last

fn main() {
  var stays =
    List.filled_by(1_000_000, n => Stay { first: n, last: n + 3, guests: n % 1000, name: [0; 20] })
  _ = samplesort.sort(edit stays, stay => stay.guests)
  Console.print("{[0, 1, 999_999].map(at => stays[at].first)}")
}
END
echo '[0, 1000, 999999]' | prints stays
