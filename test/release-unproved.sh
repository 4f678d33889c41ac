#!/bin/sh
# A caller's release mustn't depend on any of this package's proofs, since they're made again for
# the caller's records and keys, and may then fail. This caller uses all that the package offers, in
# its code and in a test, with records and keys that are hard to prove anything of.
set -e
. test/support/callers.sh

release everything <<'END'
import data/samplesort { PartsReport, Report, float_key, u64_key }

type Parcel = small | medium | large(u8)
data Span { first: Int, last: Int } where first <= last

type Order { id: u64, span: Span, parcel: Parcel, price: F64, count: Int?, paid: Int where it >= 0 }
  where paid > 0 or count is none

fn orders_of(count: Size) -> List<Order> {
  List.filled_by(count, n => Order {
    id: u64(n),
    span: Span { first: n % 9, last: n + 9 },
    parcel: if n % 2 == 0 { :small } else { :large(u8(n % 5)) },
    price: F64(n % 100),
    count: n % 4 + 1,
    paid: n + 1,
  })
}

// It may overflow, divide by zero, miss its table, panic or never end.
fn score(order: Order, weights: [Int]) -> Int {
  var steps = 0, left = order.span.last - order.span.first
  while left != 0 { (left, steps) = (left / 2, steps + 1) }
  steps * weights[order.span.first] / (order.count else panic("each order has a count"))
}

fn by_score(edit orders: [Order], weights: [Int]) -> Report {
  samplesort.sort(edit orders, order => score(order, weights), limit: 1000)
}

fn by_parts(edit orders: [Order], weights: [Int]) -> PartsReport<3> {
  samplesort.sort_by_parts(
    edit orders,
    order => [score(order, weights), -float_key(order.price), u64_key(order.id * 3)],
    samplesort.default_limit,
  )
}

test "a few orders are one bucket" {
  var orders = orders_of(9)
  expect by_score(edit orders, List.filled(9, 1)).buckets.size == 1
}

fn main() {
  var orders = orders_of(200_000)
  weights = List.filled_by(9, n => n + 1)
  report = by_score(edit orders, weights).with_small_joined(100)
  for bucket in report.buckets {
    for order in orders[bucket.start..bucket.start + bucket.size] {
      if bucket.has_one_key() and score(order, weights) != bucket.low { panic("a wrong report") }
    }
  }

  parts = by_parts(edit orders, weights).with_small_joined(100)
  Log.line("{report} {parts}")
  Log.line("{report.one_key_record_count()} {parts.largest_sorted() else 0}")
  Log.line("{report.imbalance() else 0.0} {parts.resplit_count}")
  Console.print("{report.record_count()} {parts.record_count()}")
}
END
echo '200000 200000' | prints everything
grep -q '^claims: [0-9]*, not proved here' "$work/everything/out/main.report"
