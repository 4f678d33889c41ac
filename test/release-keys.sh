#!/bin/sh
# A program can be released though its key function could panic. If it does, the program stops there.
set -e
. test/support/callers.sh

release product <<'END'
import data/samplesort

data Order { number: Int, price: Int, quantity: Int }

fn main() {
  var orders = List.filled_by(1_000_000, n => Order { number: n, price: n % 1000, quantity: n % 7 })
  if Env.args().size > 0 {
    orders[500_000] = Order { number: 500_000, price: Int.max_value(), quantity: 2 }
  }

  report = samplesort.sort(edit orders, order => order.price * order.quantity)
  first = report.buckets[0]
  Console.print("{[0, 1, 2, 999_999].map(at => orders[at].number)}")
  Console.print("{report.buckets.size} buckets, and {first.size} keys from {first.low} to {first.high}")
}
END
prints product <<'END'
[0, 7, 14, 993999]
28 buckets, and 143715 keys from 0 to 0
END
stops product 'Overflow at src/main.stet:11'

release negated <<'END'
import data/samplesort

data Order { number: Int, time: Int }

fn main() {
  var orders = List.filled_by(1_000_000, n => Order { number: n, time: n % 1000 })
  if Env.args().size > 0 { orders[500_000].time = Int.min_value() }
  _ = samplesort.sort(edit orders, order => -order.time)
  Console.print("{[0, 1, 999_999].map(at => orders[at].number)}")
}
END
echo '[999, 1999, 999000]' | prints negated
stops negated 'Overflow at src/main.stet:8'

release ranked <<'END'
import data/samplesort

data Order { number: Int, region: Int }

fn main() {
  var orders = List.filled_by(1_000_000, n => Order { number: n, region: n % 3 })
  if Env.args().size > 0 { orders[500_000].region = 3 }
  ranks = List.filled_by(3, region => (region + 2) % 3)
  report = samplesort.sort(edit orders, order => ranks[order.region])
  Console.print("{[0, 1, 999_999].map(at => orders[at].number)}")
  Console.print("{report.buckets.map(bucket => bucket.size)}")
}
END
prints ranked <<'END'
[1, 4, 999999]
[333333, 333333, 333334]
END
stops ranked 'Index at src/main.stet:9'
