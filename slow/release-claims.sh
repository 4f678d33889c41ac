#!/bin/sh
# A caller who has anything to prove gets the sort proved again, for their records and key. This is
# the README's way to make that pass: the key is kept in a field, and the rule is on a field too.
set -e
. test/support/callers.sh

release proved <<'END'
import data/samplesort

data Order { number: Int, quantity: Int where it > 0, total: Int }

fn sort_orders(edit orders: [Order]) -> samplesort.Report {
  claim orders.is_sorted_by(order => order.total) and is_permutation(orders, old orders)

  samplesort.sort(edit orders, order => order.total)
}

fn main() {
  var orders = List.filled_by(1_000_000, n => {
    (price, quantity) = (n % 1000, n % 7 + 1)
    Order { number: n, quantity, total: price * quantity }
  })

  _ = sort_orders(edit orders)
  Console.print("{[0, 1, 999_999].map(at => orders[at].number)}")
}
END
echo '[0, 1000, 993999]' | prints proved
