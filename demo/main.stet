// Sorts a shop's orders by customer. Half of them were placed by guests, who all share one number.

must terminate

import random
import samplesort

const guest = 0

data Order { number: Int, customer: u32 }

fn main() {
  var rng = random.new(1)
  var orders = List.filled_by(300_000, number => {
    Order { number, customer: if rng.chance(0.5) { guest } else { u32(rng.between(1, 50_000)) } }
  })

  report = samplesort.sort(edit orders, order => order.customer)
  Console.print("{report}")

  // The report says where each bucket is. A customer's orders are still oldest first.
  for bucket in report.buckets.filter(bucket => bucket.has_one_key()) {
    first = orders[bucket.start..bucket.start + bucket.size].first_items(5)
    Console.print("Customer {bucket.low}'s first orders are {first.map(order => order.number)}")
  }
}
