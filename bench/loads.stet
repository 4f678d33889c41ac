// The keys of several parts that bench/parts.stet sorts.

import ./shapes { Shape, scrambled }

pub table Load         | part_count: Int {
  customer_time        | 2
  region_customer_time | 3
  ids                  | 2
  one_customer         | 2
  long_tail            | 2
  two_customers        | 2
  four_parts           | 4
  common_key           | 2
  countdown            | 2
}

// The first three parts of a record's key. The fourth is always its id, descending.
pub fn Load.parts_of(self, id: Int, count: Size) -> [Int; 3] {
  (noise, more) = (scrambled(id), scrambled(~id))
  customer = if noise % 2 == 0 { 0 } else { Int((noise >> 1) % 10_000_000) }
  time = 1_800_000_000_000_000 + Int(more >> 24)
  match self {
    :customer_time => [customer, time, 0]
    :region_customer_time => [Int(more % 12), customer, time]
    :ids => [Int.wrap(noise), Int.wrap(more), 0]
    :one_customer => [42, time, 0]
    // Its customers are of every size, from one record to half of them.
    :long_tail => [Shape.hot_and_tail.key_of(id), time, 0]
    :two_customers => [Int(noise % 2), time, 0]
    :four_parts => [Int(more % 3), Int(more % 5), customer]
    // A quarter of the records have one whole key, and another quarter share its first part.
    :common_key => if id % 2 == 1 { [id, 0, 0] } else { [0, id % 4 / 2 * (count - id), 0] }
    // Each customer's records are in reverse order.
    :countdown => [id % 2 * (id % 10_000_000), count - id, 0]
  }
}
