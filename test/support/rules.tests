// The rules that any sort's records and report have to keep.
import ../../core/report { Report }
import ./plain { Record }

// The limits that a caller may pass, said without `Limit`, so that it can't narrow them unnoticed.
pub type Positive = Int where it > 0

// `records` were numbered from `keys`, and then sorted.
pub fn expect_all<K: Plain + Ordered>(
  keys: [K],
  records: [Record<K>],
  balance: Report<K>,
  limit: Int,
  part_count: Int = 1,
) {
  expect records == plain.sorted(plain.numbered(keys))
  expect balance.limit == min(limit, 131_072)

  expect_true(records, balance, limit)
  for bucket in balance.buckets {
    expect (bucket.depth == 0) == (keys.size <= balance.limit) and bucket.depth <= 65 * part_count
  }

  expect (balance.resplit_count > 0) == balance.buckets.any(bucket => bucket.depth > 1)
}

// The buckets cover the sorted records, give their real keys, and keep to the limit.
pub fn expect_true<K: Plain + Ordered>(records: [Record<K>], balance: Report<K>, limit: Int) {
  var at = 0
  for bucket in balance.buckets {
    expect bucket.start == at
    inside = records[at..at + bucket.size].map(record => record.key)
    expect bucket.low == inside.min() and bucket.high == inside.max()
    expect bucket.size <= limit or inside.all(key => key == inside[0])
    expect at == 0 or records[at - 1].key < bucket.low
    at += bucket.size
  }

  expect at == records.size
}

// `joined` is `balance` with its small buckets joined, just as the plain join groups them.
pub fn expect_joined<K: Plain + Ordered>(balance: Report<K>, joined: Report<K>, min_size: Int) {
  sizes = balance.buckets.map(bucket => Int(bucket.size))
  groups = plain.joined_groups(sizes, min_size, balance.limit)
  expect joined.buckets.size == groups.size
  for k, bucket in joined.buckets {
    inside = groups[k].map(at => balance.buckets[at])
    expect bucket.start == inside[0].start and bucket.size == inside.sum(part => part.size)
    expect bucket.low == inside[0].low and bucket.high == inside[inside.size - 1].high
    expect bucket.depth == inside.map(part => part.depth).max()
  }

  expect joined.limit == balance.limit and joined.resplit_count == balance.resplit_count
}
