// The rules that any sort's records and report have to keep.
import ../core/report { Report }
import ./plain { Record }

// `records` were numbered from `keys`, and then sorted.
pub fn expect_all<K: Plain + Ordered>(
  keys: [K],
  records: [Record<K>],
  balance: Report<K>,
  limit: Int,
  part_count: Int = 1,
) {
  expect records == plain.sorted(plain.numbered(keys))
  expect balance.limit == min(limit, 131_072)

  var at = 0
  for bucket in balance.buckets {
    expect bucket.start == at
    inside = records[at..at + bucket.size].map(record => record.key)
    expect bucket.low == inside.min() and bucket.high == inside.max()
    expect bucket.size <= limit or inside.all(key => key == inside[0])
    expect at == 0 or records[at - 1].key < bucket.low
    expect (bucket.depth == 0) == (keys.size <= balance.limit) and bucket.depth <= 65 * part_count
    at += bucket.size
  }

  expect at == keys.size
  expect (balance.resplit_count > 0) == balance.buckets.any(bucket => bucket.depth > 1)
}
