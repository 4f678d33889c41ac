// Why each split narrows its buckets, and why finished buckets make a finished whole.

part of splitting

proof fn halves_are_narrow<T: Exact>(
  records: [T],
  bounds: [Int],
  dividers: Splitters,
  range: Range,
  depth: Int,
  limit: Int,
  key: fn(T) -> Int,
) {
  require is_divided(records, bounds, dividers, limit, key),
    is_within(records, range.low, range.high, key)
  require range.low < range.high, are_close(range.low, range.high, depth)
  require dividers.keys.has(range.middle())
  claim every k in 0..bounds.size - 1 {
    is_narrow(records[bounds[k]..bounds[k + 1]], depth + 1, key)
  }

  prove depth < deepest and 1 << (deepest - depth) == 2 * (1 << (deepest - (depth + 1)))

  middle = dividers.keys.find(range.middle()) else 0
  prove dividers.keys[middle] == range.middle()
  prove every k in 0..bounds.size - 1 {
    is_narrow(records[bounds[k]..bounds[k + 1]], depth + 1, key)
  } by {
    bucket = records[bounds[k]..bounds[k + 1]]
    if k <= middle {
      prove is_within(bucket, range.low, range.middle(), key)
    } else {
      prove is_within(bucket, range.middle() + 1, range.high, key)
    }
  }
}

proof fn one_key_ascends<T: Exact>(
  records: [T],
  bounds: [Int],
  dividers: Splitters,
  bucket: Size,
  limit: Int,
  key: fn(T) -> Int,
) {
  require is_divided(records, bounds, dividers, limit, key), bucket < bounds.size - 1
  require is_within(records, Int.min_value(), Int.max_value(), key)
  claim dividers.only_key(bucket) is none
    or ascends(records[bounds[bucket]..bounds[bucket + 1]], key)

  prove every at in bounds[bucket]..bounds[bucket + 1] { dividers.holds(bucket, key(records[at])) }
}

// The first `count` buckets make up the start of the output.
proof fn parts_combine<T: Exact>(
  after: [T],
  before: [T],
  parts: [Outcome],
  count: Int,
  bounds: [Int],
  dividers: Splitters,
  start: Int,
  limit: Int,
  key: fn(T) -> Int,
) {
  require is_divided(before, bounds, dividers, limit, key), after.size == before.size
  require parts.size == bounds.size - 1, 0 <= count <= parts.size
  require every k in 0..parts.size {
    is_finished(
      after[bounds[k]..bounds[k + 1]],
      before[bounds[k]..bounds[k + 1]],
      parts[k].buckets,
      start + bounds[k],
      limit,
      key,
    )
  }

  claim is_finished(
    after[..bounds[count]],
    before[..bounds[count]],
    parts[..count].flat_map(part => part.buckets),
    start,
    limit,
    key,
  )
  decreases count

  if count == 0 {
    order.keeps_itself(after[..0], key)
    return
  }

  (middle, end) = (bounds[count - 1], bounds[count])
  parts_combine(after, before, parts, count - 1, bounds, dividers, start, limit, key)
  prove every a in before[..middle] {
    every b in before[middle..end] { key(a) < key(b) }
  } by {
    prove count > 1 and key(a) <= dividers.keys[count - 2] < key(b)
  }

  finished_join(
    after[..middle],
    before[..middle],
    parts[..count - 1].flat_map(part => part.buckets),
    after[middle..end],
    before[middle..end],
    parts[count - 1].buckets,
    start,
    limit,
    key,
  )
  prove identical(after[..end], after[..middle] + after[middle..end])
    and identical(before[..end], before[..middle] + before[middle..end])
  prove parts[..count].flat_map(part => part.buckets)
    == parts[..count - 1].flat_map(part => part.buckets) + parts[count - 1].buckets
}

proof fn finished_join<T: Exact>(
  low: [T],
  old_low: [T],
  low_buckets: [Bucket],
  high: [T],
  old_high: [T],
  high_buckets: [Bucket],
  start: Int,
  limit: Int,
  key: fn(T) -> Int,
) {
  require is_finished(low, old_low, low_buckets, start, limit, key),
    is_finished(high, old_high, high_buckets, start + low.size, limit, key)
  require every a in old_low {
    every b in old_high { key(a) < key(b) }
  }

  claim is_finished(low + high, old_low + old_high, low_buckets + high_buckets, start, limit, key)

  order.keeps_joined(low, old_low, high, old_high, key)
  order.keeps_every_record(low, old_low, key)
  order.keeps_every_record(high, old_high, key)
  prove every a in low {
    every b in high { key(a) < key(b) }
  }

  prove ascends(low + high, key)
  true_join(low, low_buckets, high, high_buckets, start, key)
}

proof fn true_join<T: Exact>(
  low: [T],
  low_buckets: [Bucket],
  high: [T],
  high_buckets: [Bucket],
  start: Int,
  key: fn(T) -> Int,
) {
  require report.are_true(low_buckets, low, start, key),
    report.are_true(high_buckets, high, start + low.size, key)
  require every a in low {
    every b in high { key(a) < key(b) }
  }

  claim report.are_true(low_buckets + high_buckets, low + high, start, key)
}
