// Why each split narrows its buckets, and why finished buckets make a finished whole.

part of splitting

proof fn halves_are_narrow<T: Exact>(
  records: [T],
  bounds: [Int],
  dividers: Splitters,
  range: Range,
  depth: Int,
  limit: Int,
  key: fn(T) -> Int,
) {
  require is_divided(records, bounds, dividers, limit, key),
    is_within(records, range.low, range.high, key)
  require range.low < range.high, are_close(range.low, range.high, depth)
  require dividers.keys.has(range.middle())
  claim every k in 0..bounds.size - 1 {
    is_narrow(records[bounds[k]..bounds[k + 1]], depth + 1, key)
  }

  middle = dividers.keys.find(range.middle()) else 0

  // The middle is a splitter, so each bucket lies in one half of the range.
  prove every k in 0..bounds.size - 1 {
    is_narrow(records[bounds[k]..bounds[k + 1]], depth + 1, key)
  } by {
    bucket = records[bounds[k]..bounds[k + 1]]
    if k <= middle {
      prove is_within(bucket, range.low, range.middle(), key)
    } else {
      prove is_within(bucket, range.middle() + 1, range.high, key)
    }
  }
}

// The first `count` buckets make up the start of the output.
proof fn parts_combine<T: Exact>(
  after: [T],
  before: [T],
  parts: [Outcome],
  count: Int,
  bounds: [Int],
  dividers: Splitters,
  start: Int,
  limit: Int,
  key: fn(T) -> Int,
) {
  require is_divided(before, bounds, dividers, limit, key), after.size == before.size
  require parts.size == bounds.size - 1, 0 <= count <= parts.size
  require every k in 0..parts.size {
    is_finished(
      after[bounds[k]..bounds[k + 1]],
      before[bounds[k]..bounds[k + 1]],
      parts[k].buckets,
      start + bounds[k],
      limit,
      key,
      part_count: 1,
    )
  }

  claim is_finished(
    after[..bounds[count]],
    before[..bounds[count]],
    parts[..count].flat_map(part => part.buckets),
    start,
    limit,
    key,
    part_count: 1,
  )
  decreases count

  if count == 0 { return }

  (middle, end) = (bounds[count - 1], bounds[count])
  parts_combine(after, before, parts, count - 1, bounds, dividers, start, limit, key)

  finished_join(
    after[..middle],
    before[..middle],
    parts[..count - 1].flat_map(part => part.buckets),
    after[middle..end],
    before[middle..end],
    parts[count - 1].buckets,
    start,
    limit,
    key,
    part_count: 1,
  )
}

pub proof fn finished_join<T: Exact, K: Plain + Ordered>(
  low: [T],
  old_low: [T],
  low_buckets: [Bucket<K>],
  high: [T],
  old_high: [T],
  high_buckets: [Bucket<K>],
  start: Int,
  limit: Int,
  key: fn(T) -> K,
  part_count: Int,
) {
  require is_finished(low, old_low, low_buckets, start, limit, key, part_count),
    is_finished(high, old_high, high_buckets, start + low.size, limit, key, part_count)
  require order.is_below(old_low, old_high, key)

  claim is_finished(
    low + high,
    old_low + old_high,
    low_buckets + high_buckets,
    start,
    limit,
    key,
    part_count,
  )

  unfold is_finished(low, old_low, low_buckets, start, limit, key, part_count)
  unfold is_finished(high, old_high, high_buckets, start + low.size, limit, key, part_count)
  order.sorted_joined(low, old_low, high, old_high, key)
  report.true_joined(low_buckets, low, high_buckets, high, start, key)
  unfold is_finished(
    low + high,
    old_low + old_high,
    low_buckets + high_buckets,
    start,
    limit,
    key,
    part_count,
  )
}
