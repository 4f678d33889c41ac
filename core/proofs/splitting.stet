// Why each split narrows its buckets, and why finished buckets make a finished whole.

part of splitting

proof fn halves_are_narrow<T: Exact>(
  records: [T],
  bounds: [Int],
  dividers: Splitters,
  range: Range,
  depth: Int,
  limit: Int,
  key: fn(T) -> Int,
) {
  require is_divided(records, bounds, dividers, limit, key),
    is_within(records, range.low, range.high, key)
  require range.low < range.high, are_close(range.low, range.high, depth)
  require dividers.keys.has(range.middle())
  claim every k in 0..bounds.size - 1 {
    is_narrow(records[bounds[k]..bounds[k + 1]], depth + 1, key)
  }

  middle = dividers.keys.find(range.middle()) else 0

  // The middle is a splitter, so each bucket lies in one half of the range.
  prove every k in 0..bounds.size - 1 {
    is_narrow(records[bounds[k]..bounds[k + 1]], depth + 1, key)
  } by {
    bucket = records[bounds[k]..bounds[k + 1]]
    if k <= middle {
      // A bucket up to the middle's has only keys in the lower half.
      prove is_within(bucket, range.low, range.middle(), key)
    } else {
      // Any later one has only keys in the upper half.
      prove is_within(bucket, range.middle() + 1, range.high, key)
    }
  }
}

proof fn bound_is_cut<T: Exact>(
  records: [T],
  bounds: [Int],
  k: Int,
  dividers: Splitters,
  limit: Int,
  key: fn(T) -> Int,
) {
  require is_divided(records, bounds, dividers, limit, key), 0 <= k < bounds.size - 1
  claim order.is_cut(records, bounds[k], key)

  if k > 0 {
    prove every at in 0..records.size {
      (at < bounds[k]) == (key(records[at]) <= dividers.keys[k - 1])
    }
  }
}

// The first `count` buckets make up the start of the output.
pub proof fn outcomes_combine<T: Exact, K: Plain + Ordered>(
  after: [T],
  before: [T],
  outcomes: [Outcome<K>],
  count: Int,
  bounds: [Int],
  start: Int,
  limit: Int,
  key: fn(T) -> K,
  part_count: Int,
) {
  require are_bounds(bounds),
    bounds[0] == 0,
    bounds[bounds.size - 1] == before.size,
    after.size == before.size
  require outcomes.size == bounds.size - 1, 0 <= count <= outcomes.size
  require every k in 0..outcomes.size { order.is_cut(before, bounds[k], key) }
  require every k in 0..outcomes.size {
    is_finished(
      after[bounds[k]..bounds[k + 1]],
      before[bounds[k]..bounds[k + 1]],
      outcomes[k].buckets,
      start + bounds[k],
      limit,
      key,
      part_count,
    )
  }

  claim is_finished(
    after[..bounds[count]],
    before[..bounds[count]],
    outcomes[..count].flat_map(outcome => outcome.buckets),
    start,
    limit,
    key,
    part_count,
  )
  decreases count

  if count == 0 { return }

  (middle, end) = (bounds[count - 1], bounds[count])
  outcomes_combine(after, before, outcomes, count - 1, bounds, start, limit, key, part_count)
  finished_appended(
    after[..middle],
    before[..middle],
    outcomes[..count - 1].flat_map(outcome => outcome.buckets),
    after[middle..end],
    before[middle..end],
    outcomes[count - 1].buckets,
    start,
    limit,
    key,
    part_count,
  )
}

proof fn finished_appended<T: Exact, K: Plain + Ordered>(
  low: [T],
  old_low: [T],
  low_buckets: [Bucket<K>],
  high: [T],
  old_high: [T],
  high_buckets: [Bucket<K>],
  start: Int,
  limit: Int,
  key: fn(T) -> K,
  part_count: Int,
) {
  require is_finished(low, old_low, low_buckets, start, limit, key, part_count),
    is_finished(high, old_high, high_buckets, start + low.size, limit, key, part_count)
  require order.is_below(old_low, old_high, key)

  claim is_finished(
    low + high,
    old_low + old_high,
    low_buckets + high_buckets,
    start,
    limit,
    key,
    part_count,
  )

  order.sorted_appended(low, old_low, high, old_high, key)

  // The low half's keys are all below the high half's, so no key is in two buckets.
  report.true_appended(low_buckets, low, high_buckets, high, start, key)
}
