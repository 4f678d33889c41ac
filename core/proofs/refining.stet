// Why the buckets of a sort by one part can be finished separately.

part of refining

proof fn buckets_stand_alone<T: Exact, n>(
  records: [T],
  buckets: [Bucket],
  bounds: [Int],
  part: Part<n>,
  limit: Int,
  key: fn(T) -> [Int; n],
) {
  require ascend_in(records, part, key),
    report.are_true(buckets, records, 0, record => key(record)[part])
  require every bucket in buckets { bucket.size <= limit or bucket.low == bucket.high }
  require bounds.size == buckets.size + 1, bounds[buckets.size] == records.size
  require every k, bucket in buckets { bounds[k] == bucket.start }
  claim are_bounds(bounds) and bounds[0] == 0
  claim every k in 0..buckets.size { is_cut(records, bounds[k], key) }
  claim every k in 0..buckets.size {
    ascends_and_is_small_or_tied(records[bounds[k]..bounds[k + 1]], part, limit, key)
  }

  prove every k, bucket in buckets { bounds[k + 1] == bounds[k] + bucket.size }
  prove bounds[0] == 0

  bounds_rise(bounds)
  prove every k in 0..buckets.size { is_cut(records, bounds[k], key) } by {
    parts.change_is_cut(records, bounds[k], part, key)
  }

  prove every k in 0..buckets.size {
    ascends_and_is_small_or_tied(records[bounds[k]..bounds[k + 1]], part, limit, key)
  } by {
    bucket_is_small_or_tied(records, bounds[k], bounds[k + 1], part, limit, key)
  }
}

proof fn bounds_rise(bounds: [Int]) {
  require bounds.size > 0,
    bounds[0] == 0,
    every k in 0..bounds.size - 1 { bounds[k] <= bounds[k + 1] }
  claim are_bounds(bounds)
}

proof fn bucket_is_small_or_tied<T: Exact, n>(
  records: [T],
  start: Int,
  end: Int,
  part: Part<n>,
  limit: Int,
  key: fn(T) -> [Int; n],
) {
  require ascend_in(records, part, key), 0 <= start < end <= records.size
  require end - start <= limit or key(records[start])[part] == key(records[end - 1])[part]
  claim ascends_and_is_small_or_tied(records[start..end], part, limit, key)
}
