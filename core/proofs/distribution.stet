// Why buckets that each have their own records make up the whole input.

part of distribution

spec fn are_filled<T: Exact>(
  records: [T],
  input: [T],
  bounds: [Int],
  dividers: Splitters,
  limit: Int,
  key: fn(T) -> Int,
) -> Bool {
  bounds.size == dividers.keys.size + 2
    and are_bounds(bounds)
    and bounds[0] == 0
    and bounds[bounds.size - 1] == records.size
    and every bucket in 0..bounds.size - 1 {
      filling.is_filled(
        records[bounds[bucket]..bounds[bucket + 1]],
        dividers.members(input, bucket, key),
        limit,
        key,
      )
    }
}

proof fn filled_buckets_divide<T: Exact>(
  records: [T],
  input: [T],
  bounds: [Int],
  dividers: Splitters,
  limit: Int,
  key: fn(T) -> Int,
) {
  require are_filled(records, input, bounds, dividers, limit, key), input.size == records.size
  require order.is_within(input, Int.min_value(), Int.max_value(), key)
  claim is_divided(records, bounds, dividers, limit, key) and keeps(records, input, key)

  prove every at in 0..records.size { dividers.holds(bucket_at(bounds, at), key(records[at])) } by {
    bucket = bucket_at(bounds, at)
    part = records[bounds[bucket]..bounds[bucket + 1]]
    order.keeps_every_record(part, dividers.members(input, bucket, key), key)
  }

  prove every record in records + input {
    identical(order.with_key(records, key(record), key), order.with_key(input, key(record), key))
  } by {
    first_buckets_have_key(
      records,
      input,
      bounds,
      dividers,
      limit,
      bounds.size - 1,
      key(record),
      key,
    )
  }
}

// The bucket that a place in the output is in.
spec fn bucket_at(bounds: [Int], at: Int) -> Int {
  opaque

  claim if bounds.size > 0 and bounds[0] <= at < bounds[bounds.size - 1] {
    0 <= result < bounds.size - 1 and bounds[result] <= at < bounds[result + 1]
  }

  decreases bounds.size

  if bounds.size < 2 { return 0 }
  if bounds[bounds.size - 2] <= at {
    bounds.size - 2
  } else {
    bucket_at(bounds[..bounds.size - 1], at)
  }
}

// The first `count` buckets have either all of a key's records, or none.
proof fn first_buckets_have_key<T: Exact>(
  records: [T],
  input: [T],
  bounds: [Int],
  dividers: Splitters,
  limit: Int,
  count: Int,
  wanted: Int,
  key: fn(T) -> Int,
) {
  require are_filled(records, input, bounds, dividers, limit, key), 0 <= count < bounds.size
  require Int.min_value() <= wanted <= Int.max_value()

  spec found = order.with_key(records[..bounds[count]], wanted, key)
  claim if count > dividers.keys.size or (count > 0 and wanted <= dividers.keys[count - 1]) {
    identical(found, order.with_key(input, wanted, key))
  } else {
    found.size == 0
  }

  decreases count

  if count > 0 {
    (start, end) = (bounds[count - 1], bounds[count])
    first_buckets_have_key(records, input, bounds, dividers, limit, count - 1, wanted, key)
    order.keeps_key(records[start..end], dividers.members(input, count - 1, key), wanted, key)
    members_with_key(input, dividers, count - 1, wanted, key)
  }
}

proof fn members_with_key<T: Exact>(
  input: [T],
  dividers: Splitters,
  bucket: Int,
  wanted: Int,
  key: fn(T) -> Int,
) {
  spec found = order.with_key(dividers.members(input, bucket, key), wanted, key)
  claim if dividers.holds(bucket, wanted) {
    identical(found, order.with_key(input, wanted, key))
  } else {
    found.size == 0
  }

  decreases input.size

  if input.size > 0 {
    members_with_key(input[..input.size - 1], dividers, bucket, wanted, key)
  }
}

proof fn bins_add_up<T: Exact>(
  records: [T],
  bounds: [Int],
  dividers: Splitters,
  bin_bounds: [Int],
  bins: Splitters,
  firsts: [Int],
  limit: Int,
  key: fn(T) -> Int,
) {
  require is_divided(records, bin_bounds, bins, limit, key), are_first_bins(firsts, dividers, bins)
  require bounds.size == firsts.size,
    every k in 0..firsts.size { bin_bounds.get(firsts[k]) == bounds[k] }
  claim is_divided(records, bounds, dividers, limit, key)
}

// Neighboring buckets that are each sorted are sorted as a whole.
pub proof fn bins_ascend<T: Exact>(
  records: [T],
  bounds: [Int],
  bins: Splitters,
  first: Int,
  end: Int,
  limit: Int,
  key: fn(T) -> Int,
) {
  require is_divided(records, bounds, bins, limit, key),
    0 <= first <= end < bounds.size,
    bounds[end] - bounds[first] <= limit
  claim ascends(records[bounds[first]..bounds[end]], key)
  decreases end - first

  if first < end {
    bins_ascend(records, bounds, bins, first, end - 1, limit, key)
  }
}
