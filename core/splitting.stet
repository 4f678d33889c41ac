// Splits records into buckets, sorts those that are small enough, and splits the others again.
//
// Nothing here asks how many threads there are. The work is divided by the records alone, so the
// result is the same on any number.

part proofs/splitting

import parallel

import ./distribution { Settings, is_divided }
import ./keys { Range }
import ./order { are_bounds, ascends, is_within, keeps }
import ./report { Bucket, Report }
import ./splitters { Splitters }

// A bucket of this size and its scratch space fit in one core's cache, if the records are small.
const preferred_bucket_size = 1 << 15

// With more, the blocks that a thread is filling wouldn't fit in its cache.
const max_bucket_count = 4096

// The first split is by the sample alone, and each later one halves a range of at most 2^64 keys.
pub const deepest = 65

// Where some records start in the whole input, and how many splits deep they are.
pub data Nesting { start: Size, depth: Size }

// Whether keys from `low` to `high` are as close as a bucket's have to be at this depth.
spec fn are_close(low: Int, high: Int, depth: Int) -> Bool {
  0 < depth <= deepest and high - low < 1 << (deepest - depth)
}

pub data Outcome<K: Plain + Ordered = Int> { buckets: List<Bucket<K>> = [], split_count: Size = 0 }

// Whether `after` is the stable sort of `before`, and the buckets say how it was divided.
pub spec fn is_finished<T: Exact, K: Plain + Ordered>(
  after: [T],
  before: [T],
  buckets: [Bucket<K>],
  start: Int,
  limit: Int,
  key: fn(T) -> K,
  part_count: Int,
) -> Bool {
  opaque
  ascends(after, key)
    and keeps(after, before, key)
    and report.are_true(buckets, after, start, key)
    and every bucket in buckets {
      (bucket.size <= limit or bucket.low == bucket.high) and bucket.depth <= deepest * part_count
    }
}

pub fn sort<T: Plain>(edit records: [T], settings: Settings, key: pure fn(T) -> Int) -> Report {
  claim is_finished(records, old records, result.buckets, 0, settings.limit, key, part_count: 1)
  claim result.limit == settings.limit

  limit = settings.limit
  nesting = Nesting { start: 0, depth: 0 }
  if records.is_empty() { return Report { buckets: [], limit, resplit_count: 0 } }
  if records.size <= limit {
    distribution.sort_whole(edit records, settings, key)
    range = range_of_sorted(records, key)
    return Report {
      buckets: [nesting.bucket(records.size, range.low, range.high)],
      limit,
      resplit_count: 0,
    }
  }

  outcome = split(edit records, none, nesting, settings, key) catch _ { too_deep() }

  // allow(slow-guard): it checks the size limit once for each bucket, and not for each record.
  Report { buckets: outcome.buckets, limit, resplit_count: outcome.split_count - 1 }
}

// `range` is that of the records' keys, unless this is the first split.
fn split<T: Plain>(
  edit records: [T],
  range: Range?,
  nesting: Nesting,
  settings: Settings,
  key: pure fn(T) -> Int,
) -> Outcome {
  proved require nesting.depth < deepest
  proved require if range is some(known) {
    known.low < known.high
      and is_within(records, known.low, known.high, key)
      and are_close(known.low, known.high, nesting.depth)
  } else {
    nesting.depth == 0
  }

  claim if succeeds {
    is_finished(
      records,
      old records,
      result.buckets,
      nesting.start,
      settings.limit,
      key,
      part_count: 1,
    )
  }

  max_depth deepest

  count = bucket_count(records.size, settings.limit)
  sample = splitters.sample_keys(records, count, key)
  var dividers = splitters.choose(sample, count)

  // A sample may be unlucky, or the input may be made to fool it. Cutting the range in half as well
  // limits how often a record is split, whatever the sample was.
  if range is some(known) { dividers.add(known.middle()) }
  bounds = distribution.distribute(edit records, dividers, sample, settings, key)
  spec divided = records

  // Each bucket's keys are above all those before it, so the buckets can be finished separately.
  prove every k in 0..bounds.size - 1 { order.is_cut(divided, bounds[k], key) } by {
    bound_is_cut(divided, bounds, k, dividers, settings.limit, key)
  }

  inner = Nesting { start: nesting.start, depth: nesting.depth + 1 }
  proof if range is some(known) {
    order.keeps_within(records, old records, known.low, known.high, key)
    halves_are_narrow(records, bounds, dividers, known, nesting.depth, settings.limit, key)
  }

  sorted = List.filled_by(
    dividers.bucket_count(),
    k => bounds[k + 1] - bounds[k] <= settings.limit or dividers.only_key(k) is not none,
  )

  // The spare array has been freed by now, so those of the next splits don't add to it.
  // allow(deep-input): the 65 levels come from the width of a key, and their frames are small.
  parts = finish_buckets(edit records, bounds, sorted, inner, settings, key)
  whole = combined(parts)
  proof outcomes_combine(
    records,
    divided,
    parts,
    parts.size,
    bounds,
    nesting.start,
    settings.limit,
    key,
    1,
  )
  proof order.keeps_twice(records, divided, old records, key)
  whole
}

// Whether a bucket is sorted or over the limit, and its keys are as close as its depth demands.
spec fn is_narrow_and_sorted_or_large<T: Exact>(
  bucket: [T],
  is_sorted: Bool,
  depth: Int,
  limit: Int,
  key: fn(T) -> Int,
) -> Bool {
  opaque
  (if is_sorted { ascends(bucket, key) } else { bucket.size > limit })
    and is_narrow(bucket, depth, key)
}

spec fn is_narrow<T: Exact>(records: [T], depth: Int, key: fn(T) -> Int) -> Bool {
  every a in records {
    every b in records { are_close(key(a), key(b), depth) }
  }
}

fn finish_buckets<T: Plain>(
  edit records: [T],
  bounds: [Int],
  sorted: [Bool],
  nesting: Nesting,
  settings: Settings,
  key: pure fn(T) -> Int,
) -> List<Outcome> {
  require bounds.size == sorted.size + 1
  proved require are_bounds(bounds), bounds[sorted.size] <= records.size
  proved require every k in 0..sorted.size {
    is_narrow_and_sorted_or_large(
      records[bounds[k]..bounds[k + 1]],
      sorted[k],
      nesting.depth,
      settings.limit,
      key,
    )
  }

  claim result.size == sorted.size
  claim every k in 0..result.size {
    is_finished(
      records[bounds[k]..bounds[k + 1]],
      (old records)[bounds[k]..bounds[k + 1]],
      result[k].buckets,
      nesting.start + bounds[k],
      settings.limit,
      key,
      part_count: 1,
    )
  }

  parallel.map_parts(edit records, bounds, (number, edit bucket) => {
    prove identical(bucket, (old records)[bounds[number]..bounds[number + 1]])
    finish_bucket(
      edit bucket,
      sorted[number],
      Nesting { start: nesting.start + bounds[number], depth: nesting.depth },
      settings,
      key,
    )
  })
}

// Describes a bucket, or splits it again if it's too large and has more than one key.
fn finish_bucket<T: Plain>(
  edit bucket: [T],
  is_sorted: Bool,
  nesting: Nesting,
  settings: Settings,
  key: pure fn(T) -> Int,
) -> Outcome {
  proved require is_narrow_and_sorted_or_large(
    bucket, is_sorted, nesting.depth, settings.limit, key,
  )
  claim is_finished(
    bucket,
    old bucket,
    result.buckets,
    nesting.start,
    settings.limit,
    key,
    part_count: 1,
  )

  if bucket.is_empty() { return Outcome {} }
  range = if is_sorted { range_of_sorted(bucket, key) } else { keys.range_of(bucket, key) }
  if must_split(bucket.size, range, settings.limit) {
    return split(edit bucket, range, nesting, settings, key) catch _ { too_deep() }
  }

  Outcome { buckets: [nesting.bucket(bucket.size, range.low, range.high)] }
}

// `split` is proved to be called only at depths that its `max_depth` allows.
fn too_deep() -> never { panic("each split halves its range of keys") }

pub fn combined<K: Plain + Ordered>(parts: [Outcome<K>]) -> Outcome<K> {
  claim result.buckets == parts.flat_map(part => part.buckets) and result.split_count > 0

  var whole = Outcome<K> { split_count: 1 }
  for part in parts {
    whole.buckets.extend(part.buckets)
    whole.split_count += part.split_count
  }

  whole
}

fn range_of_sorted<T: Plain>(records: [T], key: pure fn(T) -> Int) -> Range {
  require records.size > 0

  Range { low: key(records[0]), high: key(records[records.size - 1]) }
}

fn must_split(size: Size, range: Range, limit: Size) -> Bool {
  size > limit and range.low < range.high
}

// Buckets vary around the size that's aimed for, so that's at most half of the limit.
fn bucket_count(record_count: Size, limit: Size) -> Size {
  require limit > 0

  min(record_count.ceil_div(min(limit.ceil_div(2), preferred_bucket_size)), max_bucket_count)
}

pub fn Nesting.bucket<K: Plain + Ordered>(self, size: Size, low: K, high: K) -> Bucket<K> {
  Bucket { start: @start, size, low, high, depth: @depth }
}
