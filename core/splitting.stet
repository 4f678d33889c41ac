// Splits records into buckets, sorts those that are small enough, and splits the others again.
//
// Nothing here asks how many threads there are. The work is divided by the records alone, so the
// result is the same on any number.

import parallel

import ./keys { Range }
import ./radix
import ./report { Bucket, Report }
import ./spare
import ./splitters { Splitters }
import ./stripes { Dominant, Layout, Routes }

// A bucket of this size and its scratch space fit in one core's cache, if the records are small.
const preferred_bucket_size = 1 << 15

// With more, the buckets' buffers would be too large for one core's cache.
const max_bucket_count = 4096

// Enough to share among threads, unless that would make them too long for 32-bit addresses.
const stripe_count = 32
const max_stripe_size = 1 << 28

const page_size = 1024
const max_block_size = 32

// A smaller input is quicker to copy, since it stays in the cache.
const min_size_in_place = 1 << 21

// Setting a key's records aside pays if it has at least one record in this many.
const dominant_one_in = 8

// Where some records are in the whole input, and how many splits they've been through.
type Place { start: Size, depth: Size }

type Outcome { buckets: List<Bucket> = [], split_count: Size = 0 }

pub fn sort<T: Plain>(edit records: [T], limit: Size, key: pure fn(T) -> Int) -> Report {
  require limit > 0

  place = Place { start: 0, depth: 0 }
  if records.is_empty() { return Report { buckets: [], limit, resplit_count: 0 } }
  if records.size <= limit {
    radix.sort_in_place(edit records, key)
    range = range_of_sorted(records, key)
    return Report { buckets: [place.bucket(records.size, range)], limit, resplit_count: 0 }
  }

  outcome = split(edit records, none, place, limit, key)

  // allow(slow-guard): it checks the size limit once for each bucket, and not for each record.
  Report { buckets: outcome.buckets, limit, resplit_count: outcome.split_count - 1 }
}

fn split<T: Plain>(
  edit records: [T],
  extra_splitter: Int?,
  place: Place,
  limit: Size,
  key: pure fn(T) -> Int,
) -> Outcome {
  count = bucket_count(records.size, limit)
  sample = splitters.sample_keys(records, count, key)
  var dividers = splitters.choose(sample, count)
  if extra_splitter is some(extra) { dividers.add(extra) }
  (bounds, ranges) = distribute_and_sort(edit records, dividers, sample, limit, key)

  // The spare array has been freed by now, so those of the next splits don't add to it.
  parts = parallel.map_parts(edit records, bounds, (number, edit bucket) => {
    range = ranges[number] else return Outcome {}
    inner = Place { start: place.start + bounds[number], depth: place.depth + 1 }
    if not must_split(bucket.size, range, limit) {
      return Outcome { buckets: [inner.bucket(bucket.size, range)] }
    }

    // A sample may be unlucky, or the input may be made to fool it. Cutting the range in half as
    // well means that no record is split more than 65 times, whatever the sample was.
    // allow(may-not-terminate): each level halves a range of at most 2^64 keys.
    split(edit bucket, range.middle(), inner, limit, key)
  })

  var whole = Outcome { split_count: 1 }
  for part in parts {
    whole.buckets.extend(part.buckets)
    whole.split_count += part.split_count
  }

  whole
}

// Moves each record to its bucket, and sorts the buckets that are within the limit while they're
// still in the cache. Returns the buckets' bounds, and the range of each one that isn't empty.
fn distribute_and_sort<T: Plain>(
  edit records: [T],
  dividers: Splitters,
  sample: [Int],
  limit: Size,
  key: pure fn(T) -> Int,
) -> (List<Int>, List<Range?>) {
  layout = layout_for(records.size, dividers.bucket_count())
  routes = routes_for(dividers, sample, if layout.is_in_place { spare.wave_count } else { 1 })
  scattered = spare.scatter(edit records, routes, layout, key)
  bounds = copy scattered.bounds
  var ranges = scattered.drain(edit records, (number, pieces, edit bucket) => {
    if dividers.only_key(number) is some(only) {
      spare.join(pieces, edit bucket)
      return Range { low: only, high: only }
    }

    if bucket.size > limit {
      spare.join(pieces, edit bucket)
      return keys.range_of(bucket, key)
    }

    range = dividers.between(number) else keys.range_of_pieces(pieces, key)
    radix.sort(pieces, edit bucket, range, key)
    range_of_sorted(bucket, key)
  })

  if routes.dominant is some(dominant) {
    ranges[dominant.bucket] = Range { low: dominant.key, high: dominant.key }
  }

  (bounds, ranges)
}

// Picks the dominant key, and puts the other buckets in about `group_count` groups of equal size.
fn routes_for(dividers: Splitters, sample: [Int], group_count: Size) -> Routes {
  shares = dividers.shares(sample)
  var dominant: Dominant? = none, largest = sample.size / dominant_one_in
  for bucket, share in shares {
    if share > largest and bucket < dividers.keys.size and dividers.only_key(bucket) is some(key) {
      (dominant, largest) = (Dominant { key, bucket }, share)
    }
  }

  var groups = List<Size>(), group = 0, filled = 0
  for bucket, share in shares {
    is_at_dominant = bucket == dominant?.bucket or bucket - 1 == dominant?.bucket
    if bucket > 0 and (is_at_dominant or (filled + share) * group_count > sample.size) {
      (group, filled) = (group + 1, 0)
    }

    groups.push(group)
    filled += share
  }

  Routes.new(dividers.keys, dominant, groups)
}

fn range_of_sorted<T: Plain>(records: [T], key: pure fn(T) -> Int) -> Range {
  require records.size > 0

  Range { low: key(records[0]), high: key(records[records.size - 1]) }
}

fn must_split(size: Size, range: Range, limit: Size) -> Bool {
  size > limit and range.low < range.high
}

// Buckets vary around the size that's aimed for, so that's at most half of the limit.
fn bucket_count(record_count: Size, limit: Size) -> Size {
  require limit > 0

  min(record_count.ceil_div(min(limit.ceil_div(2), preferred_bucket_size)), max_bucket_count)
}

fn layout_for(record_count: Size, buckets: Size) -> Layout {
  stripe_size =
    min(max(record_count.ceil_div(stripe_count), 4 * buckets), max_stripe_size).round_up(page_size)

  // Each stripe ends with a part-filled block for each bucket, which mustn't add up to much.
  block_bits = max((min(stripe_size, record_count) / buckets / 4).bit_width() - 1, 0)
  Layout {
    stripe_size,
    page_size,
    block_size: min(1 << block_bits, max_block_size),
    is_in_place: record_count >= min_size_in_place,
  }
}

fn Place.bucket(self, size: Size, range: Range) -> Bucket {
  Bucket { start: @start, size, low: range.low, high: range.high, depth: @depth }
}
