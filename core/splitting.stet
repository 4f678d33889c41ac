// Splits records into buckets, sorts those that are small enough, and splits the others again.
//
// Nothing here asks how many threads there are. The work is divided by the records alone, so the
// result is the same on any number.

import parallel

import ./distribution { Settings }
import ./keys { Range }
import ./report { Bucket, Report }
import ./splitters

// A bucket of this size and its scratch space fit in one core's cache, if the records are small.
const preferred_bucket_size = 1 << 15

// With more, the blocks that a thread is filling wouldn't fit in its cache.
const max_bucket_count = 4096

// Where some records are in the whole input, and how many splits they've been through.
type Place { start: Size, depth: Size }

type Outcome { buckets: List<Bucket> = [], split_count: Size = 0 }

pub fn sort<T: Plain>(edit records: [T], settings: Settings, key: pure fn(T) -> Int) -> Report {
  limit = settings.limit
  place = Place { start: 0, depth: 0 }
  if records.is_empty() { return Report { buckets: [], limit, resplit_count: 0 } }
  if records.size <= limit {
    distribution.sort_whole(edit records, settings, key)
    range = range_of_sorted(records, key)
    return Report { buckets: [place.bucket(records.size, range)], limit, resplit_count: 0 }
  }

  outcome = split(edit records, none, place, settings, key)

  // allow(slow-guard): it checks the size limit once for each bucket, and not for each record.
  Report { buckets: outcome.buckets, limit, resplit_count: outcome.split_count - 1 }
}

fn split<T: Plain>(
  edit records: [T],
  extra_splitter: Int?,
  place: Place,
  settings: Settings,
  key: pure fn(T) -> Int,
) -> Outcome {
  limit = settings.limit
  count = bucket_count(records.size, limit)
  sample = splitters.sample_keys(records, count, key)
  var dividers = splitters.choose(sample, count)
  if extra_splitter is some(extra) { dividers.add(extra) }
  bounds = distribution.distribute(edit records, dividers, sample, settings, key)

  // The spare array has been freed by now, so those of the next splits don't add to it.
  parts = parallel.map_parts(edit records, bounds, (number, edit bucket) => {
    if bucket.is_empty() { return Outcome {} }
    is_sorted = bucket.size <= limit or dividers.only_key(number) is not none
    range = if is_sorted { range_of_sorted(bucket, key) } else { keys.range_of(bucket, key) }
    inner = Place { start: place.start + bounds[number], depth: place.depth + 1 }
    if not must_split(bucket.size, range, limit) {
      return Outcome { buckets: [inner.bucket(bucket.size, range)] }
    }

    // A sample may be unlucky, or the input may be made to fool it. Cutting the range in half as
    // well means that no record is split more than 65 times, whatever the sample was.
    // allow(may-not-terminate): each level halves a range of at most 2^64 keys.
    split(edit bucket, range.middle(), inner, settings, key)
  })

  var whole = Outcome { split_count: 1 }
  for part in parts {
    whole.buckets.extend(part.buckets)
    whole.split_count += part.split_count
  }

  whole
}

fn range_of_sorted<T: Plain>(records: [T], key: pure fn(T) -> Int) -> Range {
  require records.size > 0

  Range { low: key(records[0]), high: key(records[records.size - 1]) }
}

fn must_split(size: Size, range: Range, limit: Size) -> Bool {
  size > limit and range.low < range.high
}

// Buckets vary around the size that's aimed for, so that's at most half of the limit.
fn bucket_count(record_count: Size, limit: Size) -> Size {
  require limit > 0

  min(record_count.ceil_div(min(limit.ceil_div(2), preferred_bucket_size)), max_bucket_count)
}

fn Place.bucket(self, size: Size, range: Range) -> Bucket {
  Bucket { start: @start, size, low: range.low, high: range.high, depth: @depth }
}
