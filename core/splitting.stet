// Splits records into buckets, sorts those that are small enough, and splits the others again.
//
// Nothing here asks how many threads there are. The work is divided by the records alone, so the
// result is the same on any number.

import parallel

import ./classifier { Classifier }
import ./keys { Range }
import ./radix
import ./report { Bucket, Report }
import ./spare
import ./splitters { Splitters }

// A bucket of this size and its scratch space fit in one core's cache, if the records are small.
const preferred_bucket_size = 1 << 15

// With more, each bucket's piece of a stripe would be too short to copy quickly.
const max_bucket_count = 4096

// A stripe of several megabytes gets huge pages, which are much quicker to allocate.
const max_stripe_size = 1 << 19

// Smaller inputs get enough stripes to share among threads, as long as the pieces aren't tiny.
const preferred_stripe_count = 32
const min_piece_size = 16

// Where some records are in the whole input, and how many splits they've been through.
type Place { start: Size, depth: Size }

type Outcome { buckets: List<Bucket> = [], split_count: Size = 0 }

pub fn sort<T: Plain>(edit records: [T], limit: Size, key: pure fn(T) -> Int) -> Report {
  require limit > 0

  place = Place { start: 0, depth: 0 }
  if records.is_empty() { return Report { buckets: [], limit, resplit_count: 0 } }
  if records.size <= limit {
    range = sort_bucket(edit records, key)
    return Report { buckets: [place.bucket(records.size, range)], limit, resplit_count: 0 }
  }

  dividers = splitters.choose(records, bucket_count(records.size, limit), key)
  outcome = split(edit records, dividers, place, limit, key)

  // allow(slow-guard): it checks the size limit once for each bucket, and not for each record.
  Report { buckets: outcome.buckets, limit, resplit_count: outcome.split_count - 1 }
}

fn split<T: Plain>(
  edit records: [T],
  dividers: Splitters,
  place: Place,
  limit: Size,
  key: pure fn(T) -> Int,
) -> Outcome {
  (bounds, ranges) = distribute_and_sort(edit records, dividers, limit, key)

  // The spare array has been freed by now, so those of the next splits don't add to it.
  parts = parallel.map_parts(edit records, bounds, (number, edit bucket) => {
    range = ranges[number] else return Outcome {}
    inner = Place { start: place.start + bounds[number], depth: place.depth + 1 }
    if not must_split(bucket.size, range, limit) {
      return Outcome { buckets: [inner.bucket(bucket.size, range)] }
    }

    // A sample may be unlucky, or the input may be made to fool it. Cutting the range in half as
    // well means that no record is split more than 65 times, whatever the sample was.
    var finer = splitters.choose(bucket, bucket_count(bucket.size, limit), key)
    finer.add(range.middle())

    // allow(may-not-terminate): each level halves a range of at most 2^64 keys.
    split(edit bucket, finer, inner, limit, key)
  })

  var whole = Outcome { split_count: 1 }
  for part in parts {
    whole.buckets.extend(part.buckets)
    whole.split_count += part.split_count
  }

  whole
}

// Moves each record to its bucket, and sorts the buckets that are within the limit while they're
// still in the cache. Returns the buckets' bounds, and the range of each one that isn't empty.
fn distribute_and_sort<T: Plain>(
  edit records: [T],
  dividers: Splitters,
  limit: Size,
  key: pure fn(T) -> Int,
) -> (List<Int>, List<Range?>) {
  size = stripe_size(records.size, dividers.bucket_count())
  scattered = spare.scatter(records, Classifier.new(dividers.keys), size, key)
  ranges: List<Range?> = parallel.map_parts(
    edit records,
    scattered.bounds,
    (number, edit bucket) => {
      if bucket.is_empty() { return none }
      scattered.gather(number, edit bucket)
      if dividers.only_key(number) is some(only) { return some(Range { low: only, high: only }) }
      some(
        if bucket.size <= limit {
          sort_bucket(edit bucket, key)
        } else {
          keys.range_of(bucket, key)
        }
      )
    },
  )

  (scattered.bounds, ranges)
}

fn sort_bucket<T: Plain>(edit records: [T], key: pure fn(T) -> Int) -> Range {
  require records.size > 0

  radix.sort(edit records, key)
  Range { low: key(records[0]), high: key(records[records.size - 1]) }
}

fn must_split(size: Size, range: Range, limit: Size) -> Bool {
  size > limit and range.low < range.high
}

// Buckets vary around the size that's aimed for, so that's at most half of the limit.
fn bucket_count(record_count: Size, limit: Size) -> Size {
  require limit > 0

  min(record_count.ceil_div(min(limit.ceil_div(2), preferred_bucket_size)), max_bucket_count)
}

fn stripe_size(record_count: Size, buckets: Size) -> Size {
  min(max(record_count.ceil_div(preferred_stripe_count), buckets * min_piece_size), max_stripe_size)
}

fn Place.bucket(self, size: Size, range: Range) -> Bucket {
  Bucket { start: @start, size, low: range.low, high: range.high, depth: @depth }
}
