// Sorts by a key of several parts. The records are sorted by one part, and then each bucket is
// finished on its own: one within the limit has its ties sorted, and a larger one, whose records
// all agree in that part, is split on a later part.
//
// Only the large buckets are divided further, so the report stays small however many ties there
// are.

import parallel

import ./distribution { Settings }
import ./parts { Part }
import ./report { Report }
import ./splitting { Outcome, Place }
import ./ties

pub fn sort<T: Plain, n>(
  edit records: [T],
  settings: Settings,
  key: pure fn(T) -> [Int; n],
) -> Report<[Int; n]> {
  require n > 0

  // If all the keys are equal, any part will do.
  part = parts.first_differing(records, 0, key) else 0
  outcome = split(edit records, part, Place { start: 0, depth: 0 }, settings, key)
  Report { buckets: outcome.buckets, limit: settings.limit, resplit_count: outcome.split_count - 1 }
}

// Sorts records that agree in the parts before `part`.
fn split<T: Plain, n>(
  edit records: [T],
  part: Part<n>,
  place: Place,
  settings: Settings,
  key: pure fn(T) -> [Int; n],
) -> Outcome<[Int; n]> {
  coarse = parts.sort_by_one(edit records, part, settings, key)
  bounds = coarse.buckets.map(bucket => Int(bucket.start)) + [records.size]
  outcomes = parallel.map_parts(edit records, bounds, (number, edit bucket) => {
    inner = Place {
      start: place.start + bounds[number],
      depth: place.depth + coarse.buckets[number].depth,
    }

    finish_bucket(edit bucket, part, inner, settings, key)
  })

  var whole = splitting.combined(outcomes)
  whole.split_count += coarse.resplit_count
  whole
}

// Finishes one of the buckets that a sort by `part` has made.
fn finish_bucket<T: Plain, n>(
  edit bucket: [T],
  part: Part<n>,
  place: Place,
  settings: Settings,
  key: pure fn(T) -> [Int; n],
) -> Outcome<[Int; n]> {
  if bucket.size <= settings.limit {
    ties.sort(edit bucket, part, settings, key)
  } else if parts.first_differing(bucket, part + 1, key) is some(later) {
    return split(edit bucket, later, place, settings, key)
  }

  Outcome { buckets: [place.bucket(bucket.size, key(bucket[0]), key(bucket[bucket.size - 1]))] }
}
