// Sorts by a key of several parts. The records are sorted by one part, and then each bucket is
// finished on its own: one within the limit has its ties sorted, and a larger one, whose records
// all agree in that part, is split on a later part.
//
// Only the large buckets are divided further, so the report stays small however many ties there
// are.

part proofs/refining

import parallel

import ./distribution { Settings }
import ./order { are_bounds, is_cut }
import ./parts { Part, agree, ascend_in }
import ./report { Bucket, Report }
import ./splitting { Outcome, Nesting, deepest, is_finished }
import ./ties

pub fn sort<T: Plain, n>(
  edit records: [T],
  settings: Settings,
  key: pure fn(T) -> [Int; n],
) -> Report<[Int; n]> {
  require 0 < n <= parts.max_count
  claim is_finished(records, old records, result.buckets, 0, settings.limit, key, n)
  claim result.limit == settings.limit

  // If all the keys are equal, any part will do.
  part = parts.first_differing(records, 0, key) else 0
  outcome = split(edit records, part, Nesting { start: 0, depth: 0 }, settings, key) catch _ {
    parts.too_deep()
  }

  // allow(slow-guard): it checks the size limit once for each bucket, and not for each record.
  Report { buckets: outcome.buckets, limit: settings.limit, resplit_count: outcome.split_count - 1 }
}

// Sorts records that agree in the parts before `part`.
fn split<T: Plain, n>(
  edit records: [T],
  part: Part<n>,
  nesting: Nesting,
  settings: Settings,
  key: pure fn(T) -> [Int; n],
) -> Outcome<[Int; n]> {
  proved require agree(records, part, key), nesting.depth <= deepest * part
  claim if succeeds {
    is_finished(records, old records, result.buckets, nesting.start, settings.limit, key, n)
  }

  max_depth parts.max_count

  coarse = parts.sort_by_one(edit records, part, settings, key)
  bounds = coarse.buckets.map(bucket => Int(bucket.start)) + [records.size]
  spec divided = records
  proof buckets_stand_alone(records, coarse.buckets, bounds, part, settings.limit, key)

  // The spare array has been freed by now, so those of the later parts don't add to it.
  // allow(deep-input): there is one level for each part of the key.
  outcomes = finish_buckets(edit records, bounds, coarse.buckets, part, nesting, settings, key)
  var whole = splitting.combined(outcomes)
  whole.split_count += coarse.resplit_count
  proof splitting.outcomes_combine(
    records, divided, outcomes, outcomes.size, bounds, nesting.start, settings.limit, key, n,
  )
  prove is_finished(records, divided, whole.buckets, nesting.start, settings.limit, key, n)
  proof unfold is_finished(records, divided, whole.buckets, nesting.start, settings.limit, key, n)
  proof order.keeps_twice(records, divided, old records, key)
  whole
}

// Whether a bucket is in order of `part`, and is within the limit unless it agrees in that too.
spec fn ascends_and_is_small_or_tied<T: Exact, n>(
  bucket: [T],
  part: Int,
  limit: Int,
  key: fn(T) -> [Int; n],
) -> Bool {
  opaque
  bucket.size > 0
    and ascend_in(bucket, part, key)
    and (bucket.size <= limit or agree(bucket, part + 1, key))
}

fn finish_buckets<T: Plain, n>(
  edit records: [T],
  bounds: [Int],
  coarse: [Bucket],
  part: Part<n>,
  nesting: Nesting,
  settings: Settings,
  key: pure fn(T) -> [Int; n],
) -> List<Outcome<[Int; n]>> {
  require bounds.size == coarse.size + 1
  proved require are_bounds(bounds), bounds[coarse.size] <= records.size
  proved require every bucket in coarse { nesting.depth + bucket.depth <= deepest * (part + 1) }
  proved require every k in 0..coarse.size {
    ascends_and_is_small_or_tied(records[bounds[k]..bounds[k + 1]], part, settings.limit, key)
  }

  claim result.size == coarse.size
  claim every k in 0..result.size {
    is_finished(
      records[bounds[k]..bounds[k + 1]],
      (old records)[bounds[k]..bounds[k + 1]],
      result[k].buckets,
      nesting.start + bounds[k],
      settings.limit,
      key,
      n,
    )
  }

  parallel.map_parts(edit records, bounds, (number, edit bucket) => {
    inner = Nesting {
      start: nesting.start + bounds[number],
      depth: nesting.depth + coarse[number].depth,
    }

    finish_bucket(edit bucket, part, inner, settings, key)
  })
}

// Finishes one of the buckets that a sort by `part` has made.
fn finish_bucket<T: Plain, n>(
  edit bucket: [T],
  part: Part<n>,
  nesting: Nesting,
  settings: Settings,
  key: pure fn(T) -> [Int; n],
) -> Outcome<[Int; n]> {
  proved require ascends_and_is_small_or_tied(bucket, part, settings.limit, key),
    nesting.depth <= deepest * (part + 1)
  claim is_finished(bucket, old bucket, result.buckets, nesting.start, settings.limit, key, n)

  if bucket.size <= settings.limit {
    ties.sort(edit bucket, part, settings, key)
  } else if parts.first_differing(bucket, part + 1, key) is some(later) {
    return split(edit bucket, later, nesting, settings, key) catch _ { parts.too_deep() }
  }

  Outcome { buckets: [nesting.bucket(bucket.size, key(bucket[0]), key(bucket[bucket.size - 1]))] }
}
