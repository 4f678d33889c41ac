// Joins a report's small buckets to their neighbors, in one pass.

part proofs/joining

import ./report { Bucket, are_in_line, are_true, holds }

// Whether `joined` is `buckets` with some of the boundaries between them taken away.
pub spec fn is_coarser<K: Plain + Ordered>(joined: [Bucket<K>], buckets: [Bucket<K>]) -> Bool {
  opaque
  if joined.size == 0 or buckets.size == 0 { return joined.size == buckets.size }
  (last, last_part) = (joined[joined.size - 1], buckets[buckets.size - 1])
  are_in_line(joined)
    and joined.sum(bucket => bucket.size) == buckets.sum(bucket => bucket.size)
    and joined[0].start == buckets[0].start
    and last.start + last.size == last_part.start + last_part.size
    and last.high == last_part.high
    and (every part in buckets {
      any bucket in joined { holds(bucket, part) }
    })
    and every bucket in joined {
      (any part in buckets { part.start == bucket.start and part.low == bucket.low })
        and any part in buckets {
          part.start + part.size == bucket.start + bucket.size and part.high == bucket.high
        }
    }
}

// Whether no two neighbors are left to join.
pub spec fn are_settled<K: Plain + Ordered>(
  buckets: [Bucket<K>],
  min_size: Int,
  limit: Int,
) -> Bool {
  every k in 1..buckets.size {
    min(buckets[k - 1].size, buckets[k].size) >= min_size
      or buckets[k - 1].size + buckets[k].size > limit
  }
}

// The same, except that the last bucket may still have to join the one before.
spec fn are_settled_but_last<K: Plain + Ordered>(
  buckets: [Bucket<K>],
  min_size: Int,
  limit: Int,
) -> Bool {
  every k in 1..buckets.size {
    (buckets[k - 1].size >= min_size and (buckets[k].size >= min_size or k == buckets.size - 1))
      or buckets[k - 1].size + buckets[k].size > limit
  }
}

pub fn join_small<K: Plain + Ordered>(
  buckets: [Bucket<K>],
  min_size: Int,
  limit: Size,
) -> List<Bucket<K>> {
  claim if are_in_line(buckets) { is_coarser(result, buckets) }
  claim every bucket in result { bucket.size <= limit or buckets.has(bucket) }
  claim are_settled(result, min_size, limit)
  claim if every bucket in buckets { bucket.size >= min_size } { result == buckets }

  var joined = List<Bucket<K>>()
  for at, next in buckets {
    invariant if are_in_line(buckets) { is_coarser(joined, buckets[..at]) }
    invariant are_settled_but_last(joined, min_size, limit)
    invariant if every bucket in buckets { bucket.size >= min_size } { joined == buckets[..at] }

    if joined.last() is some(last) and last.size < min_size and last.size + next.size <= limit {
      spec apart = joined + [next]
      proof takes_next(joined, buckets, at)
      joined[joined.size - 1] = both(last, next)
      proof joins_last_two(joined, apart, buckets[..at + 1])
    } else {
      spec apart = joined
      join_last_backward(edit joined, min_size, limit)
      proof joins_last_two(joined, apart, buckets[..at])
      proof takes_next(joined, buckets, at)
      joined.push(next)
    }
  }

  join_last_backward(edit joined, min_size, limit)
  joined
}

// Joins the last bucket to the one before, if it's small and there's room. Once is enough: had the
// one before been small and had room, it would have joined this one already.
fn join_last_backward<K: Plain + Ordered>(
  edit joined: List<Bucket<K>>,
  min_size: Int,
  limit: Size,
) {
  if joined.size < 2 { return }
  (before, last) = (joined[joined.size - 2], joined[joined.size - 1])
  if last.size < min_size and before.size + last.size <= limit {
    _ = joined.pop()
    joined[joined.size - 1] = both(before, last)
  }
}

fn both<K: Plain + Ordered>(first: Bucket<K>, second: Bucket<K>) -> Bucket<K> {
  Bucket {
    start: first.start,
    size: first.size + second.size,
    low: first.low,
    high: second.high,
    depth: max(first.depth, second.depth),
  }
}
