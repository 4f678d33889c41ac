// Joins a report's small buckets to their neighbors, in one pass.

part of report

// Returns a report in which each bucket of fewer than `min_size` records has joined the next one,
// or failing that the one before, until it's no longer small. No join takes a bucket over the
// limit, so one that has no room on either side stays small.
pub fn Report.with_small_joined(self, min_size: Int) -> Report<K> {
  // If the old buckets cover some records exactly, in order, and give their real keys, so do the
  // new ones.
  claim every keys: [K] {
    if are_true(@buckets, keys, 0, key => key) { are_true(result.buckets, keys, 0, key => key) }
  }

  // Each old bucket lies whole in a new one.
  claim if are_in_line(@buckets) {
    every part in @buckets {
      any bucket in result.buckets { holds(bucket, part) }
    }
  }

  // Any bucket that's over the limit was there before.
  claim every bucket in result.buckets { bucket.size <= @limit or @buckets.has(bucket) }

  // A bucket stays small only if joining either neighbor would take it over the limit.
  claim every k in 1..result.buckets.size {
    (first, second) = (result.buckets[k - 1], result.buckets[k])
    min(first.size, second.size) >= min_size or first.size + second.size > @limit
  }

  // If no bucket is small, nothing changes.
  claim if every bucket in @buckets { bucket.size >= min_size } { result.buckets == @buckets }
  claim result.limit == @limit and result.resplit_count == @resplit_count

  buckets = join_small(@buckets, min_size, @limit)

  // Each new bucket starts where an old one did and ends where one did, so its keys are real too.
  prove every keys: [K] {
    if are_true(@buckets, keys, 0, key => key) { are_true(buckets, keys, 0, key => key) }
  } by {
    stays_true(buckets, @buckets, keys)
  }

  Report { buckets, limit: @limit, resplit_count: @resplit_count }
}

// Whether each bucket starts where the one before it ends, and has higher keys.
spec fn are_in_line<K: Plain + Ordered>(buckets: [Bucket<K>]) -> Bool {
  every k in 1..buckets.size {
    buckets[k].start == buckets[k - 1].start + buckets[k - 1].size
      and buckets[k - 1].high < buckets[k].low
  }
}

// Whether all of `part`'s records are in `whole`, which is at least as deep.
spec fn holds<K: Plain + Ordered>(whole: Bucket<K>, part: Bucket<K>) -> Bool {
  whole.start <= part.start
    and part.start + part.size <= whole.start + whole.size
    and part.depth <= whole.depth
}

// Whether `joined` is `buckets` with some of the boundaries between them taken away.
spec fn is_coarser<K: Plain + Ordered>(joined: [Bucket<K>], buckets: [Bucket<K>]) -> Bool {
  opaque
  if joined.size == 0 or buckets.size == 0 { return joined.size == buckets.size }
  (last, last_part) = (joined[joined.size - 1], buckets[buckets.size - 1])
  are_in_line(joined)
    and joined.sum(bucket => bucket.size) == buckets.sum(bucket => bucket.size)
    and joined[0].start == buckets[0].start
    and last.start + last.size == last_part.start + last_part.size
    and last.high == last_part.high
    and (every part in buckets {
      any bucket in joined { holds(bucket, part) }
    })
    and every bucket in joined {
      (any part in buckets { part.start == bucket.start and part.low == bucket.low })
        and any part in buckets {
          part.start + part.size == bucket.start + bucket.size and part.high == bucket.high
        }
    }
}

// Whether no two neighbors are left to join.
spec fn are_settled<K: Plain + Ordered>(buckets: [Bucket<K>], min_size: Int, limit: Int) -> Bool {
  every k in 1..buckets.size {
    min(buckets[k - 1].size, buckets[k].size) >= min_size
      or buckets[k - 1].size + buckets[k].size > limit
  }
}

// The same, except that the last bucket may still have to join the one before.
spec fn are_settled_but_last<K: Plain + Ordered>(
  buckets: [Bucket<K>],
  min_size: Int,
  limit: Int,
) -> Bool {
  every k in 1..buckets.size {
    (buckets[k - 1].size >= min_size and (buckets[k].size >= min_size or k == buckets.size - 1))
      or buckets[k - 1].size + buckets[k].size > limit
  }
}

fn join_small<K: Plain + Ordered>(
  buckets: [Bucket<K>],
  min_size: Int,
  limit: Size,
) -> List<Bucket<K>> {
  claim if are_in_line(buckets) { is_coarser(result, buckets) }
  claim every bucket in result { bucket.size <= limit or buckets.has(bucket) }
  claim are_settled(result, min_size, limit)
  claim if every bucket in buckets { bucket.size >= min_size } { result == buckets }

  var joined = List<Bucket<K>>()
  for at, next in buckets {
    invariant if are_in_line(buckets) { is_coarser(joined, buckets[..at]) }
    invariant are_settled_but_last(joined, min_size, limit)
    invariant if every bucket in buckets { bucket.size >= min_size } { joined == buckets[..at] }

    if joined.last() is some(last) and last.size < min_size and last.size + next.size <= limit {
      spec apart = joined + [next]
      proof takes_next(joined, buckets, at)
      joined[joined.size - 1] = both(last, next)
      proof joins_last_two(joined, apart, buckets[..at + 1])
    } else {
      spec apart = joined
      join_last_backward(edit joined, min_size, limit)
      proof joins_last_two(joined, apart, buckets[..at])
      proof takes_next(joined, buckets, at)
      joined.push(next)
    }
  }

  join_last_backward(edit joined, min_size, limit)
  joined
}

// Joins the last bucket to the one before, if it's small and there's room. Once is enough: had the
// one before been small and had room, it would have joined this one already.
fn join_last_backward<K: Plain + Ordered>(
  edit joined: List<Bucket<K>>,
  min_size: Int,
  limit: Size,
) {
  if joined.size < 2 { return }
  (before, last) = (joined[joined.size - 2], joined[joined.size - 1])
  if last.size < min_size and before.size + last.size <= limit {
    _ = joined.pop()
    joined[joined.size - 1] = both(before, last)
  }
}

fn both<K: Plain + Ordered>(first: Bucket<K>, second: Bucket<K>) -> Bucket<K> {
  Bucket {
    start: first.start,
    size: first.size + second.size,
    low: first.low,
    high: second.high,
    depth: max(first.depth, second.depth),
  }
}
