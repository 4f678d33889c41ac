// Why joining two buckets at a time keeps a report true.

part of report

proof fn takes_next<K: Plain + Ordered>(joined: [Bucket<K>], buckets: [Bucket<K>], at: Int) {
  require 0 <= at < buckets.size
  claim if are_in_line(buckets) and is_coarser(joined, buckets[..at]) {
    is_coarser(joined + [buckets[at]], buckets[..at + 1])
  }
}

// Whether `joined` is `apart` with its last two buckets made one.
spec fn has_last_two_joined<K: Plain + Ordered>(joined: [Bucket<K>], apart: [Bucket<K>]) -> Bool {
  if joined.size == 0 or apart.size != joined.size + 1 { return false }
  at = joined.size - 1
  (whole, first, second) = (joined[at], apart[at], apart[at + 1])
  joined[..at] == apart[..at]
    and whole.start == first.start
    and whole.size == first.size + second.size
    and whole.low == first.low
    and whole.high == second.high
    and whole.depth == max(first.depth, second.depth)
}

proof fn joins_last_two<K: Plain + Ordered>(
  joined: [Bucket<K>],
  apart: [Bucket<K>],
  buckets: [Bucket<K>],
) {
  require joined == apart or has_last_two_joined(joined, apart)
  claim if is_coarser(apart, buckets) { is_coarser(joined, buckets) }

  if joined == apart or not is_coarser(apart, buckets) { return }
  at = joined.size - 1

  // The last two lie in the bucket that they became, and the others are as they were.
  prove every k, bucket in apart { holds(joined[min(k, at)], bucket) }
  prove apart == apart[..at] + [apart[at], apart[at + 1]]
  prove joined == apart[..at] + [joined[at]]
}

proof fn stays_true<K: Plain + Ordered>(joined: [Bucket<K>], buckets: [Bucket<K>], keys: [K]) {
  require if are_in_line(buckets) { is_coarser(joined, buckets) }
  claim if are_true(buckets, keys, 0, key => key) { are_true(joined, keys, 0, key => key) }

  unfold is_coarser(joined, buckets)
}
