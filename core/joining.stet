// Joins a report's small buckets to their neighbors, in one pass.

import ./report { Bucket }

pub fn join_small<K: Plain + Ordered>(
  buckets: [Bucket<K>],
  min_size: Int,
  limit: Size,
) -> List<Bucket<K>> {
  var joined = List<Bucket<K>>()
  for next in buckets {
    if joined.last() is some(last) and last.size < min_size and last.size + next.size <= limit {
      joined[joined.size - 1] = both(last, next)
    } else {
      join_last_backward(edit joined, min_size, limit)
      joined.push(next)
    }
  }

  join_last_backward(edit joined, min_size, limit)
  joined
}

// Joins the last bucket to the one before, if it's small and there's room. Once is enough: had the
// one before been small and had room, it would have joined this one already.
fn join_last_backward<K: Plain + Ordered>(
  edit joined: List<Bucket<K>>,
  min_size: Int,
  limit: Size,
) {
  if joined.size < 2 { return }
  (before, last) = (joined[joined.size - 2], joined[joined.size - 1])
  if last.size < min_size and before.size + last.size <= limit {
    _ = joined.pop()
    joined[joined.size - 1] = both(before, last)
  }
}

fn both<K: Plain + Ordered>(first: Bucket<K>, second: Bucket<K>) -> Bucket<K> {
  Bucket {
    start: first.start,
    size: first.size + second.size,
    low: first.low,
    high: second.high,
    depth: max(first.depth, second.depth),
  }
}
