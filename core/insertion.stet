// A stable insertion sort, for a few records with keys of any ordered type.

import ./order { ascends, keeps }

// Up to this many records, an insertion sort is quicker than counting.
pub const limit = 24

pub inline fn sort<T: Plain, K: Plain + Ordered>(edit records: [T], key: pure fn(T) -> K) {
  claim ascends(records, key) and keeps(records, old records, key)

  for next in 0..records.size {
    // The records before `next` are sorted, and equal keys haven't crossed.
    invariant ascends(records[..next], key) and keeps(records, old records, key)

    _ = insert(edit records, next, key)
  }
}

// Moves the record at `next` back past those with higher keys, and returns its new place.
internal inline fn insert<T: Plain, K: Plain + Ordered>(
  edit records: [T],
  next: Size,
  key: pure fn(T) -> K,
) -> Size {
  require next < records.size
  proved require ascends(records[..next], key)
  claim ascends(records[..next + 1], key) and keeps(records, old records, key)
  claim result <= next and identical(records[result], (old records)[next])
  claim every i in result..next { key((old records)[i]) > key((old records)[next]) }
  claim every i in 0..records.size {
    i == result or identical(records[i], (old records)[if result < i <= next { i - 1 } else { i }])
  }

  record = records[next]
  var at = next
  while at > 0 and key(records[at - 1]) > key(record) {
    // It only passes records with higher keys, which is what makes this stable.
    invariant at <= next and every i in at..next { key((old records)[i]) > key(record) }

    records[at] = records[at - 1]
    at -= 1
  }

  records[at] = record
  proof {
    (front, passed) = ((old records)[..at], (old records)[at..next])
    order.keeps_inserted(front, passed, record, key)
    order.keeps_part(records, old records, 0, next + 1, key)
  }

  at
}
