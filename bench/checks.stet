// Checks a benchmark's output exactly, for any kind of record and key. It takes only the report's
// type from the package, and must call none of its code.

import parallel

import ../core/report { Report }
import ./shapes { scrambled }

// Whether each record is one of the input's, and comes strictly after the one before it. No record
// can then be there twice, so with as many as the input had, none is missing. A record's id is its
// place in the input, and `record_at` makes the input's record from that.
pub fn is_right<T: Plain + Equal, K: Plain + Ordered>(
  records: [T],
  key: pure fn(T) -> K,
  id_of: pure fn(T) -> Int,
  record_at: pure fn(Int) -> T,
) -> Bool {
  parallel.fold(
    records.size,
    64,
    true,
    (edit is_good, at) => {
      record = records[at]
      id = id_of(record)
      is_in_order = at == 0 or (key(records[at - 1]), id_of(records[at - 1])) < (key(record), id)
      is_original = 0 <= id < records.size and record == record_at(id)
      is_good = is_good and is_in_order and is_original
    },
    (edit is_good, take later) => { is_good = is_good and later },
  )
}

// Whether the buckets cover the sorted records, give their real keys, keep to the limit, and have
// no key in common.
pub fn is_true<T: Plain, K: Plain + Ordered>(
  report: Report<K>,
  records: [T],
  limit: Int,
  key: pure fn(T) -> K,
) -> Bool {
  var at = 0
  for bucket in report.buckets {
    (low, high) = (key(records[at]), key(records[at + bucket.size - 1]))
    if (bucket.start, bucket.low, bucket.high) != (at, low, high) { return false }
    if bucket.size > limit and low != high { return false }
    if at > 0 and key(records[at - 1]) == low { return false }
    at += bucket.size
  }

  at == records.size
}

// Stands for the whole list of buckets, so that runs can be compared. Every bucket's depth has to
// be below `depth_bound`.
pub fn fingerprint<K: Plain + Ordered>(report: Report<K>, depth_bound: Int) -> u64 {
  var hash: u64 = 0
  for bucket in report.buckets {
    hash = hash *% 31 +% scrambled(bucket.start * depth_bound + bucket.depth)
  }

  hash
}
