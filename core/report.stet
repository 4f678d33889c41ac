// What a sort tells its caller about how the records were divided.

// The sorted records from `start` up to `start + size`, whose keys run from `low` to `high`.
pub data Bucket {
  start: Size,
  size: Size where it > 0,
  low: Int,
  high: Int,
  // How many splits its records went through. Above 1, they were in a bucket that was too large.
  depth: Size,
} where low <= high

// Whether all its keys are equal, so that it needed no sorting.
pub fn Bucket.has_one_key(self) -> Bool { @low == @high }

pub data Report {
  // They're in order, they cover all the records, and no key is in two of them.
  buckets: List<Bucket>,
  // The size limit that was applied.
  limit: Size,
  // How many buckets were over the limit, and were split again.
  resplit_count: Size,
} where every bucket in buckets { bucket.size <= limit or bucket.has_one_key() }
