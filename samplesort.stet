// A parallel, stable sample sort for fixed-size records, which stays balanced when keys are skewed.
//
//     report = samplesort.sort(edit orders, order => order.customer)

pub module

import ./core/distribution { Settings }
import ./core/report
import ./core/splitting

pub type Bucket = report.Bucket
pub type Report = report.Report

// The most records that a bucket may have, unless all its keys are equal.
pub type Limit = Size where it > 0

// Larger buckets are split whatever the limit is, since each thread needs tables as long as the
// bucket that it's sorting.
pub const default_limit = 1 << 17

// Sorts the records by ascending key, keeping those with equal keys in their order. `key` is called
// several times for each record, so it should be cheap, and it must always give the same answer.
pub fn sort<T: Plain>(
  edit records: [T],
  key: pure fn(T) -> Int,
  limit: Limit = default_limit,
) -> Report {
  tested claim records.is_sorted_by(key)
  tested claim result.buckets.sum(bucket => bucket.size) == records.size
  claim every bucket in result.buckets { bucket.size <= limit or bucket.low == bucket.high }

  splitting.sort(edit records, Settings { limit: min(limit, default_limit) }, key)
}

// Returns a key that sorts as the u64 does. Narrower integers are keys already.
pub fn u64_key(number: u64) -> Int {
  claim result == number + Int.min_value()

  Int.wrap(number -% (1 << 63))
}

// Returns a key that sorts as the float does. The two zeros are equal, and NaNs come last.
pub fn float_key(number: F64) -> Int {
  if number.is_nan() { return Int.max_value() }

  // Without its sign, a float's bits count upward with its size.
  magnitude = Int(number.bits() & ~(u64(1) << 63))
  if number < 0.0 { -magnitude } else { magnitude }
}
