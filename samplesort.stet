// A parallel, stable sample sort for fixed-size records, which stays balanced when keys are skewed.
//
//     report = samplesort.sort(edit orders, order => order.customer)
//     report = samplesort.sort_by_parts(edit orders, order => [order.customer, order.time])

pub module

import ./core/distribution { Settings }
import ./core/order
import ./core/refining
import ./core/report
import ./core/splitting

pub type Bucket = report.Bucket<Int>
pub type Report = report.Report<Int>

// The same for a key of `n` parts, where a bucket's `low` and `high` have every part.
pub type PartsBucket<n> = report.Bucket<[Int; n]>
pub type PartsReport<n> = report.Report<[Int; n]>

// The most records that a bucket may have, unless all its keys are equal.
pub type Limit = Int where it > 0

// Larger buckets are split whatever the limit is, since each thread needs tables as long as the
// bucket that it's sorting.
pub const default_limit = 1 << 17

// Sorts the records by ascending key, keeping those with equal keys in their order. `key` is called
// several times for each record, so it should be cheap, and it must always give the same answer.
pub fn sort<T: Plain>(
  edit records: [T],
  key: pure fn(T) -> Int,
  limit: Limit = default_limit,
) -> Report {
  // The records come back in order of their keys, with none lost, repeated or changed.
  claim records.is_sorted_by(key) and is_permutation(records, old records)

  // Records with equal keys stay in the order that they were given.
  claim every wanted: Int {
    identical(
      records.filter(record => key(record) == wanted),
      (old records).filter(record => key(record) == wanted),
    )
  }

  // The buckets cover the records exactly, one after another, and no key is in two of them.
  claim result.buckets.sum(bucket => bucket.size) == records.size
  claim every k, bucket in result.buckets {
    if k == 0 {
      bucket.start == 0
    } else {
      previous = result.buckets[k - 1]
      bucket.start == previous.start + previous.size and previous.high < bucket.low
    }
  }

  // A bucket's `low` and `high` are its real keys.
  claim every bucket in result.buckets {
    bucket.start + bucket.size <= records.size
      and bucket.low == key(records[bucket.start])
      and bucket.high == key(records[bucket.start + bucket.size - 1])
  }

  // It's within the limit unless all its keys are equal.
  claim every bucket in result.buckets {
    bucket.size <= min(limit, default_limit)
      or every record in records[bucket.start..bucket.start + bucket.size] {
        key(record) == bucket.low
      }
  }

  // The report gives the limit that was applied.
  claim result.limit == min(limit, 131_072)

  // However the keys are arranged, no record is split more than 65 times.
  claim every bucket in result.buckets { bucket.depth <= 65 }

  balance = splitting.sort(edit records, Settings { limit: min(limit, default_limit) }, key)
  proof order.keeps_every_record(records, old records, key)
  prove every wanted: Int {
    identical(order.with_key(records, wanted, key), order.with_key(old records, wanted, key))
  }

  balance
}

// Sorts as `sort` does, by a key of up to four parts. The first part decides, then the second where
// the first ties, and so on. Keys are equal only if every part is, and the limit and the report are
// about whole keys.
pub fn sort_by_parts<T: Plain, n>(
  edit records: [T],
  key: pure fn(T) -> [Int; n],
  limit: Limit = default_limit,
) -> PartsReport<n> {
  require 0 < n <= 4

  // The records come back in order of their keys, with none lost, repeated or changed.
  claim records.is_sorted_by(key) and is_permutation(records, old records)

  // Records with equal keys stay in the order that they were given.
  claim every wanted: [Int; n] {
    identical(
      records.filter(record => key(record) == wanted),
      (old records).filter(record => key(record) == wanted),
    )
  }

  // The buckets cover the records exactly, one after another, and no key is in two of them.
  claim result.buckets.sum(bucket => bucket.size) == records.size
  claim every k, bucket in result.buckets {
    if k == 0 {
      bucket.start == 0
    } else {
      previous = result.buckets[k - 1]
      bucket.start == previous.start + previous.size and previous.high < bucket.low
    }
  }

  // A bucket's `low` and `high` are its real keys.
  claim every bucket in result.buckets {
    bucket.start + bucket.size <= records.size
      and bucket.low == key(records[bucket.start])
      and bucket.high == key(records[bucket.start + bucket.size - 1])
  }

  // It's within the limit unless all its keys are equal.
  claim every bucket in result.buckets {
    bucket.size <= min(limit, default_limit)
      or every record in records[bucket.start..bucket.start + bucket.size] {
        key(record) == bucket.low
      }
  }

  // The report gives the limit that was applied.
  claim result.limit == min(limit, 131_072)

  // However the keys are arranged, no record is split more than 65 times for each part.
  claim every bucket in result.buckets { bucket.depth <= 65 * n }

  balance = refining.sort(edit records, Settings { limit: min(limit, default_limit) }, key)
  prove order.ascends(records, key) and report.are_true(balance.buckets, records, 0, key)
  proof order.keeps_every_record(records, old records, key)
  prove every wanted: [Int; n] {
    identical(order.with_key(records, wanted, key), order.with_key(old records, wanted, key))
  } by {
    order.keeps_key(records, old records, wanted, key)
  }

  prove every bucket in balance.buckets {
    every at in bucket.start..bucket.start + bucket.size {
      bucket.low <= key(records[at]) <= bucket.high
    }
  }

  balance
}

// Returns a key that sorts as the u64 does. Narrower integers are keys already.
pub fn u64_key(number: u64) -> Int {
  claim result == number + Int.min_value()

  Int.wrap(number -% (1 << 63))
}

// Returns a key that sorts as the float does. The two zeros are equal, and NaNs come last.
pub fn float_key(number: F64) -> Int {
  if number.is_nan() { return Int.max_value() }

  // Without its sign, a float's bits count upward with its size.
  magnitude = Int(number.bits() & ~(u64(1) << 63))
  if number < 0.0 { -magnitude } else { magnitude }
}

// Floats' keys compare as the floats do. All NaNs share one key, which is above any number's.
claim every a: F64 {
  every b: F64 { (float_key(a) <= float_key(b)) == (a <= b or b.is_nan()) }
}
