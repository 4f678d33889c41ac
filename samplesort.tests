import sim

import ./test/support/fooling { hidden_from_sample }
import ./test/support/plain { Shape }
import ./test/support/rules { Positive }

// Sorts records with these keys, and checks every rule against the records themselves.
fn checked_sort(keys: [Int], limit: Int) -> Report {
  var records = plain.numbered(keys)
  balance = sort(edit records, record => record.key, limit)
  rules.expect_all(keys, records, balance, limit)
  balance
}

test "any keys are sorted, under any limit" (keys: List<Int>, limit: Positive) {
  _ = checked_sort(keys, limit)
}

test "every shape is sorted, under small limits" (shape: Shape, count: u8, limit: u8, seed: Int) {
  _ = checked_sort(plain.keys(shape, Int(count) * 4, seed), Int(limit) + 1)
}

test "every short list of three keys is sorted" {
  (count, limit) = (each(0..=6), each(1, 2, 3))
  for code in 0..3.pow(count) {
    keys = List.filled_by(count, i => [Int.min_value(), 0, Int.max_value()][code / 3.pow(i) % 3])
    _ = checked_sort(keys, limit)
  }
}

test "an input within the limit is one bucket, and an empty one has none" {
  expect checked_sort([3, 1, 2], 3).buckets
    == [Bucket { start: 0, size: 3, low: 1, high: 3, depth: 0 }]
  expect checked_sort([], 3).buckets == []
}

test "a key with half the data gets its own bucket at the first split" {
  balance = checked_sort(plain.keys(:half_one_key, 20_000, 1), 2000)
  [common] = balance.buckets.filter(bucket => bucket.size > 2000) else { panic("not one bucket") }
  expect common.has_one_key() and common.size > 9500 and common.depth == 1
  expect balance.resplit_count == 0
}

test "a bucket over the limit isn't split again if all its keys are equal" {
  balance = checked_sort(List.filled(1000, 7), 10)
  expect balance.buckets == [Bucket { start: 0, size: 1000, low: 7, high: 7, depth: 1 }]
  expect balance.resplit_count == 0
}

test "one different key is enough to have a large bucket split" {
  var keys = List.filled(1000, 7)
  keys[each(0, 500, 999)] = each(6, 8)
  expect checked_sort(keys, 500).buckets.size == 2
}

test "a bucket that the sample missed is split again" {
  balance = checked_sort(hidden_from_sample(List.filled_by(5000, i => 9000 - i)), 500)
  expect balance.resplit_count >= 1
  expect balance.buckets.all(bucket => (bucket.depth == 1) == (bucket.high == 0))
}

test "each bucket that's split again is counted" {
  // The sample sees only 0, so the keys below it make one large bucket, and those above it another.
  balance = checked_sort(hidden_from_sample(List.filled_by(5000, i => i - 2500)), 500)
  expect balance.resplit_count == 2
  expect balance.buckets.all(bucket => bucket.depth == (if bucket.low == 0 { 1 } else { 2 }))
}

test "equal keys that the sample missed are left as one bucket" {
  balance = checked_sort(hidden_from_sample(List.filled(5000, 9)), 500)
  expect balance.buckets.map(bucket => bucket.low) == [0, 9] and balance.resplit_count == 0
}

// Each split's sample sees only the lowest key that's left, so it sets just a few records apart.
// If the sample alone chose the splitters, this would take over a hundred splits.
test "keys that fool every sample are still split only a few times" {
  (count, limit) = (20_000, 10_000)
  var keys = List.filled_by(count, i => 1000 + i), unsampled = List.filled_by(count, i => i)
  var lowest = 0
  while unsampled.size > limit {
    fooling.next_sample(edit keys, edit unsampled, limit, lowest)
    lowest += 1
  }

  balance = checked_sort(keys, limit)
  expect lowest > 100 and 1 <= balance.resplit_count <= 3
}

test "the worst keys are split 65 times, and the report counts every split" {
  (count, limit) = (10_000, 4000)
  var keys = List.filled(count, Int.min_value()), unsampled = List.filled_by(count, i => i)
  fooling.next_65_samples(edit keys, edit unsampled, limit)

  balance = checked_sort(keys, limit)
  expect balance.buckets.map(bucket => bucket.depth) == [65] + List.filled_by(65, i => 65 - i)
  expect balance.resplit_count == 64
}

test "a limit above the default acts as the default" {
  set_time_limit(120s)
  balance = checked_sort(plain.keys(:uniform, default_limit + 1, 1), 1 << 40)
  expect balance.limit == default_limit and balance.buckets.size > 1
}

test "the highest Int, which a caller may pass for no limit, acts as the default" {
  var numbers: List<Int> = [3, 1, 2]
  limit: Int = each(1 << 57, Int.max_value())
  balance = sort(edit numbers, number => number, limit)
  expect numbers == [1, 2, 3] and balance.limit == 131_072
}

test "the smallest input that's sorted in place keeps every rule" {
  set_time_limit(300s)
  count = Settings { limit: default_limit }.min_size_in_place
  _ = checked_sort(plain.keys(:half_one_key, count, 1), default_limit)
}

// This counts all that's allocated, freed or not, so it's a bound on the peak with any threads.
// Each stripe reserves up to a quarter more for part-filled blocks, and a quarter for part-filled
// pages.
test "an input within the limit takes one spare copy, with some unused room if it's sorted in bins" {
  set_time_limit(120s)
  (count, percent) = each((2000, 110), (16_384, 150))
  var records = plain.widened(plain.keys(each(Shape.all), count, 1))
  used = sim.bytes_allocated(() => _ = sort(edit records, record => record.key))
  expect used * 100 <= count * plain.wide_bytes * percent
}

data Wide { name: [u8; 90], score: u16 }

test "it sorts a part of a list, of any plain type" {
  var rows = List.filled_by(100, i => Wide { name: [u8(i); 90], score: u16(i * 37 % 11) })
  expected = rows[..10] + rows[10..90].sorted_by(row => row.score) + rows[90..]
  _ = sort(edit rows[10..90], row => row.score, limit: 8)
  expect rows == expected
}

test "a key with its bits flipped sorts in descending order, even with the lowest Int" {
  var times = plain.numbered([5, Int.min_value(), 9, 5, -1, 9])
  balance = sort(edit times, time => ~time.key)
  expect times.map(time => time.id) == [2, 5, 0, 3, 4, 1]
  expect balance.buckets
    == [Bucket { start: 0, size: 6, low: -10, high: Int.max_value(), depth: 0 }]
}

data Empty {}

test "records with no fields are one bucket, which has a depth once it's over the limit" {
  set_time_limit(120s)
  (count, depth) = each((131_072, 0), (131_073, 1))
  var records = List.filled(count, Empty {})
  expect sort(edit records, _ => 7).buckets
    == [Bucket { start: 0, size: count, low: 7, high: 7, depth }]
}

test "one record's report is in the singular" {
  expect "{checked_sort([7], default_limit)}" == """
    1 record in 1 bucket, with a limit of 131,072
      one key:     1 record in 1 bucket
      sorted:      0 records in 0 buckets
      split again: 0 buckets
    """
}

test u64_key {
  0               => Int.min_value()
  1 << 63         => 0
  u64.max_value() => Int.max_value()
}

test "float keys compare as the floats do" (a: F64, b: F64) {
  if a.is_nan() or b.is_nan() { return }
  expect (float_key(a) < float_key(b)) == (a < b)
}

test "the zeros are one key, and NaNs come last" {
  tiny = F64.from_bits(1)
  rising = [-F64.infinity(), -1.5, -tiny, 0.0, tiny, F64.max_value(), F64.infinity(), 0.0 / 0.0]
  expect every i in 1..rising.size { float_key(rising[i - 1]) < float_key(rising[i]) }
  expect float_key(-0.0) == float_key(0.0)
}

test "with a limit of 1, the zeros share a bucket, and so do the NaNs" {
  var prices = plain.numbered([0.0 / 0.0, F64.infinity(), 0.0, 0.0 / 0.0, -0.0, -F64.infinity()])
  balance = sort(edit prices, price => float_key(price.key), limit: 1)
  expect prices.map(price => price.id) == [5, 2, 4, 1, 0, 3]
  expect balance.buckets.map(bucket => bucket.size) == [1, 2, 1, 2]
}

test "sorting twice orders records by a key of two parts" (pairs: List<(u8, Int)>) {
  var rows = copy pairs
  _ = sort(edit rows, row => row.1, limit: 4)
  _ = sort(edit rows, row => row.0, limit: 4)
  expect rows == pairs.sorted()
}
