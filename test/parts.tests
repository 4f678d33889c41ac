// Sorting by a key of several parts, as a caller sees it.
import samplesort { PartsBucket, PartsReport, default_limit, float_key, sort_by_parts, u64_key }

import ./support/fooling
import ./support/plain { Shape }
import ./support/rules { Positive }

data Sorted<n> { ids: List<Int>, balance: PartsReport<n> }

// Sorts records with these keys, and checks every rule against the records themselves.
fn checked_sort<n>(keys: [[Int; n]], limit: Int = default_limit) -> Sorted<n> {
  var records = plain.numbered(keys)
  balance = sort_by_parts(edit records, record => record.key, limit)
  rules.expect_all(keys, records, balance, limit, part_count: n)
  Sorted { ids: records.map(record => record.id), balance }
}

const five_keys = [[2, 5], [1, 9], [2, -1], [1, 9], [1, 3]]

test "an input within the limit is one bucket, and an empty one has none" {
  Sorted { ids, balance } = checked_sort(five_keys)
  expect ids == [4, 1, 3, 2, 0]
  expect balance.buckets
    == [PartsBucket<2> { start: 0, size: 5, low: [1, 3], high: [2, 5], depth: 0 }]
  expect balance.one_key_record_count() == 0
  expect checked_sort(five_keys[..0]).balance.buckets == []
}

test "with a limit of 1, each whole key has a bucket" {
  Sorted { ids, balance } = checked_sort(five_keys, 1)
  expect ids == [4, 1, 3, 2, 0]
  expect balance.buckets.map(bucket => (bucket.start, bucket.low))
    == [(0, [1, 3]), (1, [1, 9]), (3, [2, -1]), (4, [2, 5])]
  expect balance.buckets.all(bucket => bucket.has_one_key()) and balance.largest_sorted() is none
}

test "a 128-bit id is two unsigned halves" {
  (half, top) = (u64(1) << 63, u64.max_value())
  var ids: List<(Char, u64, u64)> = [
    ('a', half, 0),
    ('b', 0, top),
    ('c', top, top),
    ('d', 0, 0),
    ('e', half - 1, top),
    ('f', 1, 0),
  ]
  _ = sort_by_parts(edit ids, id => [u64_key(id.1), u64_key(id.2)])
  expect ids.map(id => id.0) == "dbfeac".char_list()
}

test "each part may be narrow, a float or descending" {
  var sales: List<(Char, u8, F64, Int)> = [
    ('a', 1, 0.0, 7),
    ('b', 1, 0.0 / 0.0, 9),
    ('c', 1, -0.0, 3),
    ('d', 0, -2.5, 1),
    ('e', 1, 4.5, 8),
    ('f', 1, 0.0, 3),
  ]
  _ = sort_by_parts(
    edit sales,
    ((_, region, price, time)) => [region, ~float_key(price), time],
    limit: each(1, default_limit),
  )
  expect sales.map(sale => sale.0) == "dbecfa".char_list()
}

test "a slice is sorted by itself, and its buckets' starts count from it" {
  keys: List<(i8, u8)> = [(9, 9), (127, 0), (-128, 255), (127, 0), (-128, 1), (-128, 0)]
  var records = plain.numbered(keys)
  balance = sort_by_parts(edit records[1..5], record => [record.key.0, record.key.1], limit: 1)
  expect records.map(record => record.id) == [0, 4, 2, 1, 3, 5]
  expect balance.buckets.map(bucket => (bucket.start, bucket.size, bucket.low))
    == [(0, 1, [-128, 1]), (1, 1, [-128, 255]), (2, 2, [127, 0])]
}

test "parts in which all the records agree are passed over" {
  set_time_limit(120s)
  keys = List.filled_by(300_000, n => [Int.min_value(), Int.max_value(), 0, n % 2])
  Sorted { ids, balance } = checked_sort(keys)
  expect ids == List.filled_by(150_000, i => 2 * i) + List.filled_by(150_000, i => 2 * i + 1)
  expect balance.buckets.map(bucket => (bucket.size, bucket.has_one_key(), bucket.depth))
    == [(150_000, true, 1), (150_000, true, 1)]
  expect balance.resplit_count == 0
}

test "a common whole key has its own bucket, among the others of a common customer" {
  set_time_limit(300s)
  count = 3_000_000
  var records = plain.numbered(List.filled_by(count, n => match n % 4 {
    0 => [0, 0]
    2 => [0, count - n]
    else => [n, 0]
  }))

  balance = sort_by_parts(edit records, record => record.key)
  expect records.map(record => record.id)
    == List.filled_by(750_000, i => 4 * i)
      + List.filled_by(750_000, i => 2_999_998 - 4 * i)
      + List.filled_by(1_500_000, i => 2 * i + 1)
  expect balance.buckets[0]
    == PartsBucket<2> { start: 0, size: 750_000, low: [0, 0], high: [0, 0], depth: 2 }
  expect balance.buckets[1..].all(bucket => bucket.size <= 131_072)
  expect balance.buckets.size < 100 and balance.resplit_count == 1
}

test "splits on every part are counted, and a bucket with one whole key isn't split again" {
  keys = [[1, 0, 0], [2, 0, 0], [2, 0, 1], [3, 0, 0], [3, 1, 0], [3, 1, 1]]
  balance = checked_sort(
    List.filled_by(600, i => keys[i % 6]) + [[5, 1, 0], [5, 0, 0], [4, 0, 0]],
    50,
  ).balance
  expect balance.buckets.map(bucket => bucket.depth) == [1, 2, 2, 2, 3, 3, 1]
  expect "{balance}" == """
    603 records in 7 buckets, with a limit of 50
      one key:     600 records in 6 buckets
      sorted:      3 records in 1 bucket
      the largest: 3 records, 1.00 times their mean
      split again: 3 buckets
    """
}

test "one different part of one key is enough to have a large bucket split" {
  var keys = List.filled(1000, [7, 7, 7]) + [[9, 9, 9]]
  keys[each(0, 500, 999)][each(1, 2)] = each(6, 8)
  expect checked_sort(keys, 500).balance.buckets.size == 3
}

test "if only one part varies, the report is that of a sort by it" (
  shape: Shape,
  limit: u8,
  seed: Int,
) {
  part = each(0..3)
  var numbers = plain.keys(shape, 500, seed), keys = List.filled(500, [7, 7, 7])
  for i, number in numbers { keys[i][part] = number }
  expected = samplesort.sort(edit numbers, number => number, Int(limit) + 1)
  balance = checked_sort(keys, Int(limit) + 1).balance
  expect balance.buckets.map(bucket => (bucket.start, bucket.depth))
    == expected.buckets.map(bucket => (bucket.start, bucket.depth))
  expect balance.resplit_count == expected.resplit_count
}

test "the worst keys of four parts are split 260 times" {
  set_time_limit(300s)
  (count, limit) = (40_000, 20_000)
  var keys = List.filled(count, [0; 4]), unsampled = List.filled_by(count, i => i)
  for part in 0..4 {
    var column = List.filled(count, Int.min_value())
    fooling.next_65_samples(edit column, edit unsampled, limit)
    for i, key in column { keys[i][part] = key }
  }

  balance = checked_sort(keys, limit).balance
  expect balance.buckets.map(bucket => bucket.depth) == [260] + List.filled_by(260, i => 260 - i)
  expect balance.resplit_count == 259
}

test "any keys are sorted, under any limit" (keys: List<[Int; 2]>, limit: Positive) {
  _ = checked_sort(keys, limit)
}

test "two parts of every shape are sorted" (shapes: [Shape; 2], count: u8, limit: u8, seed: Int) {
  _ = checked_sort(plain.keys_of_parts(shapes, Int(count) * 4, seed), Int(limit) + 1)
}

test "three parts of every shape are sorted" (shapes: [Shape; 3], count: u8, limit: u8, seed: Int) {
  _ = checked_sort(plain.keys_of_parts(shapes, Int(count) * 4, seed), Int(limit) + 1)
}

test "four parts are sorted when the first three often tie" (
  choices: [u8; 3],
  last: Shape,
  limit: u8,
  seed: Int,
) {
  tying: [Shape; 4] = [:half_one_key, :all_equal, :few_keys, :extremes]
  shapes = [tying[choices[0] % 4], tying[choices[1] % 4], tying[choices[2] % 4], last]
  _ = checked_sort(plain.keys_of_parts(shapes, 1000, seed), Int(limit) + 1)
}

test "every short list of four keys is sorted" {
  (count, limit) = (each(0..=5), each(1, 2, 3))
  ends = [Int.min_value(), Int.max_value()]
  for code in 0..4.pow(count) {
    keys =
      List.filled_by(count, i => [ends[(code >> (2 * i)) % 2], ends[(code >> (2 * i + 1)) % 2]])
    _ = checked_sort(keys, limit)
  }
}

test "a key may have one part" { expect checked_sort([[2], [1], [2]], 1).ids == [1, 0, 2] }
