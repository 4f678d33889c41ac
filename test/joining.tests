// Joining a report's small buckets, as a caller sees it.
import samplesort { Bucket, PartsBucket, PartsReport, Report, sort, sort_by_parts }

import ./support/plain { Shape }
import ./support/rules

// A report with a limit of 100. A bucket that's over it has one key.
fn of_sizes(sizes: [Int]) -> Report {
  var buckets = List<Bucket>(), start = 0
  for k, size in sizes {
    high = if size == 1 or size > 100 { 10 * k } else { 10 * k + 5 }
    buckets.push(Bucket { start, size, low: 10 * k, high, depth: 1 + k % 3 })
    start += size
  }

  Report { buckets, limit: 100, resplit_count: 0 }
}

fn joined_sizes(sizes: [Int], min_size: Int) -> List<Int> {
  of_sizes(sizes).with_small_joined(min_size).buckets.map(bucket => Int(bucket.size))
}

test "a small bucket joins the next, and the report's other figures stay" {
  report = Report {
    buckets: [
      Bucket { start: 0, size: 4, low: 1, high: 3, depth: 1 },
      Bucket { start: 4, size: 6, low: 5, high: 8, depth: 2 },
      Bucket { start: 10, size: 10, low: 9, high: 20, depth: 2 },
      Bucket { start: 20, size: 90, low: 21, high: 40, depth: 2 },
    ],
    limit: 100,
    resplit_count: 1,
  }

  joined = report.with_small_joined(10)
  expect joined.buckets
    == [Bucket { start: 0, size: 10, low: 1, high: 8, depth: 2 }] + report.buckets[2..]
  expect "{joined}" == """
    110 records in 3 buckets, with a limit of 100
      one key:     0 records in 0 buckets
      sorted:      110 records in 3 buckets
      the largest: 90 records, 2.45 times their mean
      split again: 1 bucket
    """
}

const uneven_sizes = [3, 3, 3, 3, 60, 9, 40, 2]

test "joining goes on while the result is small, and the last bucket joins the one before" {
  joined = of_sizes(uneven_sizes).with_small_joined(10)
  expect joined.buckets.map(bucket => (bucket.start, bucket.size)) == [(0, 12), (12, 60), (72, 51)]
  expect joined.with_small_joined(10) == joined
}

test "buckets with one key count as sorted once they're joined" {
  report = Report {
    buckets: [
      Bucket { start: 0, size: 5, low: 7, high: 7, depth: 1 },
      Bucket { start: 5, size: 8, low: 9, high: 9, depth: 1 },
      Bucket { start: 13, size: 95, low: 12, high: 12, depth: 1 },
    ],
    limit: 100,
    resplit_count: 0,
  }

  joined = report.with_small_joined(10)
  expect joined.buckets
    == [Bucket { start: 0, size: 13, low: 7, high: 9, depth: 1 }, report.buckets[2]]
  expect report.one_key_record_count() == 108 and joined.one_key_record_count() == 95
  expect joined.largest_sorted() == 13
}

test "a joined bucket has whole keys of several parts" {
  report = PartsReport<2> {
    buckets: [
      PartsBucket<2> { start: 0, size: 85, low: [1, -9], high: [1, 4], depth: 2 },
      PartsBucket<2> { start: 85, size: 20, low: [1, 5], high: [1, 90], depth: 2 },
      PartsBucket<2> { start: 105, size: 15, low: [2, -4], high: [3, 0], depth: 1 },
    ],
    limit: 100,
    resplit_count: 1,
  }

  expect report.with_small_joined(30).buckets == [
    report.buckets[0],
    PartsBucket<2> { start: 85, size: 35, low: [1, 5], high: [3, 0], depth: 2 },
  ]
}

test "a size of 1 or less changes nothing" {
  report = of_sizes(uneven_sizes)
  expect report.with_small_joined(each(1, 0, -5, Int.min_value())) == report
}

test "a lone bucket stays as it is, and so does a report with none" {
  var records = plain.numbered([4, 2, 5, 1, 3])
  expect sort(edit records, record => record.key).with_small_joined(10).buckets
    == [Bucket { start: 0, size: 5, low: 1, high: 5, depth: 0 }]
  expect sort(edit records[..0], record => record.key).with_small_joined(10).buckets == []
}

test "a million records' 32 buckets become 23" {
  set_time_limit(120s)
  var records = plain.numbered(List.filled_by(1_000_000, n => 7919 * n % 1_000_000))
  report = sort(edit records, record => record.key)
  expect report.buckets.size == 32 and report.buckets[31].size == 933

  buckets = report.with_small_joined(30_000).buckets
  sizes = buckets.map(bucket => bucket.size)
  expect sizes.size == 23 and sizes.min() == 30_324 and sizes.max() == 64_064
  expect (buckets[0].low, buckets[0].high) == (0, 56_285)
  expect (buckets[22].size, buckets[22].low, buckets[22].high) == (34_387, 965_613, 999_999)
}

test "a limit above the default doesn't let buckets be joined past the default" {
  set_time_limit(120s)
  var records = plain.numbered(List.filled_by(1_000_000, n => 7919 * n % 1_000_000))
  joined = sort(edit records, record => record.key, limit: 1_000_000).with_small_joined(250_000)
  expect joined.limit == 131_072
  expect joined.buckets.map(bucket => bucket.size)
    == [93_084, 128_440, 111_386, 119_298, 83_465, 119_819, 112_929, 129_050, 102_529]
}

test "a join may reach the limit, but not pass it" {
  expect joined_sizes([50, 5, 95], 10) == [50, 100]
  expect joined_sizes([95, 5, 96], 10) == [100, 96]
  expect joined_sizes([96, 5, 96], 10) == [96, 5, 96]
  expect joined_sizes([5, 96, 5], 10) == [5, 96, 5]
}

test "small buckets that have joined each other go back together" {
  expect joined_sizes([50, 3, 3, 95], 10) == [56, 95]
  expect joined_sizes([95, 3, 3, 95], 10) == [95, 6, 95]
}

test "a key that's over the limit keeps its bucket to itself" {
  expect joined_sizes([20, 5, 5000, 5], each(10, 10_000)) == [25, 5000, 5]
}

test "a size above the limit joins as much as the limit allows" {
  expect joined_sizes([40, 40, 40, 40, 20, 1], each(101, Int.max_value())) == [80, 100, 1]
}

test "every short report is joined as the plain join does it" {
  set_time_limit(120s)
  sizes = [1, 9, 10, 45, 91, 99, 500]
  (count, min_size) = (each(0..=5), each(2, 10, 46, 100, 1000))
  for code in 0..sizes.size.pow(count) {
    report = of_sizes(List.filled_by(count, i => sizes[code / sizes.size.pow(i) % sizes.size]))
    rules.expect_joined(report, report.with_small_joined(min_size), min_size)
  }
}

test "any report is joined as the plain join does it, for good" (sizes: List<u8>, min_size: Int) {
  report = of_sizes(sizes.map(size => Int(size) % 110 + 1))
  joined = report.with_small_joined(min_size)
  rules.expect_joined(report, joined, min_size)
  expect joined.with_small_joined(min_size) == joined
}

test "a sort's joined report is true" (shape: Shape, limit: u8, min_size: u8, seed: Int) {
  var records = plain.numbered(plain.keys(shape, 1000, seed))
  report = sort(edit records, record => record.key, Int(limit) + 1)
  joined = report.with_small_joined(min_size)
  rules.expect_true(records, joined, Int(limit) + 1)
  rules.expect_joined(report, joined, min_size)
}

test "so is that of a sort by parts" (shapes: [Shape; 2], limit: u8, min_size: u8, seed: Int) {
  var records = plain.numbered(plain.keys_of_parts(shapes, 1000, seed))
  report = sort_by_parts(edit records, record => record.key, Int(limit) + 1)
  joined = report.with_small_joined(min_size)
  rules.expect_true(records, joined, Int(limit) + 1)
  rules.expect_joined(report, joined, min_size)
}
