fn skewed_report() -> Report {
  Report {
    buckets: [
      Bucket { start: 0, size: 300, low: 1, high: 4, depth: 1 },
      Bucket { start: 300, size: 5000, low: 5, high: 5, depth: 1 },
      Bucket { start: 5300, size: 900, low: 6, high: 90, depth: 2 },
    ],
    limit: 1000,
    resplit_count: 1,
  }
}

test "buckets with one key don't count against the balance" {
  report = skewed_report()
  expect report.record_count() == 6200 and report.one_key_record_count() == 5000
  expect report.largest_sorted() == 900 and report.imbalance() == 1.5
}

test "a report prints as a summary" {
  expect "{skewed_report()}" == """
    6,200 records in 3 buckets, with a limit of 1,000
      one key:     5,000 records in 1 bucket
      sorted:      1,200 records in 2 buckets
      the largest: 900 records, 1.50 times their mean
      split again: 1 bucket
    """
}

test "there is no balance to measure if nothing was sorted" {
  report = Report { buckets: [], limit: 10, resplit_count: 0 }
  expect report.largest_sorted() is none and report.imbalance() is none
  expect "{report}" == """
    0 records in 0 buckets, with a limit of 10
      one key:     0 records in 0 buckets
      sorted:      0 records in 0 buckets
      split again: 0 buckets
    """
}

test "a bucket has one key only if its keys agree in every part" {
  report = Report<[Int; 2]> {
    buckets: [
      Bucket { start: 0, size: 300, low: [5, 1], high: [5, 4], depth: 2 },
      Bucket { start: 300, size: 5000, low: [5, 9], high: [5, 9], depth: 2 },
    ],
    limit: 1000,
    resplit_count: 1,
  }

  expect report.one_key_record_count() == 5000 and report.largest_sorted() == 300
}
