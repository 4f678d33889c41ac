import ../tests/plain { Record }

fn expect_plain_buckets(keys: [Int], splitters: [Int], stripe_size: Size) {
  records = plain.numbered(keys)
  spare = scatter(records, Classifier.new(splitters), stripe_size, record => record.key)
  expect spare.stripes.sum(stripe => stripe.records.size) == records.size
  expect spare.bounds.first() == 0 and spare.bounds.last() == records.size

  for bucket in 0..=splitters.size {
    expected = records.filter(record => splitters.count(key => key < record.key) == bucket)
    var gathered = List.filled(expected.size, Record { key: 0, id: -1 })
    spare.gather(bucket, edit gathered)
    expect gathered == expected
  }
}

test "each bucket gets its records in their first order" (keys: List<Int>, splitters: List<Int>) {
  expect_plain_buckets(keys, splitters.sorted(), stripe_size: each(1, 2, 7, 1000))
}

test "stripes may be longer than the scatter looks ahead" (seed: Int) {
  keys = plain.keys(:uniform, 500, seed)
  expect_plain_buckets(keys, keys[..9].sorted(), stripe_size: 3 * write_ahead)
}

test "a bucket that several threads gather keeps its order too" {
  keys = List.filled_by(parallel_gather_size * 5 / 4, i => i % 10)
  expect_plain_buckets(keys, [0], stripe_size: 50_000)
}
