import ../test/support/plain { Shape }

// Tries the given keys, and those at and beside each splitter.
fn expect_plain_buckets(splitters: [Int], others: [Int]) {
  var probes = others + [Int.min_value(), Int.max_value()]
  for splitter in splitters {
    probes.extend([-1, 0, 1].filter_map(offset => splitter.checked_add(offset)))
  }

  var found = List<Int>.filled(probes.size, 0)
  Classifier.new(splitters).classify(probes, edit found)
  expect found == probes.map(key => splitters.count(splitter => splitter < key))
}

test "a key's bucket is the number of splitters below it" (keys: List<Int>, others: List<Int>) {
  expect_plain_buckets(keys.sorted(), others)
}

test "that holds for splitters of every shape" (shape: Shape, count: u8, seed: Int) {
  keys = plain.keys(shape, 2 * Int(count), seed)
  expect_plain_buckets(keys[..count].sorted(), keys[count..])
}

test "with no splitters there is one bucket" { expect_plain_buckets([], [-1, 0, 1]) }

test "one comparison is enough for even, long-tailed or far-off keys" {
  even = List.filled_by(4000, i => i * 1_000_003)
  long_tailed = List.filled_by(4000, i => 1_000_000_000_000 / (i + 1))
  after_null = [Int.min_value()] + even.map(key => key + 1_700_000_000_000)
  expect Classifier.new(each(even, long_tailed, after_null).sorted()).window_bits <= 3
}

test "the window is the narrowest for even keys, even with a null far below them" {
  even = List.filled_by(1500, i => 1_700_000_000_000 + i * 1_000_003)
  expect Classifier.new(each(even, [-1] + even)).window_bits == min_window_bits
}

test "the window is just wide enough for a tight cluster of splitters" {
  window = each(4, 8, 16, 32)
  size = each(window / 2, window - 1)
  splitters = List.filled_by(20 * size, i => i / size * (1 << 40) + i % size * 10)
  expect 1 << Classifier.new(splitters).window_bits == window
  expect_plain_buckets(splitters, [])
}
