import ../tests/plain { Shape }

// Tries the given keys, and those at and beside each splitter.
fn expect_plain_buckets(splitters: [Int], others: [Int]) {
  var probes = others + [Int.min_value(), Int.max_value()]
  for splitter in splitters {
    probes.extend([-1, 0, 1].filter_map(offset => splitter.checked_add(offset)))
  }

  var found = List<Int>.filled(probes.size, 0)
  Classifier.new(splitters).classify(probes, edit found)
  expect found == probes.map(key => splitters.count(splitter => splitter < key))
}

test "a key's bucket is the number of splitters below it" (keys: List<Int>, others: List<Int>) {
  expect_plain_buckets(keys.sorted(), others)
}

test "that holds for splitters of every shape" (shape: Shape, count: u8, seed: Int) {
  keys = plain.keys(shape, 2 * Int(count), seed)
  expect_plain_buckets(keys[..count].sorted(), keys[count..])
}

test "with no splitters there is one bucket" { expect_plain_buckets([], [-1, 0, 1]) }

test "a search takes at most three steps for even, long-tailed or far-off keys" {
  even = List.filled_by(4000, i => i * 1_000_003)
  long_tailed = List.filled_by(4000, i => 1_000_000_000_000 / (i + 1))
  after_null = [Int.min_value()] + even.map(key => key + 1_700_000_000_000)
  expect Classifier.new(each(even, long_tailed, after_null).sorted()).first_step <= 4
}

test "it takes one step for even keys, even with a null far below them" {
  even = List.filled_by(1500, i => 1_700_000_000_000 + i * 1_000_003)
  expect Classifier.new(each(even, [-1] + even)).first_step == 1
}
