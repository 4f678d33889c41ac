import random

import ../test/support/plain { Shape }
import ../test/support/rules

// Sorts the keys as the largest inputs are sorted, at every depth. That mustn't change the report.
fn expect_right_in_place(input: [Int], limit: Size, records_per_wave: Size) {
  var records = plain.numbered(input), copied = plain.numbered(input)
  settings = Settings { limit, min_size_in_place: 0, records_per_wave }
  balance = sort(edit records, settings, record => record.key)
  rules.expect_all(input, records, balance, limit)
  expect balance == sort(edit copied, Settings { limit }, record => record.key)
}

test "any keys are sorted in place, under any limit" (input: List<Int>, limit: u8) {
  expect_right_in_place(input, Int(limit) + 1, 1)
}

// There are up to five stripes, and most pages overwrite the input.
test "every shape is sorted in place" (shape: Shape, seed: Int) {
  var rng = random.new(seed)
  count = rng.between(1000, 10_000)
  limit = count >> rng.between(1, 7)
  expect_right_in_place(plain.keys(shape, count, seed), limit, count / rng.between(4, 33))
}

test "a dominant key of any rank is sorted in place, wherever its records are" (seed: Int) {
  var rng = random.new(seed)
  count = rng.between(4000, 12_000)
  var input = plain.keys(:uniform, count, seed)
  common = [Int.min_value(), Int.max_value(), input[0], input[1]][rng.below(4)]
  (start, share) = (rng.below(count / 2), [0.3, 0.6, 0.99, 1.0][rng.below(4)])
  for at in start..rng.between(start + count / 2, count) {
    if rng.chance(share) { input[at] = common }
  }

  expect_right_in_place(input, count / 8, count / rng.between(4, 33))
}

test "a bucket that the sample missed is split again in place" {
  var input = plain.keys(each(Shape.all), 10_000, 1)
  for at in splitters.sample_positions(input.size, bucket_count(input.size, 1000)) { input[at] = 0 }
  expect_right_in_place(input, 1000, each(300, 10_000))
}
