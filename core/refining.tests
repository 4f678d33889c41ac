import random

import ../test/support/plain { Shape }
import ../test/support/rules

test "every part is sorted in place, with the same report" (shapes: [Shape; 2], seed: Int) {
  var rng = random.new(seed)
  count = rng.between(1000, 10_000)
  limit = count >> rng.between(1, 7)
  keys = plain.keys_of_parts([:half_one_key, shapes[0], shapes[1]], count, seed)

  var records = plain.numbered(keys), copied = plain.numbered(keys)
  settings = Settings { limit, min_size_in_place: 0, records_per_wave: count / 8 }
  balance = sort(edit records, settings, record => record.key)
  rules.expect_all(keys, records, balance, limit, part_count: 3)
  expect balance == sort(edit copied, Settings { limit }, record => record.key)
}
