import ../test/support/plain { Shape }

fn expect_ties_sorted(keys: [[Int; 3]]) {
  var records = plain.numbered(keys).sorted_by(record => record.key[0])
  sort(edit records, 0, Settings { limit: 1 << 17 }, record => record.key)
  expect records == plain.sorted(plain.numbered(keys))
}

test "ties are sorted, whatever shape each part has" (shapes: [Shape; 3], count: u8, seed: Int) {
  expect_ties_sorted(plain.keys_of_parts(shapes, Int(count) * 4, seed))
}

test "runs on both sides of the insertion limit are sorted, up to the last record" {
  size = each(1, 2, insertion.limit, insertion.limit + 1, 2 * insertion.limit + 1)
  expect_ties_sorted(List.filled_by(3 * size, i => [i % 3, -(i % 2), -i / 12]))
}

test "no run is cut between two tasks" {
  size = each(1, 3, stretch_size - 1, stretch_size, stretch_size + 1, 3 * stretch_size)
  expect_ties_sorted(List.filled_by(2 * stretch_size + 1, i => [i / size, -i / 2, -i]))
}
