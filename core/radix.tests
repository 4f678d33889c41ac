import sim

import ../test/support/plain { Record, Shape }

fn expect_plain_result(input: [Int]) {
  var copied = plain.numbered(input), swapped = plain.numbered(input)
  expected = plain.sorted(copied)
  sort_by_copying(edit copied, record => record.key)
  sort_in_place(
    edit swapped,
    Range { low: input.min() else 0, high: input.max() else 0 },
    most_bits: 64,
    record => record.key,
  )
  expect copied == expected and swapped == expected
}

test "it sorts pieces of any size, in a range that may be far too wide" (shape: Shape, seed: Int) {
  input = plain.keys(shape, 200, seed)
  records = plain.numbered(input)
  exact = keys.range_of(input, key => key)
  range = each(exact, Range { low: exact.low.saturating_sub(20), high: Int.max_value() })
  var sorted = List.filled(records.size, Record { key: 0, id: -1 })
  sort(records.chunks(each(1, 7)).list(), edit sorted, range, record => record.key)
  expect sorted == plain.sorted(records)
}

test "it agrees with the plain sort on any keys" (input: List<Int>) { expect_plain_result(input) }

test "it agrees with the plain sort on every shape" (shape: Shape, count: u8, seed: Int) {
  expect_plain_result(plain.keys(shape, Int(count) * 4, seed))
}

test "it sorts on both sides of the insertion limit, and with the widest digits" {
  count = each(0, 1, insertion.limit, insertion.limit + 1, 20_000)
  expect_plain_result(plain.keys(each(Shape.all), count, 1))
}

test "it sorts keys that differ in any number of bits" {
  width = each(1..=64)
  expect_plain_result(plain.keys(:uniform, 300, width).map(key => key >> (64 - width)))
}

test "it makes no copy of the records, however many levels their keys take" {
  records = plain.widened(plain.keys(each(Shape.all), 2000, 1))
  range = keys.range_of(records, record => record.key)
  var sorted = copy records
  used = sim.bytes_allocated(() => sort([records[..]], edit sorted, range, record => record.key))
  expect used < records.size * plain.wide_bytes / 10
}
