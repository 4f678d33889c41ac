test distance {
  5, 5                             => 0
  -3, 4                            => 7
  Int.min_value(), Int.max_value() => u64.max_value()
}

test "a range runs from the lowest key to the highest" (first: Int, rest: List<Int>) {
  keys = [first] + rest
  range = range_of(keys, key => key)
  expect range.low == keys.min() and range.high == keys.max()
  expect range_of_pieces(keys.chunks(3).list(), key => key) == range
}
