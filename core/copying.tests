test "a bucket that several threads copy keeps its order too" {
  numbers = List.filled_by(9000, i => i)
  var flattened = List.filled(numbers.size, -1)
  flatten(numbers.chunks(2).list(), edit flattened)
  expect flattened == numbers
}

test "pages are copied to their places, in whatever order they're listed" {
  var records = [0, 0, 0, 1, 2, 3, 4, 0, 0, 0]
  copies = [PageCopy { source: 3, target: 8 }, PageCopy { source: 5, target: 1 }]
  copy_pages(copies, 2, edit records, 3, 7)
  expect records == [0, 3, 4, 1, 2, 3, 4, 0, 1, 2]
}
