test "a bucket that several threads join keeps its order too" {
  numbers = List.filled_by(9000, i => i)
  var joined = List.filled(numbers.size, -1)
  join(numbers.chunks(2).list(), edit joined)
  expect joined == numbers
}

test "pages are copied to their places, in whatever order they're listed" {
  var target = List.filled(7, 0)
  copies = [PageCopy { source: 0, target: 5 }, PageCopy { source: 2, target: 1 }]
  copy_pages(copies, 2, [1, 2, 3, 4], edit target)
  expect target == [0, 3, 4, 0, 0, 1, 2]
}
