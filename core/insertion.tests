test "it sorts stably by a key of several parts" (rows: List<(Bool, Bool, Int)>) {
  var sorted = copy rows
  sort(edit sorted, row => [Int(row.0), Int(row.1)])
  expect sorted == rows.sorted_by(row => (row.0, row.1))
}
