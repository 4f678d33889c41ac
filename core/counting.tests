test "counts become starts" {
  var counts: List<u32> = [2, 0, 3, 1]
  counts_to_starts(edit counts, proof_only([0, 0, 2, 2, 2, 3]))
  expect counts == [0, 2, 2, 5]
}
