import ../test/support/dividing

fn routes_around(keys: [Int], common: Int?) -> Routes {
  dividers = dividing.at_keys(keys)
  dominant = common.map(key => Dominant { key, bucket: dividers.keys.count(other => other < key) })
  Routes.new(dividers, dominant, List.filled(dividers.bucket_count(), 0))
}

test "a key's bucket counts the dominant key's, which the classifier skips" (
  splitters: List<Int>,
  common: Int,
  others: List<Int>,
) {
  routes = routes_around(splitters + [common.saturating_sub(1), common], common)
  probes = (others + routes.dividers.keys + [Int.max_value()]).filter(key => key != common)
  var found = List<Int>.filled(probes.size, 0)
  routes.classify(probes, edit found)
  expect found == probes.map(key => routes.dividers.keys.count(splitter => splitter < key))
}
