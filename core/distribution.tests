import ../test/support/dividing
import ../test/support/plain { Shape }

const least_binned = 8 * min_bin_size
const around_zero = [-1, 0, 2000]

test "a single bucket is sorted in bins, whatever its shape" {
  set_time_limit(120s)
  var records = plain.numbered(plain.keys(each(Shape.all), least_binned, 1))
  expected = plain.sorted(records)
  bounds = sort_in_bins(
    edit records,
    Splitters.new(),
    Settings { limit: records.size },
    record => record.key,
  )
  expect bounds == [0, least_binned] and records == expected
}

// Half of the keys are 0, and the others are all different and above it.
fn half_zeros() -> List<plain.Record> {
  plain.numbered(List.filled_by(least_binned, i => i % 2 * (least_binned - i)))
}

test "bins add up to their buckets, and one with a single key may be over the limit" {
  var records = half_zeros()
  dividers = dividing.at_keys(around_zero)
  bounds = sort_in_bins(edit records, dividers, Settings { limit: 8000 }, record => record.key)
  expect bounds == [0, 0, least_binned / 2, least_binned / 2 + 1000, least_binned]
  expect records == plain.sorted(half_zeros())
}

test "bins change nothing if a bucket will have to be split again" {
  var records = half_zeros()
  dividers = dividing.at_keys(around_zero)
  bounds = sort_in_bins(edit records, dividers, Settings { limit: 7000 }, record => record.key)
  expect bounds is none
  expect records == half_zeros()
}

test "the commonest key is dominant, and its bucket is in a group by itself" {
  sample = [1, 2, 3, 4, 5, 5, 5, 5, 6, 7, 8, 8, 8, 9, 10, 11]
  routes = routes_for(splitters.choose(sample, 8), sample, group_count: 1)
  expect routes.dominant == Dominant { key: 5, bucket: 2 }
  expect routes.groups == [0, 0, 1, 2, 2, 2, 2]
}
