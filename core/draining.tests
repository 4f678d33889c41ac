import ./routes { Dominant, Routes }
import ./stripes { Layout }
import ../test/support/dividing
import ../test/support/plain { Shape }

// Draining with a limit of 0 sorts nothing. That should leave the records in order of their
// buckets, and otherwise as given.
fn expect_plain_buckets(keys: [Int], splitters: [Int], dominant: Dominant?, layout: Layout) {
  // Two buckets share each group, apart from the dominant key's.
  var groups: List<Size> = [0]
  for bucket in 1..=splitters.size {
    is_new = bucket % 2 == 0 or bucket == dominant?.bucket or bucket - 1 == dominant?.bucket
    groups.push(groups[bucket - 1] + Int(is_new))
  }

  var records = plain.numbered(keys)
  buckets = keys.map(key => splitters.count(splitter => splitter < key))
  expected = plain.sorted(plain.numbered(buckets)).map(ranked => records[ranked.id])

  routes = Routes.new(dividing.at_keys(splitters), dominant, groups)
  scattered = spare.scatter(edit records, routes, layout, record => record.key)
  expect scattered.index.bounds
    == List.filled_by(splitters.size + 2, end => buckets.count(bucket => bucket < end))

  drain(scattered, edit records, limit: 0, record => record.key)
  expect records == expected
}

test "each bucket gets its records in their first order" (
  first: Int,
  keys: List<Int>,
  splitters: List<Int>,
) {
  size = each(1, 4)
  layout = Layout {
    stripe_size: 3 * size,
    page_size: size,
    block_size: size,
    wave_count: each(1, 32),
  }

  expect_plain_buckets([first] + keys, Set.of(splitters).keys().sorted(), none, layout)
}

// The stripes are long enough that most pages overwrite the input, and have to be moved.
fn expect_plain_in_place(keys: [Int], common: Int) {
  splitters = Set.of(keys[..12] + [common.saturating_sub(1), common]).keys().sorted()
  dominant = Dominant { key: common, bucket: splitters.count(key => key < common) }
  layout = Layout { stripe_size: 800, page_size: 8, block_size: 2, wave_count: each(3, 32) }
  expect_plain_buckets(keys, splitters, each(none, some(dominant)), layout)
}

test "that holds in place, for every shape" (shape: Shape, extra: u8, seed: Int) {
  keys = plain.keys(shape, 1500 + Int(extra), seed)
  expect_plain_in_place(keys, keys[20])
}

test "the dominant key may be lowest or highest, in any part of the input, or nearly all of it" {
  common = each(Int.min_value(), 0, Int.max_value())
  (start, end, step) = each((0, 2001, 2), (0, 1000, 1), (1000, 2001, 1), (15, 1990, 1), (0, 0, 1))
  var keys = plain.keys(:uniform, 2001, 1)
  for at in start..end by step { keys[at] = common }
  expect_plain_in_place(keys, common)
}
