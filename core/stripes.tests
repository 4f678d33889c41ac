import ../test/support/dividing
import ../test/support/plain { Record, Shape }

// Scatters the keys with a group for each bucket, and reads each bucket back.
fn checked_scatter(
  keys: [Int],
  splitters: [Int],
  dominant: Dominant?,
  layout: Layout,
) -> Stripe<Record> {
  input = plain.numbered(keys)
  var records = copy input
  routes = Routes.new(
    dividing.at_keys(splitters),
    dominant,
    List.filled_by(splitters.size + 1, bucket => bucket),
  )
  stripe = scatter(edit records, routes, layout, record => record.key)
  expect layout.is_in_place() or records == input

  image = records[..stripe.slot_count * layout.page_size] + stripe.overflow
  Directory { counts, starts, blocks } = stripe.directory
  for bucket in 0..=splitters.size {
    size = if bucket == dominant?.bucket { layout.page_size } else { layout.block_size }
    var found = List<Record>()
    for address in blocks[starts[bucket]..starts[bucket + 1]] {
      expect stripe.page_groups[Int(address) / layout.page_size] == bucket
      found.extend(image[address..Int(address) + size])
    }

    expected = input.filter(record => splitters.count(key => key < record.key) == bucket)
    expect counts[bucket] == expected.size and found[..expected.size] == expected

    // The dominant key's next page is opened before there's a record for it.
    expect found.size < expected.size + size + Int(bucket == dominant?.bucket)
  }

  stripe
}

fn layout_of(block_size: Size, is_in_place: Bool) -> Layout {
  Layout {
    stripe_size: 1 << 20,
    page_size: 16,
    block_size,
    wave_count: if is_in_place { 2 } else { 1 },
  }
}

test "each bucket gets its records in their first order" (
  first: Int,
  keys: List<Int>,
  splitters: List<Int>,
) {
  _ = checked_scatter(
    [first] + keys,
    Set.of(splitters).keys().sorted(),
    none,
    layout_of(each(1, 4), true),
  )
}

test "that holds over several batches, with or without a dominant key" (shape: Shape, seed: Int) {
  keys = plain.keys(shape, 2 * batch_size + 100, seed)
  common = keys[0]
  splitters = Set.of(keys[..6] + [common.saturating_sub(1)]).keys().sorted()
  dominant = Dominant { key: common, bucket: splitters.count(key => key < common) }
  layout = layout_of(8, each(false, true))
  _ = checked_scatter(keys, splitters, each(none, some(dominant)), layout)
}

test "in place, the overflow is small however long the stripe is" {
  keys = plain.keys(:uniform, each(1000, 10_000), 1)
  stripe = checked_scatter(keys, keys[..3].sorted(), none, layout_of(4, true))
  expect stripe.overflow.size <= batch_size + 5 * 16
}
