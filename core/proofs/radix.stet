// The lemmas that the radix sort's claims rest on.

part of radix

proof fn shared_prefix_is_narrow(prefix: Prefix, range: Range) {
  require prefix.origin <= range.low, prefix.value(range.low) == prefix.value(range.high)
  claim range.bit_width() <= prefix.shift
}

proof fn digits_fit(values: [Int], bits: DigitBits) {
  require are_digits(values, 1 << (2 * bits))
  claim are_digits(low_digits(values, bits), 1 << bits)
    and are_digits(high_digits(values, bits), 1 << bits)
  claim 1 << bits <= low_mask + 1
}

proof fn ranked_by_prefix<T: Exact>(
  after: [T],
  before: [T],
  ranks: [Int],
  prefix: Prefix,
  key: fn(T) -> Int,
) {
  require after.size == before.size, every record in before { prefix.origin <= key(record) }
  require is_ranking(ranks, prefix.values(before, key))
  require every k in 0..ranks.size { identical(after[ranks[k]], before[k]) }
  claim prefix.orders(after, key) and keeps(after, before, key)

  order.keeps_ranked(after, before, ranks, key)
  counting.ranked_ascend(
    after,
    before,
    ranks,
    prefix.values(before, key),
    record => prefix.value(key(record)),
  )
}

spec fn misplaced(ranks: [u32]) -> Int {
  opaque

  claim result >= 0

  range_list(0, ranks.size).count(i => 0 <= i < ranks.size and ranks[i] != i)
}

proof fn swap_places_one(ranks: [u32], at: Int) {
  require 0 <= at < ranks.size, are_places(ranks, ranks.size), ranks[at] != at
  claim misplaced(ranks.with_item_at(at, ranks[ranks[at]]).with_item_at(ranks[at], ranks[at]))
    < misplaced(ranks)

  home = Int(ranks[at])
  all = range_list(0, ranks.size)
  count_differs_at(
    all,
    home,
    i => 0 <= i < ranks.size and ranks[i] != i,
    i => 0 <= i < ranks.size and i != home and ranks[i] != i,
  )
}

// Sorting all the records that share a prefix extends the sorted part to their end.
proof fn run_is_sorted<T: Exact>(
  after: [T],
  before: [T],
  start: Int,
  end: Int,
  shared: Int,
  prefix: Prefix,
  key: fn(T) -> Int,
) {
  require 0 <= start < end <= after.size, after.size == before.size
  require prefix.orders(before, key), ascends(before[..start], key)
  require every record in before[start..end] { prefix.value(key(record)) == shared }
  require start == 0 or prefix.value(key(before[start - 1])) != shared
  require keeps(after[start..end], before[start..end], key), ascends(after[start..end], key)
  require every i in 0..after.size { start <= i < end or identical(after[i], before[i]) }
  claim prefix.orders(after, key) and ascends(after[..end], key)

  order.keeps_every_record(after[start..end], before[start..end], key)
  permutation_all(
    after[start..end],
    before[start..end],
    record => prefix.origin <= key(record) and prefix.value(key(record)) == shared,
  )
}

proof fn unpacked(found: [Int], values: [Int], listed: [u32], bits: DigitBits) {
  require are_digits(values, 1 << (2 * bits)), found.size == values.size, listed.size == values.size
  require every k in 0..values.size {
    listed[k] == packed(high_digits(values, bits)[k], low_digits(values, bits)[k])
  }

  require every k in 0..values.size {
    found[k] == Int(listed[k]) / max_size * (1 << bits) + Int(listed[k]) % max_size
  }

  claim found == values

  prove every k in 0..values.size { found[k] == values[k] }
}
