// What it means to sort records stably, in the words that the other modules' claims use.

// The records that have one key, in their order.
pub spec fn with_key<T: Exact, K: Exact + Ordered>(
  records: [T],
  wanted: K,
  key: fn(T) -> K,
) -> [T] {
  records.filter(record => key(record) == wanted)
}

// Whether `after` has exactly the records of `before`, with equal keys still in their order.
pub spec fn keeps<T: Exact, K: Exact + Ordered>(after: [T], before: [T], key: fn(T) -> K) -> Bool {
  opaque

  claim if result { after.size == before.size }

  after.size == before.size and every record in after + before {
    identical(with_key(after, key(record), key), with_key(before, key(record), key))
  }
}

pub spec fn ascends<T: Exact, K: Exact + Ordered>(records: [T], key: fn(T) -> K) -> Bool {
  every j in 0..records.size {
    every i in 0..j { key(records[i]) <= key(records[j]) }
  }
}

pub spec fn is_below<T: Exact, K: Exact + Ordered>(low: [T], high: [T], key: fn(T) -> K) -> Bool {
  every a in low {
    every b in high { key(a) < key(b) }
  }
}

// Whether every key before `at` is lower than every key from there on.
pub spec fn is_cut<T: Exact, K: Exact + Ordered>(records: [T], at: Int, key: fn(T) -> K) -> Bool {
  0 <= at <= records.size and every i in 0..at {
    every j in at..records.size { key(records[i]) < key(records[j]) }
  }
}

// Whether every key is from `low` to `high`.
pub spec fn is_within<T: Exact>(records: [T], low: Int, high: Int, key: fn(T) -> Int) -> Bool {
  every record in records { low <= key(record) <= high }
}

// Whether the bounds start at 0 or above, and never fall.
pub spec fn are_bounds(bounds: [Int]) -> Bool {
  bounds.size > 0 and bounds[0] >= 0 and every j in 0..bounds.size {
    every i in 0..j { bounds[i] <= bounds[j] }
  }
}

// The pieces, laid end to end.
pub spec fn flattened<T: Exact>(pieces: [[T]]) -> [T] {
  if pieces.size == 0 {
    []
  } else {
    flattened(pieces[..pieces.size - 1]) + pieces[pieces.size - 1]
  }
}

// The same, for a proof that has to know that each record fits its type.
pub spec fn flattened_records<T: Plain>(pieces: [[T]]) -> [T] {
  claim identical(result, flattened(pieces))

  if pieces.size == 0 {
    []
  } else {
    flattened_records(pieces[..pieces.size - 1]) + pieces[pieces.size - 1]
  }
}

pub proof fn flattened_appended<T: Exact>(a: [[T]], b: [[T]]) {
  claim identical(flattened(a + b), flattened(a) + flattened(b))
  decreases b.size

  if b.size > 0 { flattened_appended(a, b[..b.size - 1]) }
}

pub proof fn flattened_between<T: Exact>(pieces: [[T]], start: Int, end: Int) {
  require 0 <= start <= end <= pieces.size
  claim identical(
    flattened(pieces[..end]),
    flattened(pieces[..start]) + flattened(pieces[start..end]),
  )
}

pub proof fn flattened_around<T: Exact>(pieces: [[T]], number: Int) {
  require 0 <= number < pieces.size
  claim identical(flattened(pieces[..number + 1]), flattened(pieces[..number]) + pieces[number])
  claim flattened(pieces[..number + 1]).size <= flattened(pieces).size
  claim identical(
    flattened(pieces)[..flattened(pieces[..number + 1]).size],
    flattened(pieces[..number + 1]),
  )
  decreases pieces.size

  if number + 1 < pieces.size { flattened_around(pieces[..pieces.size - 1], number) }
}

// If the bounds are as far apart as the pieces are long, they say where each piece is.
pub proof fn flattened_at_bounds<T: Exact>(pieces: [[T]], bounds: [Int]) {
  require bounds.size == pieces.size + 1,
    every k in 0..pieces.size { bounds[k + 1] - bounds[k] == pieces[k].size }
  claim every k in 0..bounds.size { 0 <= bounds[k] - bounds[0] <= flattened(pieces).size }
  claim flattened(pieces).size == bounds[pieces.size] - bounds[0]
  claim every k in 0..pieces.size {
    identical(flattened(pieces)[bounds[k] - bounds[0]..bounds[k + 1] - bounds[0]], pieces[k])
  }

  decreases pieces.size

  if pieces.size > 0 {
    flattened_at_bounds(pieces[..pieces.size - 1], bounds[..pieces.size])
  }
}

pub proof fn with_key_appended<T: Exact, K: Exact + Ordered>(
  a: [T],
  b: [T],
  wanted: K,
  key: fn(T) -> K,
) {
  claim identical(with_key(a + b, wanted, key), with_key(a, wanted, key) + with_key(b, wanted, key))
}

pub proof fn without_key<T: Exact, K: Exact + Ordered>(records: [T], wanted: K, key: fn(T) -> K) {
  require every record in records { key(record) != wanted }
  claim with_key(records, wanted, key).size == 0
}

pub proof fn keeps_itself<T: Exact, K: Exact + Ordered>(records: [T], key: fn(T) -> K) {
  claim keeps(records, records, key)
}

pub proof fn keeps_key<T: Exact, K: Exact + Ordered>(
  after: [T],
  before: [T],
  wanted: K,
  key: fn(T) -> K,
) {
  require keeps(after, before, key)
  claim identical(with_key(after, wanted, key), with_key(before, wanted, key))
}

pub proof fn keeps_twice<T: Exact, K: Exact + Ordered>(
  last: [T],
  middle: [T],
  first: [T],
  key: fn(T) -> K,
) {
  require keeps(last, middle, key), keeps(middle, first, key)
  claim keeps(last, first, key)

  prove every record in last + first {
    identical(with_key(last, key(record), key), with_key(first, key(record), key))
  }
}

pub proof fn keeps_appended<T: Exact, K: Exact + Ordered>(
  a: [T],
  old_a: [T],
  b: [T],
  old_b: [T],
  key: fn(T) -> K,
) {
  require keeps(a, old_a, key), keeps(b, old_b, key)
  claim keeps(a + b, old_a + old_b, key)

  prove every record in (a + b) + (old_a + old_b) {
    identical(with_key(a + b, key(record), key), with_key(old_a + old_b, key(record), key))
  } by {
    keeps_key(a, old_a, key(record), key)
    keeps_key(b, old_b, key(record), key)
  }
}

// Two sorted lists make one, if all that the first was made from is lower than the rest.
pub proof fn sorted_appended<T: Exact, K: Exact + Ordered>(
  low: [T],
  old_low: [T],
  high: [T],
  old_high: [T],
  key: fn(T) -> K,
) {
  require ascends(low, key),
    keeps(low, old_low, key),
    ascends(high, key),
    keeps(high, old_high, key)
  require is_below(old_low, old_high, key)
  claim is_below(low, high, key)
  claim ascends(low + high, key) and keeps(low + high, old_low + old_high, key)

  keeps_appended(low, old_low, high, old_high, key)
  prove is_below(low, high, key) by {
    keeps_every_record(low, old_low, key)
    keeps_every_record(high, old_high, key)
  }
}

// It's enough that one part keeps its records, if the rest is left alone.
pub proof fn keeps_part<T: Exact, K: Exact + Ordered>(
  after: [T],
  before: [T],
  start: Int,
  end: Int,
  key: fn(T) -> K,
) {
  require 0 <= start <= end <= after.size, after.size == before.size
  require keeps(after[start..end], before[start..end], key)
  require every i in 0..after.size { start <= i < end or identical(after[i], before[i]) }
  claim keeps(after, before, key)

  keeps_appended(
    before[..start] + after[start..end],
    before[..start] + before[start..end],
    before[end..],
    before[end..],
    key,
  )
}

pub proof fn keeps_every_record<T: Exact, K: Exact + Ordered>(
  after: [T],
  before: [T],
  key: fn(T) -> K,
) {
  require keeps(after, before, key)
  claim is_permutation(after, before)

  prove every record in after + before { after.count_of(record) == before.count_of(record) } by {
    keeps_key(after, before, key(record), key)
    counted_by_key(after, record, key)
  }
}

proof fn counted_by_key<T: Exact, K: Exact + Ordered>(records: [T], record: T, key: fn(T) -> K) {
  claim with_key(records, key(record), key).count_of(record) == records.count_of(record)
}

pub proof fn keeps_within<T: Exact>(
  after: [T],
  before: [T],
  low: Int,
  high: Int,
  key: fn(T) -> Int,
) {
  require keeps(after, before, key), is_within(before, low, high, key)
  claim is_within(after, low, high, key)
}

// A record may move back past any that have other keys.
pub proof fn keeps_inserted<T: Exact, K: Exact + Ordered>(
  front: [T],
  passed: [T],
  record: T,
  key: fn(T) -> K,
) {
  require every other in passed { key(other) != key(record) }
  claim keeps(front + [record] + passed, front + passed + [record], key)

  prove every other in (front + [record] + passed) + (front + passed + [record]) {
    identical(
      with_key(front + [record] + passed, key(other), key),
      with_key(front + passed + [record], key(other), key),
    )
  } by {
    wanted = key(other)
    with_key_appended(front + [record], passed, wanted, key)
    with_key_appended(front, [record], wanted, key)
    with_key_appended(front + passed, [record], wanted, key)
    with_key_appended(front, passed, wanted, key)
    if wanted == key(record) {
      without_key(passed, wanted, key)
    } else {
      without_key([record], wanted, key)
    }
  }

  unfold keeps(front + [record] + passed, front + passed + [record], key)
}

// Records keep their order if they each go to a place of their own, and equal keys don't cross.
pub proof fn keeps_ranked<T: Exact, K: Exact + Ordered>(
  after: [T],
  before: [T],
  ranks: [Int],
  key: fn(T) -> K,
) {
  require after.size == before.size, ranks.size == before.size
  require every i in 0..ranks.size {
    0 <= ranks[i] < ranks.size and identical(after[ranks[i]], before[i])
  }

  require every j in 0..ranks.size {
    every i in 0..j {
      ranks[i] < ranks[j] or (ranks[i] > ranks[j] and key(before[i]) != key(before[j]))
    }
  }

  claim keeps(after, before, key)
  decreases ranks.size

  if ranks.size == 0 { return }

  last = ranks.size - 1
  at = ranks[last]
  (front, passed) = (after[..at], after[at + 1..])
  ranks_fill(ranks)
  prove every place in at + 1..after.size { key(after[place]) != key(before[last]) }

  keeps_inserted(front, passed, before[last], key)
  keeps_ranked(
    front + passed,
    before[..last],
    ranks[..last].map(rank => if rank > at { rank - 1 } else { rank }),
    key,
  )
  keeps_appended(front + passed, before[..last], [before[last]], [before[last]], key)
  keeps_twice(after, front + passed + [before[last]], before, key)
}

// If no two ranks are equal, every place has one.
pub proof fn ranks_fill(ranks: [Int]) {
  require every rank in ranks { 0 <= rank < ranks.size }
  require every j in 0..ranks.size {
    every i in 0..j { ranks[i] != ranks[j] }
  }

  claim every place in 0..ranks.size {
    any i in 0..ranks.size { ranks[i] == place }
  }

  pigeonhole_in_range(ranks, rank => rank, 0, ranks.size)
}
