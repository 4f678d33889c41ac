// Why sorting each run of ties sorts the whole bucket.

part of ties

proof fn is_own_sort<T: Exact, n>(records: [T], key: fn(T) -> [Int; n]) {
  require ascends(records, key)
  claim is_sort_of(records, records, key)

  order.keeps_itself(records, key)
}

// The records from `done` up to `start` have no ties, and those from there up to `end` are one run.
proof fn run_is_next<T: Exact, n>(
  records: [T],
  done: Int,
  start: Int,
  end: Int,
  part: Part<n>,
  key: fn(T) -> [Int; n],
) {
  require ascend_in(records, part, key),
    0 <= done <= start < end <= records.size,
    is_cut(records, done, key)
  require every i in done..start { key(records[i])[part] != key(records[i + 1])[part] }
  require every i in start..end { key(records[i])[part] == key(records[start])[part] }
  require end == records.size or key(records[end])[part] != key(records[end - 1])[part]
  claim is_sort_of(records[done..start], records[done..start], key)
  claim is_cut(records, start, key) and is_cut(records, end, key)
  claim agree(records[start..end], part + 1, key)

  prove every j in done..start {
    every i in done..j {
      key(records[i])[part] < key(records[i + 1])[part] <= key(records[j])[part]
    }
  }

  is_own_sort(records[done..start], key)
  if done < start { parts.change_is_cut(records, start, part, key) }
  parts.change_is_cut(records, end, part, key)
}

proof fn sort_extends<T: Exact, n>(
  after: [T],
  before: [T],
  middle: Int,
  end: Int,
  key: fn(T) -> [Int; n],
) {
  require 0 <= middle <= end <= before.size, after.size == before.size, is_cut(before, middle, key)
  require is_sort_of(after[..middle], before[..middle], key)
  require is_sort_of(after[middle..end], before[middle..end], key)
  claim is_sort_of(after[..end], before[..end], key)

  order.sorted_appended(
    after[..middle],
    before[..middle],
    after[middle..end],
    before[middle..end],
    key,
  )
  prove identical(after[..end], after[..middle] + after[middle..end])
  prove identical(before[..end], before[..middle] + before[middle..end])
}

// The first `count` stretches make up the start of the output.
proof fn stretches_combine<T: Exact, n>(
  after: [T],
  before: [T],
  bounds: [Int],
  count: Int,
  key: fn(T) -> [Int; n],
) {
  require are_bounds(bounds), bounds[0] == 0, 0 <= count < bounds.size, after.size == before.size
  require every bound in bounds { is_cut(before, bound, key) }
  require every k in 0..bounds.size - 1 {
    is_sort_of(after[bounds[k]..bounds[k + 1]], before[bounds[k]..bounds[k + 1]], key)
  }

  claim is_sort_of(after[..bounds[count]], before[..bounds[count]], key)
  decreases count

  if count == 0 {
    is_own_sort(before[..0], key)
  } else {
    stretches_combine(after, before, bounds, count - 1, key)
    sort_extends(after, before, bounds[count - 1], bounds[count], key)
  }
}

proof fn stretch_is_in_part_order<T: Exact, n>(
  records: [T],
  start: Int,
  end: Int,
  part: Part<n>,
  key: fn(T) -> [Int; n],
) {
  require ascend_in(records, part, key), 0 <= start <= end <= records.size
  claim is_in_part_order(records[start..end], part, key)
}
